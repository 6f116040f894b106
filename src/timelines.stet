// A timeline says which of some spans wins at each time, where the one that's listed last does.
import ./times { Span, Time }

// A span, and the number that stands for it.
pub data Entry { span: Span, number: Int }

// Each winner holds from its cut until the next. Cuts are in microseconds, and aren't Times, since
// one comes just after each span's end.
pub type Timeline { cuts: List<Int>, winners: List<Int?> }
  claim @cuts.is_sorted() and @winners.size == @cuts.size

fn Timeline.winner_at(self, micros: Int) -> Int? {
  passed = @cuts.partition_point(cut => cut <= micros)
  if passed == 0 { none } else { @winners[passed - 1] }
}

pub fn Timeline.winner(self, at: Time) -> Int? { @winner_at(Int(at)) }

// With more cuts than its own, a timeline's winner still holds from each until the next.
proof fn last_cut_decides(timeline: Timeline, cuts: [Int], micros: Int) {
  spec passed = cuts.partition_point(cut => cut <= micros)

  require cuts.is_sorted(), every cut in timeline.cuts { cuts.has(cut) }

  claim timeline.winner_at(micros)
    == if passed == 0 { none } else { timeline.winner_at(cuts[passed - 1]) }

  prove every cut in timeline.cuts { (cut <= micros) == (passed > 0 and cut <= cuts[passed - 1]) }
}

fn overlay(older: Timeline, newer: Timeline) -> Timeline {
  claim every at: Time {
    result.winner(at) == (newer.winner(at) else older.winner(at))
  }

  cuts = (older.cuts + newer.cuts).sorted()
  both = Timeline { cuts, winners: cuts.map(cut => newer.winner_at(cut) else older.winner_at(cut)) }
  prove every at: Time { both.winner(at) == (newer.winner(at) else older.winner(at)) } by {
    last_cut_decides(older, both.cuts, Int(at))
    last_cut_decides(newer, both.cuts, Int(at))
  }

  both
}

pub spec fn last_entry(entries: [Entry], at: Time) -> Int? {
  entries.last_where(entry => entry.span.has(at))?.number
}

// This goes by halves, since adding the spans one at a time would take time for each pair of them.
pub fn Timeline.of(entries: [Entry]) -> Timeline {
  claim every at: Time { result.winner(at) == last_entry(entries, at) }

  match entries {
    [] => Timeline { cuts: [], winners: [] }
    [only] => Timeline {
      cuts: [Int(only.span.start), Int(only.span.end) + 1],
      winners: [only.number, none],
    }
    else => {
      half = entries.size / 2
      overlay(Timeline.of(entries[..half]), Timeline.of(entries[half..]))
    }
  }
}
