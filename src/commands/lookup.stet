// The commands `position` and `state`, which print a row for each listed time, or for a range's.
import cli
import io
import /src/bodies { Body }
import /src/chains { Answer, Query, State }
import /src/indexes { Index }
import /src/pieces { Vector }
import /src/ranges { Range }
import /src/refusals
import /src/reports
import /src/segments { Segment }
import /src/times { Span, Time }
import /src/tracks

pub data Options {
  file: cli.File,
  object: Body,
  center: Body,
  listed: List<Time>,
  start: Time?,        // in place of TIMES, the time of a range's first row
  end: Time?,          // the time of its last row; a date means the midnight that begins it
  step: ranges.Step?,  // the time between its rows, such as 60 or 0.25
}
  where (start is none) == (step is none) and (end is none) == (step is none),
    "--from, --to and --step are needed together",
    listed.is_empty() != (step is none), "give either TIMES, or else --from, --to and --step",
    (start, end) is not (some(first), some(last)) or first <= last, "--from is after --to",
    (range_of(start, end, step)?.row_count() else 0) <= 2_000_000,
    "a range can't have over 2,000,000 rows"

pub Options is cli.Cli {
  file as "FILE",
  object as "OBJECT",
  center as "CENTER",
  listed as "TIMES",
  start as "--from TIME",
  end as "--to TIME",
  step as "--step SECONDS"
}

fn range_of(start: Time?, end: Time?, step: ranges.Step?) -> Range? {
  Range { span: Span { start: try start, end: try end }, step: try step }
}

// From here on, a range is the same as a list of its times.
pub fn Options.times(self) -> List<Time> {
  claim if (@start, @end, @step) is (some(start), some(end), some(step)) {
    result == Range { span: Span { start, end }, step }.times()
  } else {
    result == @listed
  }

  if range_of(@start, @end, @step) is some(range) { range.times() } else { @listed }
}

pub spec fn Options.asks_for(
  self,
  file: cli.File,
  object: Body,
  center: Body,
  times: [Time],
) -> Bool {
  file.path() == @file.path() and object == @object and center == @center and times == @times()[..]
}

fn position_at(index: Index, query: Query) -> Vector {
  proved require index.span.has(query.at)
  claim if chains.position(index.segments, query) is :found(position) {
    succeeds and identical(result, position)
  } else {
    fails
  }

  refusals.found_or_refused(index.position(query), index.segments, query)
}

fn state_at(index: Index, query: Query) -> State {
  proved require index.span.has(query.at)
  claim if chains.state(index.segments, query) is :found(state) {
    succeeds and identical(result, state)
  } else {
    fails
  }

  refusals.found_or_refused(index.state(query), index.segments, query)
}

// Prints nothing unless every time has a position, so that a table is never quietly incomplete.
pub fn print_positions(segments: [Segment], object: Body, center: Body, times: [Time]) {
  proved require not times.is_empty()

  // The table has a row for each time, in order, with the position at that time.
  claim before io.write_stdout(text) {
    last reports.points_csv returned table_text and text == table_text.bytes
  }

  claim before reports.points_csv(rows) {
    rows.size == times.size and every i, row in rows {
      row.time == times[i]
        and identical(
          chains.position(segments, Query { object, center, at: times[i] }),
          Answer.found(row.position),
        )
    }
  }

  // The table is written whenever every time has a position, and it's all that's printed.
  claim if (every at in times {
    chains.position(segments, Query { object, center, at }) returns :found(_)
  }) {
    io.write_stdout.calls.size == 1
  }

  claim if succeeds { io.write_stdout returned _ }
  claim never uses Stdout except [io.write_stdout]

  index = Index.of(segments, Span.around(times))
  rows = times.map(at => tracks.Point {
    time: at,
    position: position_at(index, Query { object, center, at }),
  })

  io.write_stdout(reports.points_csv(rows))
}

// This makes the same claims as `print_positions`, with a state in place of each position.
pub fn print_states(segments: [Segment], object: Body, center: Body, times: [Time]) {
  proved require not times.is_empty()

  // The table has a row for each time, in order, with the state at that time.
  claim before io.write_stdout(text) {
    last reports.states_csv returned table_text and text == table_text.bytes
  }

  claim before reports.states_csv(rows) {
    rows.size == times.size and every i, row in rows {
      row.time == times[i]
        and identical(
          chains.state(segments, Query { object, center, at: times[i] }),
          Answer.found(row),
        )
    }
  }

  // The table is written whenever every time has a state, and it's all that's printed.
  claim if (every at in times {
    chains.state(segments, Query { object, center, at }) returns :found(_)
  }) {
    io.write_stdout.calls.size == 1
  }

  claim if succeeds { io.write_stdout returned _ }
  claim never uses Stdout except [io.write_stdout]

  index = Index.of(segments, Span.around(times))
  rows = times.map(at => state_at(index, Query { object, center, at }))
  io.write_stdout(reports.states_csv(rows))
}
