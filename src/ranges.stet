// A range stands for the times of a table's rows. They're whole numbers, so they can't drift.
import ./times { Span, Time, micros_per_second }

// In microseconds.
pub type Step = distinct Int where Int(it) > 0

pub Step is Shown {
  fn text(self) -> Text {
    "{Int(self) / micros_per_second}.{(Int(self) % micros_per_second).zero_pad(6)}"
  }
}

pub Step is FromText {
  misfit = "must be seconds above 0, such as 60 or 0.25, in whole microseconds"

  fn read(text: Str) -> Step? {
    (whole, after_point) = text.cut('.')
    fraction = (after_point else "").pad_end(6, '0')
    digits = concat([whole.bytes, fraction.bytes[..6]])
    if not digits.all(digit => digit.is_digit()) { return none }
    if fraction.bytes[6..].any(digit => digit != '0') { return none }

    // A step that's too long to count gives the same rows as any other that outlasts every range.
    micros = digits.to_int() else Int.max_value()
    if micros > 0 { Step(micros) } else { none }
  }
}

pub data Range { span: Span, step: Step }

pub fn Range.row_count(self) -> Int { (Int(@span.end) - Int(@span.start)).ceil_div(Int(@step)) + 1 }

pub fn Range.times(self) -> List<Time> {
  claim result.size == @row_count()
  claim result.first() == @span.start and result.last() == @span.end

  // The rows before the last are at just the whole numbers of steps that fall before the end.
  claim every i in 0..result.size - 1 {
    Int(result[i]) == Int(@span.start) + i * Int(@step) and result[i] < @span.end
  }

  claim Int(@span.start) + (result.size - 1) * Int(@step) >= Int(@span.end)

  // No time is repeated, and no two neighbors are over a step apart.
  claim every i in 1..result.size { 0 < Int(result[i]) - Int(result[i - 1]) <= Int(@step) }

  List.filled_by(@row_count() - 1, i => Time(Int(@span.start) + i * Int(@step))) + [@span.end]
}
