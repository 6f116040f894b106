// Why a command is refused, in the words that the user sees.
import ./chains { Answer, Query }
import ./gaps
import ./segments { Segment }
import ./selections { Selection }
import ./times { Span }

pub data Refusal { exit_code: u8, message: Text }

// The input was sound, but doesn't allow what was asked.
pub fn no_answer(message: Str) -> Refusal { Refusal { exit_code: 1, message } }

pub fn bad_file(name: Str, reason: Str) -> Refusal {
  Refusal { exit_code: 2, message: "{name}: {reason}" }
}

pub fn not_text(name: Str) -> Refusal { bad_file(name, "it isn't UTF-8 text") }

pub fn merged_into_itself(name: Str) -> Refusal {
  bad_file(name, "a file can't be merged into itself")
}

// Returns the position or the state that was found for the query, or fails with why there's none.
pub fn found_or_refused<T>(take answer: Answer<T>, segments: [Segment], query: Query) -> T {
  too_large = "it's too large for 64-bit numbers"
  (quantity, reason): (Str, Text) = match take answer {
    :found(value) => return value
    :missing_link(object_top, center_top) =>
      ("position", "missing link: {gaps.describe(segments, query, object_top, center_top)}")
    :too_far => ("position", too_large)
    :too_fast => ("velocity", too_large)
  }

  fail no_answer("no {quantity} of {query.object} from {query.center} at {query.at}: {reason}")
}

// Says what an empty extract was asked for.
pub fn nothing_to_take(
  name: Str,
  segments: [Segment],
  range: Span,
  selection: Selection,
) -> Refusal {
  var text = "{name} has nothing from {range.start} to {range.end}"
  if selection.object is some(object) { text.add(" for {object}") }
  if selection.center is some(center) { text.add(" that's measured from {center}") }

  // Without this, the message would seem to be at odds with the file's listing.
  has_match = segments.any(segment => {
    selection.matches(segment.object, segment.center) and segment.span.overlap(range) is not none
  })

  if has_match { text.add(", except what newer segments override") }

  no_answer(text)
}
