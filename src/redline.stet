// Shows the words that changed between two texts, as [-removed-] and {+added+}.
import diff
import unicode/wrapping
import ./terms { collapse_spaces }

const context_words = 8
const line_width = 88.0

pub fn redline(before: Str, after: Str) -> Text {
  old_text = collapse_spaces(before)
  new_text = collapse_spaces(after)
  segments = diff.words(old_text, new_text)
  var output = ""
  for index, segment in segments {
    output.add(match segment.kind {
      :removed => "[-{segment.text}-]"
      :added => "\{+{segment.text}+}"
      :same | :collapsed =>
        context(segment.text, is_first: index == 0, is_last: index == segments.size - 1)
    })
  }

  wrapping.at_spaces(output, line_width, word => F64(word.char_count())).join("\n")
}

// Keeps only the words that are near a change.
fn context(text: Str, is_first: Bool, is_last: Bool) -> Text {
  words = text.split(' ').list()
  leading = words.first_items(if is_first { 0 } else { context_words })
  trailing = words.last_items(if is_last { 0 } else { context_words })
  if words.size <= leading.size + trailing.size + 1 { return text }
  (leading + ["..."] + trailing).join(" ")
}

expect redline("You may\n use it.", "You may not use it!") == "You may \{+not +}use it[-.-]\{+!+}"
expect redline("", "New") == "\{+New+}"

test "only the words near a change are shown" {
  filler = "w ".repeat(30)
  expect redline("{filler}a {filler}b {filler}", "{filler}A {filler}B {filler}")
    == "... w w w w w w w [-a-]\{+A+} w w w w w w w ... w w w w w w w [-b-]\{+B+} w w w w w w w\n..."
}
