// Plain-text layout for the reports.

// A vendor's text is always indented, so that it can't pass for one of the report's own headings.
pub fn indented(text: Str, width: Size) -> Text {
  margin = " ".repeat(width)
  var output = ""
  for line in text.split('\n') {
    output.add(if line.is_empty() { "\n" } else { "{margin}{line}\n" })
  }

  output
}

// Whether the text has the path, indented, and ending a line.
pub spec fn lists(text: [u8], path: [u8]) -> Bool {
  opaque

  text.contains("    " + path + "\n")
}

// A path comes from one line of the file list, so it has no line break to indent after.
pub fn path_lines(paths: [Text]) -> Text {
  claim every path in paths { lists(result, path) }

  var output = ""
  for path in paths { output.add("    {path}\n") }
  output
}

pub proof fn joining_keeps_paths(first: [u8], second: [u8]) {
  claim every path: Text {
    if lists(first, path) or lists(second, path) { lists(first + second, path) }
  }
}

pub fn heading(title: Str) -> Text { "\n{title}\n{"=".repeat(title.char_count())}\n" }

// Replaces the characters that could hide or reorder text on a reviewer's screen.
pub fn printable(text: Str) -> Text {
  var output = ""
  for c in text.chars {
    is_safe = c is '\n' | '\t' | '\u{c}' or not c.is_unsafe_to_print()
    output.push_char(if is_safe { c } else { '\u{fffd}' })
  }

  output
}

expect indented("a\n\n b", 2) == "  a\n\n   b\n"
expect printable("a\t\u{1b}[2K\r\u{202e}é\n") == "a\t\u{fffd}[2K\u{fffd}\u{fffd}é\n"
