// Plain-text layout for the reports.

// A vendor's text is always indented, so that it can't pass for one of the report's own headings.
pub fn indented(text: Str, width: Size) -> Text {
  margin = " ".repeat(width)
  var output = ""
  for line in text.split('\n') {
    output.add(if line.is_empty() { "\n" } else { "{margin}{line}\n" })
  }

  output
}

// Whether the text has the path, indented, and ending a line.
pub spec fn lists(text: [u8], path: [u8]) -> Bool {
  opaque

  text.contains("    " + path + "\n")
}

// A path comes from one line of the file list, so it has no line break to indent after.
pub fn path_lines(paths: [Text]) -> Text {
  claim every path in paths { lists(result, path) }

  var output = ""
  for done, path in paths {
    invariant every earlier in paths[..done] { lists(output, earlier) }

    line = "    {path}\n"
    prove lists(line, path) by {
      unfold lists(line, path)
      prove appears_at(line, "    " + path + "\n", 0)
    }

    proof joining_keeps_paths(output, line)
    output.add(line)
  }

  output
}

pub proof fn joining_keeps_paths(first: [u8], second: [u8]) {
  claim every path: Text {
    if lists(first, path) or lists(second, path) { lists(first + second, path) }
  }

  prove every path: Text {
    if lists(first, path) or lists(second, path) { lists(first + second, path) }
  } by {
    joining_keeps(first, second, "    " + path + "\n")
  }
}

proof fn joining_keeps(first: [u8], second: [u8], part: [u8]) {
  claim if first.contains(part) or second.contains(part) { (first + second).contains(part) }

  prove every at in 0..=first.size {
    if appears_at(first, part, at) { appears_at(first + second, part, at) }
  }

  prove every at in 0..=second.size {
    if appears_at(second, part, at) { appears_at(first + second, part, first.size + at) }
  }
}

pub fn heading(title: Str) -> Text { "\n{title}\n{"=".repeat(title.char_count())}\n" }

// Replaces the characters that could hide or reorder text on a reviewer's screen.
pub fn printable(text: Str) -> Text {
  var output = ""
  for c in text.chars {
    is_safe = c is '\n' | '\t' | '\u{c}' or not c.is_unsafe_to_print()
    output.push_char(if is_safe { c } else { '\u{fffd}' })
  }

  output
}

expect indented("a\n\n b", 2) == "  a\n\n   b\n"
expect printable("a\t\u{1b}[2K\r\u{202e}é\n") == "a\t\u{fffd}[2K\u{fffd}\u{fffd}é\n"
