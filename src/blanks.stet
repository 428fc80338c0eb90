// Characters that look like a space or like nothing, and so mustn't change what a line means.
// `trim` and `words` know only the ASCII ones.

// The last is the byte-order mark, which joining two files leaves in the middle.
fn is_blank(c: Char) -> Bool {
  c.is_space() or c is '\u{200b}'..='\u{200d}' | '\u{2060}' | '\u{feff}'
}

pub fn to_spaces(text: Str) -> Text {
  var output = ""
  for c in text.chars {
    output.push_char(if is_blank(c) { ' ' } else { c })
  }

  output
}

pub fn trim(text: Str) -> Str {
  var trimmed = text, rest = text
  while rest.next_char() is some(c) and is_blank(c) { trimmed = rest }
  rest = trimmed
  while rest.next_back() is some(c) and is_blank(c) { trimmed = rest }
  trimmed
}

expect trim("\u{feff} é\u{a0}b\u{a0}\t") == "é\u{a0}b"
expect trim(each("", " \u{200b}")) == ""
