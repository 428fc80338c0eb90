test "blank lines separate stanzas, and field names ignore case" {
  stanzas = parse("\nFiles: *\nLICENSE:MIT  \n \t\n\nLicense: GPL-2\n")
  expect stanzas.map(stanza => stanza.line) == [2, 6]
  expect stanzas[0].fields.keys() == ["files", "license"]
  expect stanzas[0].fields["license"].text() == "MIT"
}

test "folded lines continue a field, and a period is an empty line" {
  field = parse("License: MIT\n one\n .\n\ttwo: 2\n# a comment\n   indented")[0].fields["license"]
  expect field.first_line == "MIT"
  expect field.more_lines == ["one", "", "two: 2", "  indented"]
}

test "a byte-order mark and CR LF are ignored" {
  expect parse("\u{feff}A: 1\r\n 2\r\n\r\nB: 3\r\n") == parse("A: 1\n 2\n\nB: 3\n")
}

test "damage is refused with its line" {
  expect parse(" orphan") fails Malformed { line: 1, .. }
  expect parse("License: MIT\n one\n\n two") fails Malformed { line: 4, .. }
  expect parse("Files: *\nno colon") fails Malformed { line: 2, .. }
  expect parse("Files: *\nsee https://example.org") fails Malformed { line: 2, .. }
  expect parse(": value") fails Malformed { line: 1, .. }
}

test "two stanzas that were run together are refused" {
  expect parse("Files: *\nLicense: MIT\nfiles: secret.c") fails Malformed { line: 3, .. }
}

test "repeated comments are joined" {
  expect parse("Comment: a\nFiles: *\nComment: b\n c")[0].fields["comment"].text() == "a\nb\nc"
}

test "a stanza that's set off by bare carriage returns isn't taken for wording" {
  document = "Files: *\nLicense: MIT\n Text\r\rFiles: lib/*\rLicense: Closed\r"
  expect parse(document) fails Malformed { line: 3, .. }
}

table Ending | text: Str {
  lf         | "\n"
  cr_lf      | "\r\n"
  cr_cr_lf   | "\r\r\n"
  cr         | "\r"
}

test "whatever ends each line, a document is refused or has the fields that an editor shows" (
  endings: [Ending; 8],
) {
  lines = ["Files: *", "License: A", " Text", "", "# Note", "Files: b", "License: B", " More"]
  document = List.filled_by(lines.size, at => lines[at] + endings[at].text).join("")
  stanzas = parse(document) catch _ {
    expect endings[..7].has(:cr)
    return
  }

  expect stanzas.map(stanza => stanza.fields.values().map(field => field.text()).join("|"))
    == ["*|A\nText", "b|B\nMore"]
}
