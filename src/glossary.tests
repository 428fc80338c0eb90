import ./audit
import ./helpers { compare, release_of }
import ./policy
import ./terms { Fingerprint }

fn first_terms(text: Str) -> Terms { document.parse(text).stanzas[0] }

fn texts(text: Str) -> Text {
  first_terms(text).wordings.map(found => copy found.text).join("|")
}

fn fingerprints(text: Str) -> List<Fingerprint> {
  first_terms(text).wordings.map(found => copy found.fingerprint)
}

test "wording comes from the stanza and from every definition of its licenses" {
  definitions = "License: a\n A1\n\nLicense: B\n B1\n\nLicense: C\n C1\n\nLicense: A\n A2"
  expect texts("Files: *\nLicense: A or B\n Grant\n\n{definitions}") == "Grant|A1|A2|B1"
}

test "a license with an exception takes in both parts" {
  definitions = "License: GPL-2\n Base\n\nLicense: Font exception\n Extra"
  expect texts("Files: *\nLicense: GPL-2 with Font exception\n\n{definitions}") == "Extra|Base"
}

test "a definition's comment is part of its wording" {
  expect texts("Files: *\nLicense: A\n\nLicense: A\n Text\nComment: Not for banks")
    == "Text\n\ncomment: Not for banks"
}

test "another stanza's text is used only if there's nothing else" {
  other = "Files: b\nLicense: A\n Theirs"
  expect texts("Files: a\nLicense: A\n\n{other}") == "Theirs"
  expect texts("Files: a\nLicense: A\n Ours\n\n{other}") == "Ours"
  expect texts("Files: a\nLicense: A\n\n{other}\n\nLicense: A\n Defined") == "Defined"
}

test "a reworded text is flagged on a file that takes it from elsewhere" {
  copyright = each(
    "Files: a\nLicense: B\n\nLicense: A or B\n You may",
    "Format: 1.0\nLicense: A\n You may\n\nFiles: a\nLicense: A",
    "Files: a\nLicense: A or B\n\nFiles: b\nLicense: b or a\n You may",
    "Files: a\nLicense: A or B\n\nFiles: b\nLicense: A\n or B\n You may",
    "Format: 1.0\nLicense: A\n or B\n You may\n\nFiles: a\nLicense: A or B",
    "Files: a\nLicense: A\n\nFiles: b\nLicense: A\n You may\n\nFiles: c\nLicense: A\n Other",
    "Files: a\nLicense: A with X exception\n\nLicense: X\n You may",
    "Files: a\nLicense: A with X exception\n\nFiles: b\nLicense: A\n You may\n\nLicense: X\n Other",
    "Files: a\nLicense: A with X exception\n\nFiles: b\nLicense: X\n You may\n\nLicense: A\n Other",
  )

  (before, now) = (release_of("a", copyright), release_of("a", copyright.replace("may", "may not")))
  expect compare(before, now, "").checked.groups[0].change == :changed(0)
}

test "mending a lender's folded choice changes nothing for the stanzas that borrow its text" {
  stanzas = "Files: a\nLicense: A or B\n\nFiles: b\nLicense: A\n or B\n"
  expect fingerprints(stanzas + " Text") == fingerprints(stanzas + " .\n Text")
}

test "a stanza whose choice is in prose lends nothing" {
  title = "A\n with a fee or B"
  expect texts("Files: a\nLicense: A with a fee or B\n\nFiles: b\nLicense: {title}\n Text") == ""
}

test "a license that's never spelled out is noted" {
  terms = first_terms("Files: *\nLicense: A and B\n\nLicense: A\n Text\n\nLicense: B")
  expect terms.unworded.map(name => name.written) == ["B"]
}

test "refolding or moving a text keeps its fingerprint, and any other edit changes it" {
  original = fingerprints("Files: *\nLicense: A\n You may\n .\n use it.")
  expect original == fingerprints("Files: *\nLicense: a\n\nLicense: A\n   You  may use\n it.")
  edited = each("You may not use it.", "you may use it.", "You may use it", "You may useit.")
  expect original != fingerprints("Files: *\nLicense: A\n {edited}")
}

test "a license whose text is borrowed, or whose base is defined, isn't noted" {
  copyright = each(
    "Files: a\nLicense: A or B\n\nFiles: b\nLicense: A or B\n Text",
    "Files: a\nLicense: A or B\n\nFiles: b\nLicense: A\n Text\n\nFiles: c\nLicense: B\n Text",
    "Files: a\nLicense: A with X\n\nLicense: A\n Text",
  )
  expect first_terms(copyright).unworded.is_empty()
}

test "borrowing the base license's text doesn't make up for a missing exception" {
  terms = first_terms("Files: a\nLicense: A with X\n\nFiles: b\nLicense: A\n Base")
  expect terms.wordings.map(found => copy found.text) == ["Base"]
  expect terms.unworded.map(name => name.written) == ["A with X"]
}

test "two licenses that trade texts have changed their wording" {
  stanza = "Files: *\nLicense: A or B\n\n"
  expect fingerprints(stanza + "License: A\n Free\n\nLicense: B\n Paid")
    != fingerprints(stanza + "License: A\n Paid\n\nLicense: B\n Free")
}

// The rest compares the wordings with a slow model of NOTES.md, which calls none of the program's
// code. Two titles with the same `meaning` are the same license.
table Title      | text: Str                  | meaning: Str         | names: [Str] {
  a              | "A"                        | "A"                  | ["A"]
  b              | "B"                        | "B"                  | ["B"]
  x              | "X"                        | "X"                  | ["X"]
  x_in_full      | "X exception"              | "X exception"        | ["X exception"]
  a_with_x       | "A with X exception"       | "A with X exception" | ["A with X exception"]
  a_or_b         | "A or B"                   | "A or B"             | ["A", "B"]
  b_or_a         | "b OR a"                   | "A or B"             | ["B", "A"]
  a_and_b        | "A and B"                  | "A and B"            | ["A", "B"]
  b_and_or_a     | "B And/or A"               | "A and B"            | ["B", "A"]
  folded_and_or  | "A\n and/or B"             | "A and B"            | ["A", "B"]
  folded_choice  | "A\n or B"                 | "A or B"             | ["A", "B"]
  b_and_a_with_x | "B and A with X exception" | "B and AX"           | ["B", "A with X exception"]
  unreadable     | "A, B"                     | "A, B"               | []
}

data Paragraph { has_files: Bool, title: Title, has_text: Bool }
type Paragraphs = List<Paragraph> where it.size <= 8

// In a Files stanza or the header, such a license is unreadable. It takes in no text but its own,
// and still lends that.
fn Paragraph.runs_into_wording(self) -> Bool { @title == :folded_choice and @has_text }

// Returns the positions of the paragraphs whose texts apply to the one at `at`. The last is the
// header.
fn model_sources(all: [Paragraph], at: Int) -> Set<Int> {
  own = all[at]
  if own.runs_into_wording() { return Set.of([at]) }
  var sources = Set<Int>(), defined = Set<Str>(), first_inline = Map<Str, Int>()
  for position, other in all {
    if not other.has_text { continue }
    if other.has_files or position == all.size - 1 {
      _ = first_inline.get_or_insert(other.title.meaning, position)
    } else {
      defined.extend(other.title.names)
      if own.title.names.any(name => parts_of(name).any(part => other.title.names.has(part))) {
        sources.add(position)
      }
    }
  }

  if own.has_text { sources.add(at) }
  for name in own.title.names {
    if own.has_text or defined.has(name) { continue }
    for part in parts_of(name) {
      if not defined.has(part) and first_inline.get(part) is some(lender) { sources.add(lender) }
    }

    if not first_inline.has(name) and first_inline.get(own.title.meaning) is some(lender) {
      sources.add(lender)
    }
  }

  sources
}

fn parts_of(name: Str) -> List<Str> {
  if name == "A with X exception" { [name, "A", "X exception", "X"] } else { [name] }
}

// Each paragraph's text is its position.
fn Paragraph.license_field(self, position: Int) -> Text {
  "License: {@title.text}\n" + if @has_text { " {position}\n" } else { "" }
}

fn sources_of(terms: Terms) -> Set<Int> {
  Set.of(terms.wordings.filter_map(found => found.text.to_int()))
}

test "each stanza's wordings agree with a model" (body: Paragraphs, header: Paragraph) {
  all = body + [header]
  var text = "Format: 1.0\n" + header.license_field(body.size), with_files = List<Int>()
  for position, paragraph in body {
    text.add(if paragraph.has_files { "\nFiles: *\n" } else { "\n" })
    text.add(paragraph.license_field(position))
    if paragraph.has_files { with_files.push(position) }
  }

  parsed = document.parse(text)
  expect sources_of(parsed.header) == model_sources(all, body.size)
  expect parsed.stanzas.map(sources_of) == with_files.map(at => model_sources(all, at))
}

// Whether one of the stanza's texts is for the license itself, and not only for its exception.
fn is_spelled_out(name: Str, all: [Paragraph], at: Int) -> Bool {
  model_sources(all, at).any(source => {
    all[source].title.names.any(titled => titled == name or titled == parts_of(name).get(1))
  })
}

test "a license that's in use and has no text is always a loose end" (
  body: Paragraphs,
  header: Paragraph,
) {
  all = body + [header]
  var text = "Format: 1.0\n" + header.license_field(body.size), files = "uncovered"
  for position, paragraph in body {
    text.add(if paragraph.has_files { "\nFiles: {position}\n" } else { "\n" })
    text.add(paragraph.license_field(position))
    files.add(" {position}")
  }

  reported = audit.audit(release_of(files, text), policy.parse("")).loose_ends
    .filter_map(end => if end.kind is :no_wording(name) {
      name.written.lower_ascii()
    } else {
      none
    })

  for position, paragraph in all {
    if not paragraph.has_files and position < body.size { continue }
    for name in paragraph.title.names {
      expect is_spelled_out(name, all, position) or reported.has(name.lower_ascii())
    }
  }
}
