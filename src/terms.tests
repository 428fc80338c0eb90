import ./document

fn terms_of(stanza: Str) -> Terms { Terms.read(stanzas.parse(stanza)[0]) }

test "a stanza's terms are read" {
  terms = terms_of("Files: *\nCopyright:\n Ann\n Bo\nLicense: MIT\n .\n One\n .\n Two\nComment: hi")
  expect terms.license is :stated(:single(_))
  expect (terms.license_title, terms.text) == ("MIT", "One\n\nTwo")
  expect (terms.copyright, terms.other_fields) == ("Ann\nBo", "comment: hi")
}

test "an expression may be folded" {
  terms = terms_of(each("License: MIT\n and Closed\n Text", "License: MIT and\n Closed\n Text"))
  expect (terms.license_title, terms.text) == ("MIT and Closed", "Text")
}

test "a fold beside a joining word is followed, however the word is spelled" {
  word = each("and", "AND", "And", "or", "OR", "Or", "with", "WITH", "With", "and/or", ", and", ",")
  terms =
    terms_of(each("License: MIT\n {word} Closed\n Text", "License: MIT {word}\n Closed\n Text"))
  expect (terms.license_title, terms.text) == ("MIT {word} Closed", "Text")
}

test "punctuation doesn't hide a joining word" {
  (first, second) = each(("MIT", ",and X"), ("MIT", "and(X)"), ("(MIT)and", "X"), ("MIT,", "and X"))
  terms = terms_of("License: {first}\n {second}\n Text")
  expect ("{terms.license_key}", terms.text) == ("(mit and x)", "Text")
}

test "an expression may be folded many times, and over an empty line after a joining word" {
  terms = terms_of("License: A\n and\n .\n B or\n C\n with D\n Text\n and more")
  expect (terms.license_title, terms.text) == ("A and B or C with D", "Text\nand more")
}

test "wording isn't taken for a part of the expression" {
  text = each("Without limit", "Android", "Original work", "(The MIT License)", ".\n and so on")
  expect terms_of("License: MIT\n {text}").license_title == "MIT"
}

test "a text's first line isn't taken for the end of a finished name" {
  title = each("A", "A with X exception", "A WITH X-exception", "A with X or B")
  expect terms_of("License: {title}\n Font exception").license_title == title
}

test "a folded choice is read, unless prose comes before its or" {
  names = each("or A with X Y exception or (B) or C", "with X or B", "or Public Domain")
  expect terms_of("License: Public Domain\n {names}\n Text").license is :stated(:choice(_))
  expect terms_of("License: A\n With our consent, or B\n Text").license is :unreadable
}

test "a title may run into its wording, unless it has a choice below its first line" {
  field = each("Files: *", "Format: 1.0") + "\nLicense: "
  title = each("A or\n B", "A or B\n and C", "A\n or later", "A\n OR\n Newer", "A\n and/or B")
  expect terms_of("{field}{title}\n Text").license is :stated(_)
  doubtful = each("A or\n B or C", "A\n or later or B", "A,\n OR(B)", "A\n or\u{a0}B")
  expect terms_of("{field}{doubtful}\n Text\n .\n More").license is :unreadable
  expect terms_of("{field}{doubtful}\n .\n Text").license is :stated(_)
}

test "only a Files stanza or the header is unreadable for running into its wording" {
  field = "License: A\n or B\n Text"
  definitions = document.parse("{field}\n\nSource: elsewhere\n{field}").definitions
  expect definitions.map(terms => terms.names().size) == [2, 2]
}

test "a license may be missing or unreadable" {
  expect terms_of(each("Files: *", "Files: *\nLicense:")).license is :unstated
  expect terms_of(each("License: A, B", "License:\n Some text")).license is :unreadable
}

const original = "Files: *\nCopyright: 2020 Ann\nComment: As is\nLicense: A or B\n You may use it."

const no_differences = Differences {
  license: false,
  wording: false,
  holders: false,
  other_fields: false,
}

fn differences_after(from: Str, to: Str) -> Differences {
  before = document.parse(original).stanzas[0]
  after = document.parse(original.replace(from, to)).stanzas[0]
  expect before.is_same(after) == (before.differences(after) == no_differences)
  before.differences(after)
}

test "years, folding and the order of options aren't differences" {
  expect differences_after("2020", each("2019-2027", "2020, 2021", "1998-99,2020-", ""))
    == no_differences
  expect differences_after(" use", "\n  use") == no_differences
  expect differences_after("As is", "As\n is") == no_differences
  expect differences_after("A or B", "b or a") == no_differences
}

test "a new year isn't a difference in a range with spaces or a long dash" {
  expect differences_after("2020", each("2020 - 2027", "2020–2027")) == no_differences
}

type Year = Int where 1900 <= it <= 2099

// The ways in which vendors write years. A and B stand for them.
const year_forms: [Str] = [
  "A", "A.", "A+", "(A)", "(A-B).", "A, B", "A-", "A-B", "A - B", "A–B", "A — B", "A-present",
]

fn holders_of(mark: Str, form: Str, years: (Year, Year), holder: Str) -> Text {
  written = form.replace("A", "{years.0}").replace("B", "{years.1}")
  terms_of("Copyright: {mark}{written} {holder}\n {holder} {written}").holders
}

test "however the years are written, only the holder counts" (
  before: (Year, Year),
  after: (Year, Year),
) {
  for mark in ["", "©", "© ", "(c)", "Copyright (C)"] {
    for form in year_forms {
      expect (form, holders_of(mark, form, after, "Ann"))
        == (form, holders_of(mark, "A", before, "Ann"))
      expect holders_of(mark, form, before, "Ann") != holders_of(mark, form, before, "Bo")
    }
  }
}

type Slash = Int where 0 <= it < 4
type YearForm = Int where 0 <= it < year_forms.size
type MoreYears = List<(Slash, YearForm)> where 1 <= it.size <= 4

test "any years or ranges that are joined by slashes are years" (
  first: YearForm,
  more: MoreYears,
  years: (Year, Year),
) {
  var form = Text(year_forms[first])
  for (slash, next) in more { form.add(["/", " / ", "/ ", " /"][slash] + year_forms[next]) }
  expect (form, holders_of("©", form, years, "Ann")) == (form, holders_of("©", "", years, "Ann"))
}

test "a slash doesn't turn anything else into years" {
  word =
    each("2020/", "/2020", "/", "2020//2021", "2020/21", "2020/Bo", "Bo/2020/2021", "2020/2100")
  expect terms_of("Copyright: Ann {word} Cy").holders == "Ann {word} Cy"
  expect terms_of("Copyright: 2020 / Ann / 2021").holders == "/ Ann /"
}

test "a line that's added to a text is a change, whatever it begins with" {
  line = each("# Not for banks", ". Not for banks", "..", "Files: b", "2027", "\t-")
  expect differences_after("use it.", "use it.\n {line}").wording
}

test "only years are left out of a copyright" {
  number = each("1899", "2100", "20201", "2020-123", "2020-2021-2022", "+2020")
  expect differences_after("Ann", "Ann {number}") == Differences { ..no_differences, holders: true }
}

test "where a package came from isn't one of its terms" {
  field = each("Format", "Source", "Upstream-Name", "Upstream-Contact")
  expect differences_after("Comment", "{field}: new\nComment") == no_differences
}

test "each kind of difference is found" {
  expect differences_after("A or B", "A and B").license
  expect differences_after("may", "may not") == Differences { ..no_differences, wording: true }
  expect differences_after("Ann", each("Bo", "Ann, not for banks", "Ann 3000", "Ann 2020-Bo"))
    == Differences { ..no_differences, holders: true }
  expect differences_after("Comment", each("Note: Not for banks\nComment", "Disclaimer"))
    == Differences { ..no_differences, other_fields: true }
}

// Every form that the format gives a name, and what may come between two names.
table Short | text: Str {
  plain     | "MIT"
  excepted  | "GPL-2+ with OpenSSL exception"
  long      | "GPL-3 With Bison parser Exception"
  spdx      | "Apache-2.0 WITH LLVM-exception"
  noted     | "GPL-2 WITH Linux-syscall-note"
  grouped   | "(ISC or GPL-2 with Font exception)"
}

table Joint | text: Str {
  both      | " and "
  either    | " or "
  then_both | ", and "
  then_or   | ", or "
}

type Chain = List<(Joint, Short)> where it.size <= 6

test "a title is read the same at whatever width it's wrapped" (first: Short, rest: Chain) {
  title = first.text + rest.map(((joint, short)) => joint.text + short.text).join("")
  for width in 40..=80 {
    var field = "License:", column = field.size
    for word in title.words() {
      if column + 1 + word.size > width {
        field.add("\n")
        column = 0
      }

      field.add(" {word}")
      column += 1 + word.size
    }

    terms = terms_of("{field}\n As a special exception, you may use it.")
    expect (terms.license_title, terms.text) == (title, "As a special exception, you may use it.")
    expect terms.license == terms_of("License: {title}").license
  }
}
