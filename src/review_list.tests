import ./helpers { Comparison, compare, release_of }
import ./notice
import ./policy

fn review_of(before: Release, now: Release) -> Text { compare(before, now).report }

test "the list says what changed, and shows each edit of a wording once" {
  before = """
    Files: a b gone
    Copyright: 2026 Ann
    License: MIT

    Files: lib/*
    License: ISC
     Use it freely.

    License: MIT
     You may use it.
    """

  now = """
    Files: a renamed
    Copyright: 2026 Bo
    License: MIT

    Files: b
    Copyright: 2027 Ann
    Comment: Relicensed
    License: MIT or GPL-2
     Take your pick.

    Files: lib/*
    License: ISC
     Use it freely.

    License: MIT
     You may not use it.

    License: GPL-2
     Share it.
    """

  expect review_of(release_of("a b gone lib/c", before), release_of("a b lib/c lib/d renamed", now))
    == """
      License review of an unnamed package
      5 files: 0 not approved, 3 to review.
      Since the accepted release: 2 changed terms, 2 new, 1 removed.

      Files that need review
      ======================

      Stanza at line 1: MIT
        - The wording of MIT changed. See [1].
        - The copyright changed:
            2026 [-Ann-]\{+Bo+}
        1 file:
          a

      Stanza at line 5: MIT or GPL-2
        - The license was MIT.
        - The wording of MIT or GPL-2 is new. See [2].
        - The wording of GPL-2 is new. See [3].
        - The wording of MIT changed. See [1].
        - The stanza's notes changed:
            \{+comment: Relicensed+}
        1 file:
          b

      Stanza at line 1: MIT
        - These files are new, and differ from accepted ones under this license.
        - The wording of MIT changed. See [1].
        - The copyright changed:
            2026 [-Ann-]\{+Bo+}
        1 file:
          renamed

      Changes of wording
      ==================

      [1] MIT
          You may \{+not +}use it.

      [2] MIT or GPL-2
          \{+Take your pick.+}

      [3] GPL-2
          \{+Share it.+}

      New files under accepted terms
      ==============================

          lib/d

      Removed files
      =============

          gone

      """
}

test "each other kind of change has its reason" {
  text = review_of(
    release_of("lost gained dropped", "Files: lost dropped\nLicense: MIT\n Text"),
    release_of(
      "lost gained dropped new",
      "Files: gained new\nLicense: ISC\n\nFiles: dropped\nLicense: MIT",
    ),
  )

  expect text.contains("The license was MIT.\n  1 file:\n    lost")
  expect text.contains(
    "No stanza covered these files in the accepted release.\n  1 file:\n    gained"
  )
  expect text.contains("no accepted file was under this license.\n  1 file:\n    new")
  expect text.contains("[1] MIT\n    [-Text-]\n")
}

test "of a license's many texts, only the one that changed is shown" {
  copyright = "Files: *\nLicense: MIT\n Own"
    + ["C", "A", "D", "B"].map(word => "\n\nLicense: MIT\n {word} text").join("")
  word = each("A", "B", "C", "D")
  text = review_of(
    release_of("a", copyright),
    release_of("a", copyright.replace("{word} text", "{word} terms")),
  )
  expect text.ends_with("[1] MIT\n    {word} [-text-]\{+terms+}\n")
}

test "the header's terms are tested and compared too" {
  files = "\n\nFiles: *\nLicense: MIT\n Text"
  text = review_of(
    release_of("a", "Upstream-Name: one\nDisclaimer: Fit for all" + files),
    release_of("a", "Upstream-Name: two\nDisclaimer: Fit for none\nLicense: Closed" + files),
  )

  expect text.ends_with("""
    Header: Closed
      - Not approved: the list doesn't have Closed.
      - The accepted release is of another package, one.
      - The license was (no license named).
      - The stanza's notes changed:
          disclaimer: Fit for [-all-]\{+none+}

    Loose ends in the copyright document
    ====================================

      - Stanza at line 1: the document has no text for Closed.

    """)
}

const sample = """
  Format: 1.0
  Upstream-Name: café
  License: MIT

  Files: * a\\*b
  Copyright: 2020-2026 Zoë
  License: GPL-2.0+ with Font exception or (MIT and ISC), and MIT
   Grant
   .
   text

  # A comment
  Files: lib/?.c
  License: ISC

  License: MIT
   You may use it.
  """

test "a damaged document is refused, or each file is still accounted for" (
  damage: List<(u16, u8?)>,
) {
  var damaged = copy sample.bytes
  for (position, new_byte) in damage.first_items(4) {
    at = Int(position) % damaged.size
    if new_byte is some(byte) { damaged[at] = byte } else { _ = damaged.remove(at) }
  }

  release = release_of("lib/a.c new.c top.c", damaged.utf8_lossy()) catch _ { return }
  Comparison { checked, report } = compare(release_of("lib/a.c top.c", sample), release)
  notice_text = notice.render(release, checked)
  expect checked.count_files(_ => true) == 3
  for group in checked.groups {
    for path in group.paths {
      expect notice_text.contains("\n    {path}\n")
      if group.needs_review() { expect report.contains("\n    {path}\n") }
    }
  }
}

test "every count in the summary has commas" {
  release = release_of(List.filled_by(1000, i => "f{i}").join(" "), "")
  expect summary(audit.audit(release, policy.parse("")))
    .starts_with("1,000 files: 1,000 not approved, 1,000 to review.")
}

test "new wording is shown though the license changed too" {
  text = review_of(
    release_of("a", "Files: *\nLicense: MIT or GPL-3\n You may use it."),
    release_of("a", "Files: *\nLicense: MIT\n You may use it, but not in a bank."),
  )

  expect text.contains("The license was MIT or GPL-3.\n  - The wording of MIT changed. See [1].\n")
  expect text.ends_with("[1] MIT\n    You may use it\{+, but not in a bank+}.\n")
}

// The rest reads review.txt as a reviewer would, for any two small documents.
table Title  | text: Str {
  mit        | "MIT"
  isc        | "ISC"
  choice     | "MIT or GPL-3"
  both       | "ISC and/or MIT"
  excepted   | "GPL-3 with Font exception"
  gpl        | "GPL-3"
  unreadable | "MIT, ISC"
}

table Prose | text: Str {
  free      | "You may use it."
  bank      | "You may use it, but not in a bank."
  fee       | "You may use it for a fee."
  share     | "Share alike."
}

data Field { title: Title, prose: Prose? }
type Fields = List<Field> where it.size <= 4

// Each of `stanzas` governs the file that's named for its position.
data Draft { header: Field?, stanzas: Fields, definitions: Fields }

fn Field.written(self) -> Text {
  "License: {@title.text}\n" + (@prose.map(prose => " {prose.text}\n") else "")
}

fn Draft.release(self, files: Str) -> Release {
  var text = "Format: 1.0\n" + (@header?.written() else "")
  for at, field in @stanzas { text.add("\nFiles: {at}\n{field.written()}") }
  for field in @definitions { text.add("\n{field.written()}") }
  release_of(files, text)
}

fn texts_of(terms: Terms?) -> List<Text> { terms?.wordings.map(found => copy found.text) else [] }

fn texts_of_file(release: Release, path: Str) -> List<Text> {
  texts_of(release.document.terms(release.document.governor(path)))
}

// Returns the changes of wording, in the order of their numbers, each with its title.
fn changes_in(report: Str) -> List<Text> {
  blocks = report.split_text("\n\n").filter(block => block.starts_with("["))
  blocks.map(block => block.words().list()[1..].join(" "))
}

// Leaves out the words between `open` and `close`, and all of the marks.
fn side_of(change: Str, open: Str, close: Str) -> Text {
  parts = change.split_text(open).map(part => part.cut_text(close).1 else part)
  var side = parts.join("")
  for mark in ["[-", "-]", "\{+", "+}"] { side = side.replace(mark, "") }
  side
}

// The entry that has the line cites each text that's new, and never against a text that it hadn't.
fn expect_new_texts_shown(report: Str, line: Str, before: [Text], now: [Text]) {
  entry = report.split_text("\n\n").first_where(block => block.lines().any(own => own == line))
  var cited = List<Text>()
  for at, change in changes_in(report) {
    if entry?.contains("See [{at + 1}].") == true { cited.push(change) }
  }

  for text in now.filter(text => not before.has(text)) {
    expect cited.any(change => side_of(change, "[-", "-]").contains(text))
  }

  for prose in Prose.all.filter(prose => not before.has(Text(prose.text))) {
    expect not cited.any(change => side_of(change, "\{+", "+}").contains(prose.text))
  }
}

test "every text that a file or the header didn't have is shown, and no change twice" (
  accepted: Draft,
  next: Draft,
) {
  (before, now) = (accepted.release("0 1 2 3"), next.release("0 1 2 3"))
  report = review_of(before, now)
  for path in now.paths {
    expect_new_texts_shown(
      report,
      "    {path}",
      texts_of_file(before, path),
      texts_of_file(now, path),
    )
  }

  expect_new_texts_shown(
    report,
    "Header: {now.document.header.label()}",
    texts_of(before.document.header),
    texts_of(now.document.header),
  )

  expect Set.of(changes_in(report)).size == changes_in(report).size
}

test "an edited text is shown once as changed words, wherever it is and whatever it's under" {
  // Each of these gives both files the text.
  layouts = [
    "Files: a\nLicense: TITLE\n TEXT\n\nFiles: b\nLicense: TITLE\n\tTEXT",
    "Files: a\nLicense: TITLE\n\nFiles: b\nLicense: TITLE\n TEXT",
    "Format: 1.0\nLicense: TITLE\n TEXT\n\nFiles: *\nLicense: TITLE",
    "Files: a\nLicense: TITLE\n\nFiles: b\nLicense: TITLE\n\nLicense: TITLE\n TEXT",
  ]

  (from, to) = (each(layouts), each(layouts))
  titles = ["MIT", "Expat", "MIT or GPL-3"]
  before = from.replace("TITLE", each(titles)).replace("TEXT", Prose.free.text)
  now = to.replace("TITLE", each(titles)).replace("TEXT", Prose.bank.text)
  report = review_of(release_of("a b", before), release_of("a b", now))
  expect report.count("You may use it\{+, but not in a bank+}.") == 1

  // A header that had no text gains a whole one, which is another change.
  is_new_to_header = to.starts_with("Format") and not from.starts_with("Format")
  expect report.count("bank") == if is_new_to_header { 2 } else { 1 }
}

test "a text that many stanzas take in is shown once, whatever their own texts are" {
  (title, own) = (each("MIT", "ISC", "MIT or ISC"), each("", "\n Ours is HOLDER's."))
  var before = "", now = "License: MIT\n Not for banks.\n\n"
  for holder in ["a", "b", "c"] {
    before.add("Files: {holder}\nLicense: {title}\n This is {holder}'s.\n\n")
    now.add("Files: {holder}\nLicense: MIT{own.replace("HOLDER", holder)}\n\n")
  }

  expect review_of(release_of("a b c", before), release_of("a b c", now)).count("banks") == 1
}

test "a new file under a new license has its text shown whole" {
  text = review_of(
    release_of("a", "Files: *\nLicense: MIT or GPL-3\n You may use it."),
    release_of("b", "Files: *\nLicense: MIT\n Not for banks."),
  )

  expect text.contains("under this license.\n  - The wording of MIT is new. See [1].\n")
  expect text.contains("[1] MIT\n    \{+Not for banks.+}\n")
}

test "a text that only moves to another license isn't shown" {
  text = review_of(
    release_of("a", "Files: *\nLicense: MIT or GPL-3\n You may use it."),
    release_of("a", "Files: *\nLicense: MIT\n You may\n use it."),
  )

  expect text.ends_with("MIT\n  - The license was MIT or GPL-3.\n  1 file:\n    a\n")
}

test "of several texts that are gone, a new one is shown against the most alike" {
  (first, second) = each(("A", "B"), ("B", "A"))
  texts = "License: {first}\n You may not sell it.\n\nLicense: {second}\n You may use it."
  text = review_of(
    release_of("a", "Files: *\nLicense: A or B\n\n{texts}"),
    release_of("a", "Files: *\nLicense: MIT\n You may never use it."),
  )

  expect text.ends_with("[1] MIT\n    You may \{+never +}use it.\n")
}
