import ./helpers { release_of }
import ./notice
import ./policy

fn review_of(before: Release, now: Release) -> Text {
  baseline = Baseline.new(before)
  render(now, audit.audit(now, policy.parse("MIT\nISC"), baseline), baseline)
}

test "the list says what changed, and shows each edit of a wording once" {
  before = """
    Files: a b gone
    Copyright: 2026 Ann
    License: MIT

    Files: lib/*
    License: ISC
     Use it freely.

    License: MIT
     You may use it.
    """

  now = """
    Files: a renamed
    Copyright: 2026 Bo
    License: MIT

    Files: b
    Copyright: 2027 Ann
    Comment: Relicensed
    License: MIT or GPL-2
     Take your pick.

    Files: lib/*
    License: ISC
     Use it freely.

    License: MIT
     You may not use it.

    License: GPL-2
     Share it.
    """

  expect review_of(release_of("a b gone lib/c", before), release_of("a b lib/c lib/d renamed", now))
    == """
      License review of an unnamed package
      5 files: 0 not approved, 3 to review.
      Since the accepted release: 2 changed terms, 2 new, 1 removed.

      Files that need review
      ======================

      Stanza at line 1: MIT
        - The wording of MIT changed. See [1].
        - The copyright changed:
            2026 [-Ann-]\{+Bo+}
        1 file:
          a

      Stanza at line 5: MIT or GPL-2
        - The license was MIT.
        - The wording of MIT changed. See [1].
        - The stanza's notes changed:
            \{+comment: Relicensed+}
        1 file:
          b

      Stanza at line 1: MIT
        - These files are new, and differ from accepted ones under this license.
        - The wording of MIT changed. See [1].
        - The copyright changed:
            2026 [-Ann-]\{+Bo+}
        1 file:
          renamed

      Changes of wording
      ==================

      [1] MIT
          You may \{+not +}use it.

      New files under accepted terms
      ==============================

          lib/d

      Removed files
      =============

          gone

      """
}

test "each other kind of change has its reason" {
  text = review_of(
    release_of("lost gained dropped", "Files: lost dropped\nLicense: MIT\n Text"),
    release_of(
      "lost gained dropped new",
      "Files: gained new\nLicense: ISC\n\nFiles: dropped\nLicense: MIT",
    ),
  )

  expect text.contains("The license was MIT.\n  1 file:\n    lost")
  expect text.contains(
    "No stanza covered these files in the accepted release.\n  1 file:\n    gained"
  )
  expect text.contains("no accepted file was under this license.\n  1 file:\n    new")
  expect text.contains("[1] MIT\n    [-Text-]\n")
}

test "of a license's many texts, only the one that changed is shown" {
  copyright = "Files: *\nLicense: MIT\n Own"
    + ["C", "A", "D", "B"].map(word => "\n\nLicense: MIT\n {word} text").join("")
  word = each("A", "B", "C", "D")
  text = review_of(
    release_of("a", copyright),
    release_of("a", copyright.replace("{word} text", "{word} terms")),
  )
  expect text.ends_with("[1] MIT\n    {word} [-text-]\{+terms+}\n")
}

test "the header's terms are tested and compared too" {
  files = "\n\nFiles: *\nLicense: MIT\n Text"
  text = review_of(
    release_of("a", "Upstream-Name: one\nDisclaimer: Fit for all" + files),
    release_of("a", "Upstream-Name: two\nDisclaimer: Fit for none\nLicense: Closed" + files),
  )

  expect text.ends_with("""
    Header: Closed
      - Not approved: the list doesn't have Closed.
      - The accepted release is of another package, one.
      - The license was (no license named).
      - The stanza's notes changed:
          disclaimer: Fit for [-all-]\{+none+}

    Loose ends in the copyright document
    ====================================

      - Stanza at line 1: the document has no text for Closed.

    """)
}

const sample = """
  Format: 1.0
  Upstream-Name: café
  License: MIT

  Files: * a\\*b
  Copyright: 2020-2026 Zoë
  License: GPL-2.0+ with Font exception or (MIT and ISC), and MIT
   Grant
   .
   text

  # A comment
  Files: lib/?.c
  License: ISC

  License: MIT
   You may use it.
  """

test "a damaged document is refused, or each file is still accounted for" (
  damage: List<(u16, u8?)>,
) {
  var damaged = copy sample.bytes
  for (position, new_byte) in damage.first_items(4) {
    at = Int(position) % damaged.size
    if new_byte is some(byte) { damaged[at] = byte } else { _ = damaged.remove(at) }
  }

  release = release_of("lib/a.c new.c top.c", damaged.utf8_lossy()) catch _ { return }
  baseline = Baseline.new(release_of("lib/a.c top.c", sample))
  result = audit.audit(release, policy.parse("MIT\nISC"), baseline)
  review_text = render(release, result, baseline)
  notice_text = notice.render(release, result)
  expect result.count_files(_ => true) == 3
  for group in result.groups {
    for path in group.paths {
      expect notice_text.contains("\n    {path}\n")
      if group.needs_review() { expect review_text.contains("\n    {path}\n") }
    }
  }
}

test "every count in the summary has commas" {
  release = release_of(List.filled_by(1000, i => "f{i}").join(" "), "")
  expect summary(audit.audit(release, policy.parse("")))
    .starts_with("1,000 files: 1,000 not approved, 1,000 to review.")
}

test "new wording is shown though the license changed too" {
  text = review_of(
    release_of("a", "Files: *\nLicense: MIT or GPL-3\n You may use it."),
    release_of("a", "Files: *\nLicense: MIT\n You may use it, but not in a bank."),
  )

  expect text.contains("The license was MIT or GPL-3.\n  - The wording of MIT changed. See [1].\n")
  expect text.ends_with("[1] MIT\n    You may use it\{+, but not in a bank+}.\n")
}
