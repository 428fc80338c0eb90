import ./helpers { release_of }
import ./policy

fn notice_of(files: Str, copyright: Str) -> Text {
  release = release_of(files, copyright)
  render(release, audit.audit(release, policy.parse("MIT")))
}

test "the notice has each stanza that governs a file, and each wording once" {
  copyright = """
    Upstream-Name: demo
    Disclaimer: No warranty.

    Files: *
    Copyright: 2026 Ann
     2027 Bo
    License: MIT

    Files: lib/*
    Copyright: Cy
    License: GPL-2 or MIT

    Files: unshipped/*
    License: Closed
     Pay us.

    License: MIT
     Use it.
     .
     Keep this notice.
    """

  expect notice_of("a b lib/c", copyright) == """
    Notices for demo

    The package as a whole
    ======================

    Notes:
        disclaimer: No warranty.

    Files
    =====

    Files:
        a
        b
    Copyright:
        2026 Ann
        2027 Bo
    License: MIT
    Text: [1]

    Files:
        lib/c
    Copyright:
        Cy
    License: GPL-2 or MIT
    Text: [1]
    The vendor gives no text for GPL-2.
    Used under: MIT

    License texts
    =============

    [1] MIT

        Use it.

        Keep this notice.

    """
}

test "two wordings of one license both appear" {
  text = notice_of("a b", "Files: a\nLicense: MIT\n First\n\nFiles: b\nLicense: MIT\n Second")
  expect text.ends_with("[1] MIT\n\n    First\n\n[2] MIT\n\n    Second\n")
}

test "a notice with unapproved files says so, and still lists them" {
  text = notice_of("a b", "Files: a\nLicense: Closed\n Pay us.")
  expect text.contains("DRAFT")
  expect text.contains("    a\nLicense: Closed\nText: [1]\nThese files aren't approved.")
  expect text.contains("    b\nThe vendor declares no copyright or license")
}

test "a notice is a draft if the header's license isn't approved" {
  expect notice_of("a", "Format: 1.0\nLicense: Closed\n\nFiles: *\nLicense: MIT").contains("DRAFT")
}
