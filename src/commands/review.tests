// `review` without an accepted release: its verdicts, its reports, and what it refuses.
import server/scenarios { check_concurrent, read_file, run_command, write_file }
import ../main {
  accept_command, demo_copyright, inputs, refusal, review_command, uncompared, with_demo,
}

test "a release with nothing to review exits with 0" with scenarios {
  with_demo(() => {
    expect run_command(review_command) == uncompared(0, "2 files: 0 not approved, 0 to review.")

    expect read_file("out/NOTICE.txt") is some(notice_text)
      and notice_text.contains("You may use it.")
  })
}

test "unapproved files are listed with the reason" with scenarios {
  with_demo(() => {
    write_file("files", "src/a.c\nsrc/b.c\nREADME\n")
    write_file(
      "copyright",
      demo_copyright + "\n\nFiles: src/b.c\nLicense: MIT and Closed\n Pay us.",
    )
    expect run_command(review_command).exit_code == 1
    expect read_file("out/review.txt") == """
      License review of demo
      3 files: 2 not approved, 2 to review.
      Not compared with an accepted release.

      Files that need review
      ======================

      No stanza
        - Not approved: the copyright document doesn't cover these files.
        1 file:
          README

      Stanza at line 9: MIT and Closed
        - Not approved: the list doesn't have Closed.
        1 file:
          src/b.c

      """
  })
}

test "wording under a license doesn't pass for a choice" with scenarios {
  with_demo(() => {
    write_file("files", "a.c\nb.c\nc.c\n")
    write_file(
      "copyright",
      """
        Files: a.c
        License: GPL-3
         Or MIT
         if you pay us

        Files: b.c
        License: GPL-3
         or MIT
         .
         Use it.

        Files: c.c
        License: GPL-3 or
         MIT
         Use it.
        """,
    )
    expect run_command(review_command) == uncompared(1, "3 files: 1 not approved, 1 to review.")

    expect read_file("out/review.txt") is some(text)
      and text.contains("title can't be read.\n  1 file:\n    a.c\n")
  })
}

test "a header's unapproved license holds up a release whose files are all approved"
    with scenarios {
  with_demo(() => {
    write_file("copyright", "License: Closed\n Pay us.\n" + demo_copyright)
    expect run_command(review_command).exit_code == 1
    expect run_command(accept_command).exit_code == 1
    expect read_file("record") is none
  })
}

test "a header's license is held to the list, though it has no Format field" with scenarios {
  with_demo(() => {
    header = "Source: https://example.org\nLicense: MIT and Closed"
    write_file("copyright", header + "\n\nFiles: *\nLicense: MIT\n Text")
    expect run_command(accept_command).exit_code == 1
  })
}

test "no report passes on a character that could hide or reorder text" with scenarios {
  with_demo(() => {
    write_file("files", "src/a\u{202e}.c\n")
    write_file("copyright", demo_copyright.replace("GPL-3 or MIT", "Closed\u{1b}[8m"))
    expect run_command(review_command).exit_code == 1
    for name in ["review.txt", "NOTICE.txt", "files.csv"] {
      report = read_file("out/{name}") else panic("it was written")
      expect report.contains("src/a\u{fffd}.c") and report.contains("Closed\u{fffd}[8m")
      expect not report.contains("\u{202e}") and not report.contains("\u{1b}")
    }
  })
}

test "bad input is refused, and nothing is written" with scenarios {
  with_demo(() => {
    write_file("approved", "MIT\nA or B\n")
    expect run_command(review_command) == refusal("approved:2: expected the name of one license")
    write_file("copyright", [u8(0xff)])
    expect run_command(review_command).exit_code == 2
    expect run_command("review --files x --copyright copyright --approved approved --out out")
      == refusal("\"x\": no such file or folder")
    expect read_file("out/review.txt") is none
  })
}

test "a report never overwrites an input" with scenarios {
  with_demo(() => {
    write_file("review.txt", demo_copyright)
    expect run_command("review --files files --copyright review.txt --approved approved --out .")
      == refusal("./review.txt is an input, so choose another --out")
    expect read_file("review.txt") == demo_copyright
  })
}

test "a report that can't be written exits with 3" with scenarios {
  with_demo(() => {
    expect run_command("review {inputs} --out files").exit_code == 3
  })
}

test "two reviews at once don't mix their reports" with scenarios {
  with_demo(() => {
    write_file("other", "README\n")
    check_concurrent(
      review_command,
      "review --files other --copyright copyright --approved approved --out out",
    )
  })
}
