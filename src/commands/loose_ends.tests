// Which loose ends hold a review up, before and after they're accepted.
import server/scenarios { read_file, run_command, write_file }
import ../main {
  accept_command, compare_command, compared, demo_copyright, review_command, with_accepted_ledger,
  with_demo,
}

test "a stanza that misses its files needs review, though they're all approved" with scenarios {
  with_demo(() => {
    write_file("copyright", demo_copyright + "\n\nFiles: b.c\nLicense: Closed\n Pay us.")
    expect run_command(review_command).exit_code == 1
    expect read_file("out/review.txt") is some(text)
      and text.ends_with("  - Stanza at line 9: the pattern b.c governs no file.\n")
  })
}

test "a stanza whose Files field is misspelled needs review" with scenarios {
  with_demo(() => {
    write_file("copyright", demo_copyright + "\n\nFile: src/b.c\nLicense: MIT and Closed")
    expect run_command(review_command).exit_code == 1
  })
}

test "a new loose end needs review until the release is accepted" with scenarios {
  with_demo(() => {
    expect run_command(accept_command).exit_code == 0
    write_file("copyright", demo_copyright + "\n\nFiles: b.c\nLicense: Closed\n Pay us.")
    expect run_command(compare_command).exit_code == 1
    expect run_command(accept_command).exit_code == 0
    expect run_command(compare_command).exit_code == 0
  })
}

test "new files come up for review if an accepted pattern that governs nothing was meant for them"
    with scenarios {
  with_demo(() => {
    everything = "Files: *\nLicense: MIT\n Use it.\n\n"
    closed = "Files: PATTERN\nLicense: Proprietary\n Pay us.\n\n"
    (pattern, text) = each(
      ("vendor/", everything + closed),
      ("vendor", everything + closed),
      ("vendor/*", closed + everything),
    )

    write_file("copyright", text.replace("PATTERN", pattern))
    expect run_command(accept_command).exit_code == 0
    write_file("files", "src/a.c\nsrc/b.c\nvendor/x.c\n")
    expect run_command(compare_command).exit_code == 1
    expect run_command(accept_command).exit_code == 0
    expect run_command(compare_command).exit_code == 0
  })
}

test "a loose end that comes up again counts once, and names its first new file" with scenarios {
  with_accepted_ledger(() => {
    write_file("files", "a.c\nvendor/old.c\nvendor/y.c\nvendor/x.c\nplugins/p.c\nextras/e.c\n")
    expect run_command(compare_command) == compared(
      1,
      "6 files: 0 not approved, 0 to review.",
      "0 changed terms, 4 new, 0 removed.",
      "The copyright document has 3 loose ends to review.\n",
    )

    expect read_file("out/review.txt") is some(text) and text.contains("""
        - Stanza at line 5: the pattern extras/* governs no file. It points at 1 new file, extras/e.c
        - Stanza at line 15: the pattern vendor/ governs no file. It points at 2 new files, starting with vendor/x.c
        - Stanza at line 15: the pattern plugins governs no file. It points at 1 new file, plugins/p.c

      """)
  })
}

test "an accepted pattern that governs nothing comes up again if its terms change" with scenarios {
  with_demo(() => {
    text = "Files: *\nLicense: MIT\n Use it.\n\nFiles: vendor\nLicense: MIT\n You may use it."
    write_file("files", "a.c\nvendor/x.c\n")
    write_file("copyright", text)
    expect run_command(accept_command).exit_code == 0
    write_file("copyright", text.replace("may", "may not"))
    expect run_command(compare_command).exit_code == 1
    expect read_file("out/review.txt") is some(report) and report.ends_with("""
      [1] MIT
          You may \{+not +}use it.

      Loose ends in the copyright document
      ====================================

        - Stanza at line 5: the pattern vendor governs no file. It points at 1 file, vendor/x.c
          - The wording of MIT changed. See [1].

      """)

    expect run_command(accept_command).exit_code == 0
    expect run_command(compare_command).exit_code == 0
  })
}
