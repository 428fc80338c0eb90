// `review` against an accepted release: which changes of terms it flags, and how it shows them.
import server/scenarios { CommandResult, read_file, run_command, write_file }
import ../main {
  accept_command, compare_command, compared, demo_copyright, ledger, review_command, uncompared,
  with_accepted_ledger, with_demo,
}

const mixed = """
  Format: https://www.debian.org/doc/packaging-manuals/copyright-format/1.0/
  Upstream-Name: ledger

  Files: *
  Copyright: 2020 Ann
  License: MIT or GPL-3
   You may use it.

  Files: lib/*
  Copyright: 2020 Ann
  License: ISC and/or Zlib

  Files: vendor
  Copyright: 2020 Bo
  License: MIT
   Anyone may use it.

  Files: café/*
  Copyright: 2020 Cy
  License: GPL-3
   Share it alike.

  License: ISC
   Keep this notice.

  License: Zlib
   You may freely use it.

  """

fn with_mixed_release(scene: fn()) {
  with_demo(() => {
    write_file("approved", "MIT\nISC\nZlib\n")
    write_file("files", "a.c\nlib/b.c\nvendor/x.c\n")
    write_file("copyright", mixed)
    expect run_command(accept_command)
      == CommandResult { stdout: "Accepted ledger, with 3 files.\n" }
    scene()
  })
}

test "changed wording needs review until the release is accepted" with scenarios {
  with_demo(() => {
    expect run_command(accept_command).exit_code == 0
    expect run_command(compare_command).exit_code == 0

    write_file("copyright", demo_copyright.replace("may", "may not"))
    for _ in 0..2 {
      expect run_command(compare_command) == compared(
        1,
        "2 files: 0 not approved, 2 to review.",
        "2 changed terms, 0 new, 0 removed.",
      )
    }

    expect run_command(accept_command).exit_code == 0
    expect run_command(compare_command).exit_code == 0
  })
}

test "new wording is shown for a file or an idle pattern, and a new year isn't" with scenarios {
  with_mixed_release(() => {
    (text, files, more, words) = each(
      (
        mixed.replace("freely", "not").replace("2020 Bo", "2020-2027 Bo"),
        1,
        "",
        "You may [-freely-]\{+not+} use it.",
      ),
      (
        mixed.replace(" or GPL-3\n You may use it", "\n You may use it, but not in a bank"),
        2,
        "",
        "You may use it\{+, but not in a bank+}.",
      ),
      (
        mixed.replace("Anyone may", "Anyone may not"),
        0,
        "The copyright document has 1 loose end to review.\n",
        "Anyone may \{+not +}use it.",
      ),
    )

    write_file("copyright", text)
    expect run_command(compare_command) == compared(
      1,
      "3 files: 0 not approved, {files} to review.",
      "{files} changed terms, 0 new, 0 removed.",
      more,
    )

    expect read_file("out/review.txt")?.count(words) == 1
    expect run_command(accept_command).exit_code == 0
  })
}

test "a stanza whose folded choice is unreadable still lends its text" with scenarios {
  with_demo(() => {
    text = "Files: *\nLicense: GPL-3 or MIT\n\nFiles: b.c\nLicense: GPL-3\n or MIT\n Use it.\n"
    write_file("files", "a.c\nb.c\n")
    write_file("copyright", text)
    expect run_command(review_command) == uncompared(1, "2 files: 1 not approved, 1 to review.")

    expect read_file("out/NOTICE.txt")?.count("Use it.") == 1

    // Now the lender governs nothing, so a change flags the borrower's file and a loose end.
    write_file("files", "a.c\n")
    expect run_command(accept_command).exit_code == 0
    expect run_command(compare_command).exit_code == 0
    write_file("copyright", text.replace("Use it.", "Pay us."))
    expect run_command(compare_command) == compared(
      1,
      "1 file: 0 not approved, 1 to review.",
      "1 changed terms, 0 new, 0 removed.",
      "The copyright document has 1 loose end to review.\n",
    )
  })
}

test "a Source field that's added to a Files stanza needs review" with scenarios {
  with_accepted_ledger(() => {
    write_file("copyright", ledger.replace("Ann\n", "Ann\nSource: No commercial use\n"))
    expect run_command(compare_command)
      == compared(1, "2 files: 0 not approved, 2 to review.", "2 changed terms, 0 new, 0 removed.")

    expect read_file("out/review.txt") is some(text) and text.contains("source: No commercial use")
  })
}

test "a change in the header alone needs review" with scenarios {
  with_demo(() => {
    expect run_command(accept_command).exit_code == 0
    write_file(
      "copyright",
      demo_copyright.replace("demo", each("demo\nComment: Not for banks", "other")),
    )
    expect run_command(compare_command).exit_code == 1
  })
}

test "new years, a new source and files that no pattern points at need no review" with scenarios {
  with_accepted_ledger(() => {
    write_file("files", "a.c\nvendor/old.c\nvendors.c\nplugins.txt\n")
    years = each("2019/2022", "2019/2021-2022/2027")
    write_file("copyright", ledger.replace("2019/2021", years).replace("ledger-1", "ledger-2"))
    expect run_command(compare_command)
      == compared(0, "4 files: 0 not approved, 0 to review.", "0 changed terms, 2 new, 0 removed.")
  })
}

test "a release is held up by an escaped name, or by one side of an \"and/or\"" with scenarios {
  with_mixed_release(() => {
    write_file("approved", "MIT\nISC\n")
    expect run_command(compare_command)
      == compared(1, "3 files: 1 not approved, 1 to review.", "0 changed terms, 0 new, 0 removed.")

    write_file("approved", "MIT\nISC\nZlib\n")
    write_file(
      "files",
      "l-1/\nl-1/a.c\nl-1/caf\\303\\251/\nl-1/caf\\303\\251/x.c\nl-1/lib/b.c\nl-1/vendor/x.c\n",
    )
    expect run_command("{compare_command} --strip-top")
      == compared(1, "4 files: 1 not approved, 1 to review.", "0 changed terms, 1 new, 0 removed.")
  })
}

test "the table has a row for every file, and no formula" with scenarios {
  with_demo(() => {
    expect run_command(accept_command).exit_code == 0
    write_file("files", "src/a.c\nsrc/b.c\nsrc/c,d.c\n=1+1\n")
    write_file("copyright", demo_copyright + "\n\nFiles: src/b.c\nLicense: MIT\n Text")
    expect run_command(compare_command).exit_code == 1
    expect read_file("out/files.csv") == """
      file,stanza_line,license,approved,terms,needs_review
      "'=1+1","","","no","new file","yes"
      src/a.c,4,GPL-3 or MIT,yes,unchanged,no
      src/b.c,9,MIT,yes,changed,yes
      "src/c,d.c",4,GPL-3 or MIT,yes,new file,no

      """
  })
}
