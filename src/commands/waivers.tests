// When a waiver holds, and what `review` and `accept` then make of it.
import tasks
import time
import server/scenarios { CommandResult, read_file, run_command, write_file }
import ../main {
  accept_command, compare_command, compared, inputs, review_command, review_outcome_on,
  run_accept_on, run_review_on, scripts_copyright, scripts_under_header, uncompared, waive_command,
  with_build_scripts, with_demo,
}

const moved_scripts = """
  Format: https://www.debian.org/doc/packaging-manuals/copyright-format/1.0/
  Upstream-Name: ledger

  License: GPL-3
   Share it
   alike.

  Files: *
  Copyright: 2020 Ann
  License: MIT
   Use it.

  Files: tools/*.sh
  Copyright: 2020-2027 Bo
  License: gpl-3.0
  """

// A header that isn't approved, two mixed expressions and three loose ends.
const tangled = """
  Format: https://www.debian.org/doc/packaging-manuals/copyright-format/1.0/
  Upstream-Name: ledger
  License: GPL-3

  Files: *.c *.h
  Copyright: 2020 Ann
  License: MIT or Closed and ISC

  Files: lib/?.h
  Copyright: 2020 Bo
  License: MIT or ISC, and Closed

  License: MIT
   Use it.

  License: GPL-3
   Share it alike.

  License: Closed
   Pay us.

  License: Zlib
   Use it freely.

  """

test "a waiver holds through its last day, and only if it's asked for" with scenarios {
  with_build_scripts(() => {
    expect run_command(waive_command()).exit_code == 0
    expect review_outcome_on("2027-06-30") == (0, "3 files: 0 not approved, 2 waived, 0 to review.")
    expect read_file("out/files.csv") == """
      file,stanza_line,license,approved,terms,needs_review
      a.c,4,MIT,yes,,no
      tools/x.sh,9,GPL-3,waived,,no
      tools/y.sh,9,GPL-3,waived,,no

      """
    expect review_outcome_on("2027-07-01") == (1, "3 files: 2 not approved, 0 waived, 2 to review.")
    expect run_command("review {inputs} --today 2027-06-30 --out out")
      == uncompared(1, "3 files: 2 not approved, 2 to review.")
  })
}

test "today is the date in UTC, unless it's given" with scenarios {
  with_build_scripts(() => {
    expect run_command(waive_command(until: "{time.date(Clock.now())}")).exit_code == 0
    command = "review {inputs} --waivers waivers --out out"
    expect run_command(command).exit_code == 0
    _ = tasks.sleep(24h)
    expect run_command(command).exit_code == 1
  })
}

test "only the latest waiver counts" with scenarios {
  with_build_scripts(() => {
    expect run_command(waive_command()).exit_code == 0
    expect run_command(waive_command(until: "2020-01-01")).exit_code == 0
    expect run_review_on("2027-03-01").exit_code == 1
    expect run_command(waive_command()).exit_code == 0
    expect run_review_on("2027-03-01").exit_code == 0

    write_file("copyright", scripts_copyright.replace("alike", "alike, and pay us"))
    expect review_outcome_on("2027-03-01") == (1, "3 files: 2 not approved, 0 waived, 2 to review.")
    expect run_command(waive_command()).exit_code == 0
    write_file("copyright", scripts_copyright)
    expect run_review_on("2027-03-01").exit_code == 1
  })
}

test "a waiver outlasts new years and a move, but covers no new file and hides no change"
    with scenarios {
  with_build_scripts(() => {
    expect run_command(waive_command()).exit_code == 0
    expect run_accept_on("2027-06-30")
      == CommandResult { stdout: "Accepted ledger, with 3 files.\n" }
    expect run_review_on("2027-06-30", "--accepted record").exit_code == 0
    expect run_review_on("2027-07-01", "--accepted record") == compared(
      1,
      "3 files: 2 not approved, 0 waived, 2 to review.",
      "0 changed terms, 0 new, 0 removed.",
    )

    write_file("files", "a.c\n./tools/x.sh\ntools/y.sh\ntools/z.sh\n")
    write_file("copyright", moved_scripts)
    expect run_review_on("2027-03-01", "--accepted record") == compared(
      1,
      "4 files: 1 not approved, 2 waived, 1 to review.",
      "0 changed terms, 1 new, 0 removed.",
    )

    write_file("files", "a.c\ntools/x.sh\ntools/y.sh\n")
    write_file("copyright", scripts_copyright.replace("alike", "alike, and pay us"))
    record_before = read_file("record")
    expect run_command(waive_command(until: "2027-12-31"))
      == CommandResult { stdout: "Waived 2 files under GPL-3, until 2027-12-31.\n" }
    expect read_file("record") == record_before
    expect run_review_on("2027-07-01", "--accepted record") == compared(
      1,
      "3 files: 0 not approved, 2 waived, 2 to review.",
      "2 changed terms, 0 new, 0 removed.",
    )

    expect read_file("out/review.txt") is some(text) and text.contains("""
      Stanza at line 9: GPL-3
        - Waived by Dana, until 2027-12-31.
        - The wording of GPL-3 changed. See [1].
      """)
  })
}

test "a waiver under \"A and/or B\" ends when the text of either license changes" with scenarios {
  with_build_scripts(() => {
    text = scripts_copyright.replace("Bo\nLicense: GPL-3", "Bo\nLicense: MIT and/or GPL-3")
      + "\nFiles: debian/*\nLicense: GPL-3\n\nLicense: MIT\n Keep this notice.\n"
    write_file("copyright", text)
    expect run_command(waive_command())
      == CommandResult { stdout: "Waived 2 files under MIT and/or GPL-3, until 2027-06-30.\n" }
    expect run_accept_on("2027-03-01").exit_code == 0

    write_file("files", "tools/x.sh\ntools/y.sh\n")
    write_file("copyright", text.replace(each("Share", "Keep"), "Never sell"))
    expect review_outcome_on("2027-03-01", "--accepted record")
      == (1, "2 files: 2 not approved, 0 waived, 2 to review.")
    expect read_file("out/NOTICE.txt") is some(notice_text)
      and notice_text.contains("License: MIT and/or GPL-3\nText: [1] [2]\n")
  })
}

test "a header's waiver covers no file, and a file's doesn't cover the header" with scenarios {
  with_build_scripts(() => {
    write_file("copyright", scripts_under_header("GPL-3"))
    (first, second) = each(("9", "header"), ("header", "9"))
    expect run_command(waive_command(first)).exit_code == 0
    partly = run_review_on("2027-03-01")
    expect partly.exit_code == 1
    expect partly.stdout.contains("as a whole needs review") == (first == "9")
    expect partly.stdout.contains("2 waived") == (first == "9")
    expect run_command(waive_command(second)).exit_code == 0
    expect run_review_on("2027-03-01").exit_code == 0
  })
}

test "a header that was accepted unapproved needs review except while it's waived" with scenarios {
  with_demo(() => {
    write_file("approved", "MIT\nISC\n")
    write_file("files", "a.c\nlib/b.c\nlib/c.h\ndoc/x.md\n")
    write_file("copyright", tangled)
    expect run_command(review_command) == uncompared(
      1,
      "4 files: 2 not approved, 2 to review.",
      "The package as a whole needs review.\nThe copyright document has 3 loose ends to review.\n",
    )

    expect run_command(accept_command) == CommandResult {
      exit_code: 1,
      stderr: "license-audit: this release isn't all approved. Review it, or add --allow-unapproved\n",
    }

    expect run_command("{accept_command} --allow-unapproved")
      == CommandResult { stdout: "Accepted ledger, with 4 files.\n" }

    for (until, more) in [
      ("2027-06-30", ""),
      ("2020-01-01", "The package as a whole needs review.\n"),
    ] {
      expect run_command(waive_command("header", until))
        == CommandResult { stdout: "Waived the header under GPL-3, until {until}.\n" }
      expect run_review_on("2027-03-01", "--accepted record") == compared(
        1,
        "4 files: 2 not approved, 0 waived, 2 to review.",
        "0 changed terms, 0 new, 0 removed.",
        more,
      )
    }
  })
}

test "a waiver doesn't hide a loose end" with scenarios {
  with_build_scripts(() => {
    write_file("copyright", scripts_copyright.replace("\n Share it alike.", ""))
    expect run_command(waive_command()).exit_code == 0
    expect review_outcome_on("2027-03-01") == (1, "3 files: 0 not approved, 2 waived, 0 to review.")
  })
}

test "a release that's all approved or waived is accepted, and its record keeps no waivers"
    with scenarios {
  with_build_scripts(() => {
    write_file("copyright", scripts_under_header("GPL-3"))
    (first, second) = each(("9", "header"), ("header", "9"))
    expect run_command(waive_command(first)).exit_code == 0
    expect run_accept_on("2027-06-30").exit_code == 1
    expect run_command(waive_command(second)).exit_code == 0
    expect run_accept_on("2027-07-01").exit_code == 1
    expect run_command(accept_command).exit_code == 1
    expect read_file("record") is none

    waivers_before = read_file("waivers")
    expect run_accept_on("2027-06-30")
      == CommandResult { stdout: "Accepted ledger, with 3 files.\n" }
    expect read_file("waivers") == waivers_before
    expect run_command(compare_command).stdout.starts_with("3 files: 2 not approved, 2 to review.")
    waived_record = read_file("record")
    expect run_command("{accept_command} --allow-unapproved").exit_code == 0
    expect read_file("record") == waived_record
  })
}

test "the review lists each waiver in use, with the files that it still waives" with scenarios {
  with_build_scripts(() => {
    write_file("copyright", scripts_under_header("GPL-3"))
    write_file("files", "a.c\ntools/gone.sh\ntools/x.sh\ntools/y.sh\ntools/z.sh\n")
    expect run_command(waive_command(until: "2027-04-01")).exit_code == 0
    expect run_command(waive_command()).exit_code == 0
    expect run_command(waive_command("header").replace(", never", ",\nnever")).exit_code == 0
    write_file("files", "tools/y.sh\n")
    expect run_command(waive_command(until: "2028-01-01").replace("Dana", "Eli")).exit_code == 0

    write_file("files", "a.c\ntools/x.sh\ntools/y.sh\ntools/z.sh\n")
    expect run_review_on("2027-03-01").exit_code == 0
    expect read_file("out/review.txt") == """
      License review of ledger
      4 files: 0 not approved, 3 waived, 0 to review.
      Not compared with an accepted release.

      Waivers in use
      ==============

      Under GPL-3
        - Waived by Dana, until 2027-06-30.
        - Reason: Build scripts, never shipped
        It waives the header.

      Under GPL-3
        - Waived by Dana, until 2027-06-30.
        - Reason: Build scripts, never shipped
        2 files:
          tools/x.sh
          tools/z.sh

      Under GPL-3
        - Waived by Eli, until 2028-01-01.
        - Reason: Build scripts, never shipped
        1 file:
          tools/y.sh

      """
  })
}

test "the review says why a waiver no longer holds" with scenarios {
  with_build_scripts(() => {
    write_file("copyright", scripts_under_header("GPL-3"))
    for stanza in ["9", "header"] { expect run_command(waive_command(stanza)).exit_code == 0 }
    (today, ending, why) = each(
      ("2027-07-01", "alike", "it expired after 2027-06-30"),
      ("2027-06-30", "for a fee", "the terms changed"),
      ("2027-07-01", "for a fee", "it expired after 2027-06-30, and the terms changed"),
    )

    write_file("copyright", scripts_under_header("GPL-3").replace("alike", ending))
    write_file("files", "a.c\ntools/x.sh\ntools/y.sh\ntools/z.sh\n")
    expect run_review_on(today).exit_code == 1
    expect read_file("out/review.txt") is some(text) and text.ends_with("""
      Header: GPL-3
        - Not approved: the list doesn't have GPL-3.
        - The waiver by Dana no longer holds: {why}.

      Files that need review
      ======================

      Stanza at line 9: GPL-3
        - Not approved: the list doesn't have GPL-3.
        - The waiver by Dana no longer holds: {why}.
        2 files:
          tools/x.sh
          tools/y.sh

      Stanza at line 9: GPL-3
        - Not approved: the list doesn't have GPL-3.
        1 file:
          tools/z.sh

      """)

    // Once the license is approved, the waivers don't matter.
    write_file("approved", "MIT\nGPL-3\n")
    expect review_outcome_on(today) == (0, "4 files: 0 not approved, 0 waived, 0 to review.")
    expect read_file("out/review.txt")?.lower_ascii().contains("waiver") == false
  })
}

test "the notice calls only the remaining files unapproved, and tells nothing of a waiver"
    with scenarios {
  with_build_scripts(() => {
    expect run_command(waive_command()).exit_code == 0
    expect run_review_on("2027-03-01").exit_code == 0
    final = read_file("out/NOTICE.txt")
    write_file("approved", "MIT\nGPL-3\n")
    expect run_command(review_command).exit_code == 0
    expect final == read_file("out/NOTICE.txt")

    write_file("approved", "MIT\n")
    write_file("files", "a.c\ntools/x.sh\ntools/y.sh\ntools/xx.sh\n")
    expect run_review_on("2027-03-01").exit_code == 1
    draft = read_file("out/NOTICE.txt") else panic("it was written")
    expect draft.contains("DRAFT")
      and not ["Dana", "never", "2027"].any(part => draft.contains(part))
    expect draft.contains("""
      Files:
          tools/x.sh
          tools/y.sh
      Copyright:
          2020 Bo
      License: GPL-3
      Text: [2]

      Files:
          tools/xx.sh
      Copyright:
          2020 Bo
      License: GPL-3
      Text: [2]
      These files aren't approved.
      """)
  })
}
