// What the tests in commands/ share, and the tests of the command line itself. They all run the
// real main on a simulated machine. Each `with_` function sets up that machine's files for a scene.
import tasks
import time
import server/scenarios {
  CommandResult, check_all_or_nothing, check_concurrent, read_file, run_command, write_file,
}

pub const inputs = "--files files --copyright copyright --approved approved"

pub const review_command = "review {inputs} --out out"

pub const accept_command = "accept {inputs} --accepted record"

pub const compare_command = "review {inputs} --accepted record --out out"

pub fn waive_command(stanza: Str = "9", until: Str = "2027-06-30") -> Text {
  "waive {inputs} --waivers waivers --stanza {stanza} --by Dana --until {until}"
    + " --reason 'Build scripts, never shipped'"
}

pub fn run_review_on(today: Str, more: Str = "") -> CommandResult {
  run_command("review {inputs} --waivers waivers --today {today} --out out {more}")
}

// The exit code, and the summary's first line.
pub fn review_outcome_on(today: Str, more: Str = "") -> (Int, Text) {
  outcome = run_review_on(today, more)
  (outcome.exit_code, outcome.stdout.cut('\n').0)
}

pub fn run_accept_on(today: Str) -> CommandResult {
  run_command("{accept_command} --waivers waivers --today {today}")
}

pub fn read_grants() -> List<Grant> {
  contents = read_file("waivers") else panic("it was written")
  waiver_file.decode(contents, document.parse("")).1.map(waiver => copy waiver.grant)
}

pub fn refusal(message: Str) -> CommandResult {
  CommandResult { exit_code: 2, stderr: "license-audit: {message}\n" }
}

// How a review ends if it has no accepted release. `more` is any further lines.
pub fn uncompared(exit_code: Int, counts: Str, more: Str = "") -> CommandResult {
  CommandResult { exit_code, stdout: "{counts}\nNot compared with an accepted release.\n{more}" }
}

// How a review ends if it has one.
pub fn compared(exit_code: Int, counts: Str, changes: Str, more: Str = "") -> CommandResult {
  CommandResult { exit_code, stdout: "{counts}\nSince the accepted release: {changes}\n{more}" }
}

pub const demo_copyright = """
  Format: https://www.debian.org/doc/packaging-manuals/copyright-format/1.0/
  Upstream-Name: demo

  Files: src/*
  Copyright: 2026 Ann
  License: GPL-3 or MIT
   You may use it.
  """

pub fn with_demo(scene: fn()) {
  files = [("files", "src/a.c\nsrc/b.c\n"), ("copyright", demo_copyright), ("approved", "MIT\n")]
  scenarios.run(main, autostart: false, files: files.map(x => (x.0, x.1.bytes)), scene)
}

// The stanza for tools/* is on line 9.
pub const scripts_copyright = """
  Format: https://www.debian.org/doc/packaging-manuals/copyright-format/1.0/
  Upstream-Name: ledger

  Files: *
  Copyright: 2020 Ann
  License: MIT
   Use it.

  Files: tools/*
  Copyright: 2020 Bo
  License: GPL-3

  License: GPL-3
   Share it alike.

  """

// This has the same number of lines.
pub fn scripts_under_header(title: Str) -> Text {
  scripts_copyright.replace(scripts_copyright.lines()[0], "License: {title}")
}

pub const tarball_listing = "ledger-1.0/\nledger-1.0/a.c\nledger-1.0/tools/\nledger-1.0/tools/x.sh\n./ledger-1.0//tools/y.sh\n"

pub fn with_build_scripts(scene: fn()) {
  with_demo(() => {
    write_file("files", "a.c\ntools/x.sh\ntools/y.sh\n")
    write_file("copyright", scripts_copyright)
    scene()
  })
}

pub const ledger = """
  Format: https://www.debian.org/doc/packaging-manuals/copyright-format/1.0/
  Upstream-Name: ledger
  Source: https://example.org/ledger-1

  Files: extras/*
  Copyright: 2020 Cy
  License: Proprietary
   Pay us.

  Files: *
  Copyright: 2019/2021 Ann
  License: MIT
   Use it.

  Files: vendor/ plugins
  Copyright: 2020 Bo
  License: Proprietary
   Pay us.
  """

pub fn with_accepted_ledger(scene: fn()) {
  with_demo(() => {
    write_file("files", "a.c\nvendor/old.c\n")
    write_file("copyright", ledger)
    expect run_command(accept_command)
      == CommandResult { stdout: "Accepted ledger, with 2 files.\n" }
    scene()
  })
}

pub const mixed = """
  Format: https://www.debian.org/doc/packaging-manuals/copyright-format/1.0/
  Upstream-Name: ledger

  Files: *
  Copyright: 2020 Ann
  License: MIT or GPL-3
   You may use it.

  Files: lib/*
  Copyright: 2020 Ann
  License: ISC and/or Zlib

  Files: vendor
  Copyright: 2020 Bo
  License: MIT
   Anyone may use it.

  Files: café/*
  Copyright: 2020 Cy
  License: GPL-3
   Share it alike.

  License: ISC
   Keep this notice.

  License: Zlib
   You may freely use it.

  """

pub fn with_mixed_release(scene: fn()) {
  with_demo(() => {
    write_file("approved", "MIT\nISC\nZlib\n")
    write_file("files", "a.c\nlib/b.c\nvendor/x.c\n")
    write_file("copyright", mixed)
    expect run_command(accept_command)
      == CommandResult { stdout: "Accepted ledger, with 3 files.\n" }
    scene()
  })
}

test "a byte-order mark from a second list doesn't take a file out of its stanza" with scenarios {
  with_demo(() => {
    write_file("files", "\u{feff}a.c\nlib/b.c\n" + "\u{feff}lib/c.c\n")
    write_file("copyright", "Files: *\nLicense: MIT\n Text\n\nFiles: lib/*\nLicense: Closed\n Pay.")
    expect run_command(review_command).stdout.starts_with("3 files: 2 not approved")
  })
}

const closed_vendor =
  "Files: *\nLicense: MIT\n Use it.\n\nFiles: vendor/*\nLicense: Proprietary\n Pay us."

fn backslash_refusal(line: Int) -> CommandResult {
  refusal("files:{line}: expected slashes between folders, but the list has only backslashes")
}

test "a Windows list is refused" with scenarios {
  with_demo(() => {
    write_file("files", "a.c\r\nvendor\\x.c\r\n")
    write_file("copyright", closed_vendor)
    expect run_command(accept_command) == backslash_refusal(2)
    expect run_command(review_command) == backslash_refusal(2)
    expect read_file("record") is none

    write_file("files", "a.c\n./b\\c.txt\n")
    write_file("copyright", "Files: *\nLicense: MIT\n Use it.")
    expect run_command(review_command) == uncompared(0, "2 files: 0 not approved, 0 to review.")
  })
}

table ListLine   | text: Str         | has_slash: Bool | has_backslash: Bool {
  blank          | ""                | false           | false
  top            | "b.c"             | false           | false
  nested         | "lib/a.c"         | true            | false
  folder         | "lib/"            | true            | false
  windows        | `vendor\x.c`      | false           | true
  windows_dotted | `.\vendor\x.c`    | false           | true
  windows_drive  | `C:\p\vendor\x.c` | false           | true
  windows_folder | `vendor\`         | false           | true
  odd_name       | `./b\c.txt`       | true            | true
}

type ListLines = List<ListLine> where it.size <= 4

test "a list is refused exactly if its only separator is a backslash, but its record still opens" (
  lines: ListLines,
  has_crlf: Bool,
) with scenarios {
  with_demo(() => {
    list = lines.map(line => line.text + if has_crlf { "\r\n" } else { "\n" }).join("") + "a.c"
    write_file("files", list)
    write_file("copyright", closed_vendor)
    results = [run_command(review_command), run_command(accept_command)]
    if lines.find_where(line => line.has_backslash) is some(first)
        and not lines.any(line => line.has_slash) {
      expect results == [backslash_refusal(first + 1), backslash_refusal(first + 1)]
    } else {
      expect results.all(result => result.stderr.is_empty())
    }

    // Earlier versions recorded any of these lists.
    write_file("record", Record { file_list: list, copyright: closed_vendor }.encode())
    write_file("files", "a.c\nvendor/x.c\n")
    expect run_command(compare_command).stdout.contains("0 changed terms, 1 new")
    expect run_command("{accept_command} --allow-unapproved").exit_code == 0
  })
}

test "a waiver names the files that its stanza governs, and earlier ones are kept" with scenarios {
  with_build_scripts(() => {
    expect run_command(waive_command())
      == CommandResult { stdout: "Waived 2 files under GPL-3, until 2027-06-30.\n" }
    write_file("copyright", scripts_under_header("gpl-3.0") + "\nFiles: */y.sh\nLicense: MIT")
    expect run_command(waive_command(until: "2020-02-29"))
      == CommandResult { stdout: "Waived 1 file under GPL-3, until 2020-02-29.\n" }
    expect run_command(waive_command("header"))
      == CommandResult { stdout: "Waived the header under gpl-3.0, until 2027-06-30.\n" }
    expect read_grants().map(grant => copy grant.scope) is [
      :files(waiver_file.Files { paths: ["tools/x.sh", "tools/y.sh"], .. }),
      :files(waiver_file.Files { paths: ["tools/x.sh"], .. }),
      :header,
    ]
  })
}

// Checks that the command fails, whether or not there's a waivers file, and leaves that alone.
fn expect_refused(command: Str, copyright_text: Str, exit_code: Int, message: Str) {
  if each(false, true) { expect run_command(waive_command()).exit_code == 0 }
  before = read_file("waivers")
  write_file("copyright", copyright_text)
  outcome = run_command(command)
  expect (outcome.exit_code, outcome.stdout) == (exit_code, "") and outcome.stderr.contains(message)
  expect read_file("waivers") == before
}

test "only a readable, unapproved license that's in use can be waived" with scenarios {
  with_build_scripts(() => {
    (stanza, text, message) = each(
      ("4", Text(scripts_copyright), "already approved"),
      ("9", scripts_copyright.replace("Bo\nLicense: GPL-3", "Bo"), "names no license"),
      ("9", scripts_copyright.replace("Bo\nLicense: GPL-3", "Bo\nLicense: A or"), "can't be read"),
      ("9", scripts_copyright.replace("tools/*", "tools"), "governs no file"),
      ("9", scripts_copyright + "\nFiles: *.sh\nLicense: GPL-3", "governs no file"),
      ("header", Text(scripts_copyright), "names no license"),
      ("header", Text("Files: *\nLicense: GPL-3"), "names no license"),
      ("header", scripts_under_header("A or"), "can't be read"),
      ("header", scripts_under_header("GPL-3 or MIT"), "already approved"),
    )

    expect_refused(waive_command(stanza), text, 1, message)
  })
}

test "a wrong line, a blank name or reason and an impossible date are bad input" with scenarios {
  with_build_scripts(() => {
    (command, message) = each(
      (waive_command(each("0", "1", "10", "13", "99")), "no Files stanza begins on this line"),
      (waive_command(each("tools", "''", "99999999999999999999")), "--stanza"),
      (waive_command().replace("Dana", each("''", "' \t\u{a0}'")), "--by"),
      (waive_command().replace("Build scripts, never shipped", " "), "--reason"),
      (waive_command(until: each("2027-02-29", "2027-13-01", "2027-6-30", "never")), "--until"),
    )

    expect_refused(command, scripts_copyright, 2, message)
  })
}

test "waiving replaces nothing but the waivers of the same package" with scenarios {
  with_build_scripts(() => {
    command = waive_command(each("9", "4"))
    expect run_command("{accept_command} --allow-unapproved").exit_code == 0
    for name in ["record", "approved"] {
      before = read_file(name)
      expect run_command(command.replace("--waivers waivers", "--waivers {name}"))
        == refusal("{name} isn't a waivers file, or is damaged")
      expect read_file(name) == before
    }

    expect run_command(command.replace("--waivers waivers", "--waivers .")).exit_code == 2
    expect run_command(waive_command()).exit_code == 0
    before = read_file("waivers")
    write_file("copyright", scripts_copyright.replace("ledger", "other"))
    expect run_command(command) == refusal("waivers has the waivers of another package, ledger")
    expect read_file("waivers") == before
  })
}

test "a waiver that can't be written exits with 3" with scenarios {
  with_build_scripts(() => {
    command = waive_command().replace("--waivers waivers", "--waivers files/waivers")
    expect run_command(command).exit_code == 3
  })
}

test "whatever fails, the waivers are the old ones or the new ones" with scenarios {
  with_build_scripts(() => {
    if each(false, true) { expect run_command(waive_command()).exit_code == 0 }
    check_all_or_nothing(waive_command(until: "2028-01-01"))
  })
}

test "two waivers that are given at once both land" with scenarios {
  with_build_scripts(() => {
    if each(false, true) { expect run_command(waive_command()).exit_code == 0 }
    check_concurrent(waive_command(until: "2028-01-01"), waive_command(until: "2029-01-01"))
  })
}

test "a waiver holds through its last day, and only if it's asked for" with scenarios {
  with_build_scripts(() => {
    expect run_command(waive_command()).exit_code == 0
    expect review_outcome_on("2027-06-30") == (0, "3 files: 0 not approved, 2 waived, 0 to review.")
    expect read_file("out/files.csv") == """
      file,stanza_line,license,approved,terms,needs_review
      a.c,4,MIT,yes,,no
      tools/x.sh,9,GPL-3,waived,,no
      tools/y.sh,9,GPL-3,waived,,no

      """
    expect review_outcome_on("2027-07-01") == (1, "3 files: 2 not approved, 0 waived, 2 to review.")
    expect run_command("review {inputs} --today 2027-06-30 --out out")
      == uncompared(1, "3 files: 2 not approved, 2 to review.")
  })
}

test "today is the date in UTC, unless it's given" with scenarios {
  with_build_scripts(() => {
    expect run_command(waive_command(until: "{time.date(Clock.now())}")).exit_code == 0
    command = "review {inputs} --waivers waivers --out out"
    expect run_command(command).exit_code == 0
    _ = tasks.sleep(24h)
    expect run_command(command).exit_code == 1
  })
}

test "only the latest waiver counts" with scenarios {
  with_build_scripts(() => {
    expect run_command(waive_command()).exit_code == 0
    expect run_command(waive_command(until: "2020-01-01")).exit_code == 0
    expect run_review_on("2027-03-01").exit_code == 1
    expect run_command(waive_command()).exit_code == 0
    expect run_review_on("2027-03-01").exit_code == 0

    write_file("copyright", scripts_copyright.replace("alike", "alike, and pay us"))
    expect review_outcome_on("2027-03-01") == (1, "3 files: 2 not approved, 0 waived, 2 to review.")
    expect run_command(waive_command()).exit_code == 0
    write_file("copyright", scripts_copyright)
    expect run_review_on("2027-03-01").exit_code == 1
  })
}

test "a header's waiver covers no file, and a file's doesn't cover the header" with scenarios {
  with_build_scripts(() => {
    write_file("copyright", scripts_under_header("GPL-3"))
    (first, second) = each(("9", "header"), ("header", "9"))
    expect run_command(waive_command(first)).exit_code == 0
    partly = run_review_on("2027-03-01")
    expect partly.exit_code == 1
    expect partly.stdout.contains("as a whole needs review") == (first == "9")
    expect partly.stdout.contains("2 waived") == (first == "9")
    expect run_command(waive_command(second)).exit_code == 0
    expect run_review_on("2027-03-01").exit_code == 0
  })
}

test "a waiver doesn't hide a loose end" with scenarios {
  with_build_scripts(() => {
    write_file("copyright", scripts_copyright.replace("\n Share it alike.", ""))
    expect run_command(waive_command()).exit_code == 0
    expect review_outcome_on("2027-03-01") == (1, "3 files: 0 not approved, 2 waived, 0 to review.")
  })
}

test "a review never changes the waivers, even if they have a report's name" with scenarios {
  with_build_scripts(() => {
    option = "--waivers {each("review.txt", "NOTICE.txt", "files.csv")}"
    expect run_command(waive_command().replace("--waivers waivers", option)).exit_code == 0
    expect run_command("review {inputs} {option} --out .").exit_code == 2
    expect run_command("review {inputs} {option} --today 2027-03-01 --out out").exit_code == 0
  })
}

test "a release that's all approved or waived is accepted, and its record keeps no waivers"
    with scenarios {
  with_build_scripts(() => {
    write_file("copyright", scripts_under_header("GPL-3"))
    (first, second) = each(("9", "header"), ("header", "9"))
    expect run_command(waive_command(first)).exit_code == 0
    expect run_accept_on("2027-06-30").exit_code == 1
    expect run_command(waive_command(second)).exit_code == 0
    expect run_accept_on("2027-07-01").exit_code == 1
    expect run_command(accept_command).exit_code == 1
    expect read_file("record") is none

    waivers_before = read_file("waivers")
    expect run_accept_on("2027-06-30")
      == CommandResult { stdout: "Accepted ledger, with 3 files.\n" }
    expect read_file("waivers") == waivers_before
    expect run_command(compare_command).stdout.starts_with("3 files: 2 not approved, 2 to review.")
    waived_record = read_file("record")
    expect run_command("{accept_command} --allow-unapproved").exit_code == 0
    expect read_file("record") == waived_record
  })
}

test "a review or an acceptance refuses missing, damaged or foreign waivers" with scenarios {
  with_build_scripts(() => {
    command = each(review_command, "{accept_command} --allow-unapproved") + " --waivers waivers"
    expect run_command(command) == refusal("\"waivers\": no such file or folder")
    expect run_command(waive_command()).exit_code == 0
    expect run_command("{command} --today 2027-02-29").exit_code == 2
    write_file("copyright", scripts_copyright.replace("ledger", "other"))
    expect run_command(command) == refusal("waivers has the waivers of another package, ledger")
    write_file("waivers", Record { file_list: "a.c", copyright: scripts_copyright }.encode())
    expect run_command(command) == refusal("waivers isn't a waivers file, or is damaged")
    expect read_file("record") is none and read_file("out/review.txt") is none
  })
}

test "a record never replaces the waivers" with scenarios {
  with_build_scripts(() => {
    expect run_command(waive_command()).exit_code == 0
    expect run_command("accept {inputs} --accepted waivers --waivers waivers --allow-unapproved")
      == refusal("waivers isn't a record of an accepted release, or is damaged")
  })
}

test "the notice calls only the remaining files unapproved, and tells nothing of a waiver"
    with scenarios {
  with_build_scripts(() => {
    expect run_command(waive_command()).exit_code == 0
    expect run_review_on("2027-03-01").exit_code == 0
    final = read_file("out/NOTICE.txt")
    write_file("approved", "MIT\nGPL-3\n")
    expect run_command(review_command).exit_code == 0
    expect final == read_file("out/NOTICE.txt")

    write_file("approved", "MIT\n")
    write_file("files", "a.c\ntools/x.sh\ntools/y.sh\ntools/xx.sh\n")
    expect run_review_on("2027-03-01").exit_code == 1
    draft = read_file("out/NOTICE.txt") else panic("it was written")
    expect draft.contains("DRAFT")
      and not ["Dana", "never", "2027"].any(part => draft.contains(part))
    expect draft.contains("""
      Files:
          tools/x.sh
          tools/y.sh
      Copyright:
          2020 Bo
      License: GPL-3
      Text: [2]

      Files:
          tools/xx.sh
      Copyright:
          2020 Bo
      License: GPL-3
      Text: [2]
      These files aren't approved.
      """)
  })
}

test "the review lists each waiver in use, with the files that it still waives" with scenarios {
  with_build_scripts(() => {
    write_file("copyright", scripts_under_header("GPL-3"))
    write_file("files", "a.c\ntools/gone.sh\ntools/x.sh\ntools/y.sh\ntools/z.sh\n")
    expect run_command(waive_command(until: "2027-04-01")).exit_code == 0
    expect run_command(waive_command()).exit_code == 0
    expect run_command(waive_command("header").replace(", never", ",\nnever")).exit_code == 0
    write_file("files", "tools/y.sh\n")
    expect run_command(waive_command(until: "2028-01-01").replace("Dana", "Eli")).exit_code == 0

    write_file("files", "a.c\ntools/x.sh\ntools/y.sh\ntools/z.sh\n")
    expect run_review_on("2027-03-01").exit_code == 0
    expect read_file("out/review.txt") == """
      License review of ledger
      4 files: 0 not approved, 3 waived, 0 to review.
      Not compared with an accepted release.

      Waivers in use
      ==============

      Under GPL-3
        - Waived by Dana, until 2027-06-30.
        - Reason: Build scripts, never shipped
        It waives the header.

      Under GPL-3
        - Waived by Dana, until 2027-06-30.
        - Reason: Build scripts, never shipped
        2 files:
          tools/x.sh
          tools/z.sh

      Under GPL-3
        - Waived by Eli, until 2028-01-01.
        - Reason: Build scripts, never shipped
        1 file:
          tools/y.sh

      """
  })
}

test "the review says why a waiver no longer holds" with scenarios {
  with_build_scripts(() => {
    write_file("copyright", scripts_under_header("GPL-3"))
    for stanza in ["9", "header"] { expect run_command(waive_command(stanza)).exit_code == 0 }
    (today, ending, why) = each(
      ("2027-07-01", "alike", "it expired after 2027-06-30"),
      ("2027-06-30", "for a fee", "the terms changed"),
      ("2027-07-01", "for a fee", "it expired after 2027-06-30, and the terms changed"),
    )

    write_file("copyright", scripts_under_header("GPL-3").replace("alike", ending))
    write_file("files", "a.c\ntools/x.sh\ntools/y.sh\ntools/z.sh\n")
    expect run_review_on(today).exit_code == 1
    expect read_file("out/review.txt") is some(text) and text.ends_with("""
      Header: GPL-3
        - Not approved: the list doesn't have GPL-3.
        - The waiver by Dana no longer holds: {why}.

      Files that need review
      ======================

      Stanza at line 9: GPL-3
        - Not approved: the list doesn't have GPL-3.
        - The waiver by Dana no longer holds: {why}.
        2 files:
          tools/x.sh
          tools/y.sh

      Stanza at line 9: GPL-3
        - Not approved: the list doesn't have GPL-3.
        1 file:
          tools/z.sh

      """)

    // Once the license is approved, the waivers don't matter.
    write_file("approved", "MIT\nGPL-3\n")
    expect review_outcome_on(today) == (0, "4 files: 0 not approved, 0 waived, 0 to review.")
    expect read_file("out/review.txt")?.lower_ascii().contains("waiver") == false
  })
}

const moved_scripts = """
  Format: https://www.debian.org/doc/packaging-manuals/copyright-format/1.0/
  Upstream-Name: ledger

  License: GPL-3
   Share it
   alike.

  Files: *
  Copyright: 2020 Ann
  License: MIT
   Use it.

  Files: tools/*.sh
  Copyright: 2020-2027 Bo
  License: gpl-3.0
  """

test "a waiver outlasts new years and a move, but covers no new file and hides no change"
    with scenarios {
  with_build_scripts(() => {
    expect run_command(waive_command()).exit_code == 0
    expect run_accept_on("2027-06-30")
      == CommandResult { stdout: "Accepted ledger, with 3 files.\n" }
    expect run_review_on("2027-06-30", "--accepted record").exit_code == 0
    expect run_review_on("2027-07-01", "--accepted record") == compared(
      1,
      "3 files: 2 not approved, 0 waived, 2 to review.",
      "0 changed terms, 0 new, 0 removed.",
    )

    write_file("files", "a.c\n./tools/x.sh\ntools/y.sh\ntools/z.sh\n")
    write_file("copyright", moved_scripts)
    expect run_review_on("2027-03-01", "--accepted record") == compared(
      1,
      "4 files: 1 not approved, 2 waived, 1 to review.",
      "0 changed terms, 1 new, 0 removed.",
    )

    write_file("files", "a.c\ntools/x.sh\ntools/y.sh\n")
    write_file("copyright", scripts_copyright.replace("alike", "alike, and pay us"))
    record_before = read_file("record")
    expect run_command(waive_command(until: "2027-12-31"))
      == CommandResult { stdout: "Waived 2 files under GPL-3, until 2027-12-31.\n" }
    expect read_file("record") == record_before
    expect run_review_on("2027-07-01", "--accepted record") == compared(
      1,
      "3 files: 0 not approved, 2 waived, 2 to review.",
      "2 changed terms, 0 new, 0 removed.",
    )

    expect read_file("out/review.txt") is some(text) and text.contains("""
      Stanza at line 9: GPL-3
        - Waived by Dana, until 2027-12-31.
        - The wording of GPL-3 changed. See [1].
      """)
  })
}

test "a listing's top folder is dropped only on request" with scenarios {
  with_build_scripts(() => {
    write_file("files", tarball_listing)
    expect run_command("review {inputs} --strip-top --out out")
      == uncompared(1, "3 files: 2 not approved, 2 to review.")

    expect run_command(review_command) == uncompared(
      1,
      "3 files: 0 not approved, 0 to review.",
      "The copyright document has 1 loose end to review.\n",
    )
  })
}

test "a stripped release can be followed by another top folder, or by a plain list" with scenarios {
  with_build_scripts(() => {
    write_file("files", tarball_listing)
    expect run_command("{waive_command()} --strip-top")
      == CommandResult { stdout: "Waived 2 files under GPL-3, until 2027-06-30.\n" }
    expect run_command("{accept_command} --strip-top --waivers waivers --today 2027-03-01")
      == CommandResult { stdout: "Accepted ledger, with 3 files.\n" }

    write_file(
      "files",
      "./\n./ledger-2.0/\n./ledger-2.0/a.c\n./ledger-2.0/b.c\n"
        + "./ledger-2.0/tools/x.sh\n./ledger-2.0/tools/y.sh\n",
    )
    expect run_review_on("2027-03-01", "--accepted record --strip-top") == compared(
      0,
      "4 files: 0 not approved, 2 waived, 0 to review.",
      "0 changed terms, 1 new, 0 removed.",
    )

    write_file("files", "a.c\ntools/x.sh\ntools/y.sh\n")
    expect run_review_on("2027-03-01", "--accepted record") == compared(
      0,
      "3 files: 0 not approved, 2 waived, 0 to review.",
      "0 changed terms, 0 new, 0 removed.",
    )

    write_file("files", "tools/a.c\ntools/tools/x.sh\ntools/tools/z.sh\ntools/old/tools/y.sh\n")
    expect run_review_on("2027-03-01", "--accepted record --strip-top") == compared(
      1,
      "4 files: 1 not approved, 1 waived, 1 to review.",
      "0 changed terms, 2 new, 1 removed.",
    )
  })
}

test "paths that were saved with their top folder keep it" with scenarios {
  with_build_scripts(() => {
    write_file("files", tarball_listing)
    write_file("copyright", scripts_copyright.replace("tools/*", "*.sh"))
    expect run_command(waive_command()).exit_code == 0
    expect run_accept_on("2027-03-01").exit_code == 0
    expect run_review_on("2027-03-01", "--accepted record --strip-top") == compared(
      1,
      "3 files: 2 not approved, 0 waived, 2 to review.",
      "0 changed terms, 3 new, 3 removed.",
    )
  })
}

test "a list that's refused, or would lose a file if stripped, is bad input" with scenarios {
  with_build_scripts(() => {
    (list, message) = each(
      ("../a.c\n../tools/x.sh\n", "files:1: a path can't go through \"..\""),
      (
        "v2/tools/x.sh\n./setup.sh\n",
        "files:2: setup.sh isn't in a folder, so --strip-top would leave it out",
      ),
      (
        "v2/tools/x.sh\n\nextra/tools/x.sh\n",
        "files:3: --strip-top would make one file of v2/tools/x.sh and extra/tools/x.sh",
      ),
      (
        "v1/a.c\nv1/lib/b.c\nv2/a.c\n",
        "files:3: --strip-top would make one file of v1/a.c and v2/a.c",
      ),
    )

    write_file("files", list)
    for command in [review_command, accept_command, waive_command()] {
      expect run_command("{command} --strip-top") == refusal(message)
    }

    expect ["out/review.txt", "record", "waivers"].all(name => read_file(name) is none)
  })
}

table PlainLine | text: Str {
  source        | "a.c"
  script        | "tools/x.sh"
  dotted        | "./tools//y.sh"
  rooted        | "/tools/tools/x.sh"
  spaced        | " \u{a0}tools/x.sh "
  spaced_name   | "./ a.c"
  blank         | ""
  dot           | "."
  folder        | "tools/"
  quoted        | `"a.c"`
  windows       | `tools\x.sh`
}

table Top | prefix: Str {
  plain   | "ledger-2.0/"
  dotted  | "./tools/"
  rooted  | " //.hidden folder/"
}

type PlainLines = List<PlainLine> where it.size <= 5

// Runs every command on the list. Returns their answers, and the files that they leave in `folder`.
fn run_every_command(list: Str, folder: Str, more: Str) -> (List<CommandResult>, List<Text?>) {
  write_file("files", list)
  waivers = "--waivers {folder}/waivers"
  saved = "{waivers} --today 2027-03-01 --accepted {folder}/record"
  commands = [
    "review {inputs} --out {folder}",
    waive_command().replace("--waivers waivers", waivers),
    "accept {inputs} --accepted {folder}/record --allow-unapproved",
    "review {inputs} {saved} --out {folder}",
  ]

  answers = commands.map(command => run_command("{command} {more}"))
  names = ["review.txt", "NOTICE.txt", "files.csv", "waivers"]
  (
    answers.map(answer => CommandResult { ..answer, stderr: answer.stderr.replace(folder, "") }),
    names.map(name => read_file("{folder}/{name}")),
  )
}

test "a list in one top folder gets the answers and reports of the list without it" (
  lines: PlainLines,
  top: Top,
  has_crlf: Bool,
) with scenarios {
  with_build_scripts(() => {
    ending = if has_crlf { "\r\n" } else { "\n" }
    plain = lines.map(line => line.text + ending).join("") + "b.c"
    listing = lines.map(line => top.prefix + line.text + ending).join("") + top.prefix + "b.c"
    expect run_every_command(listing, "stripped", "--strip-top")
      == run_every_command(plain, "unstripped", "")
  })
}

const cafe_copyright =
  "Files: *\nLicense: MIT\n Use it.\n\nFiles: café/*\nLicense: GPL-3\n Share it."

test "a name that tar has escaped is governed by its own stanza" with scenarios {
  with_demo(() => {
    write_file("copyright", cafe_copyright)
    write_file("files", "a.c\n")
    expect run_command(accept_command).exit_code == 0
    write_file("files", "l-1/a.c\nl-1/caf\\303\\251/x.c\n")
    expect run_command("{compare_command} --strip-top").exit_code == 1
    expect read_file("out/files.csv") is some(text) and text.contains("\ncafé/x.c,5,GPL-3,no,")
  })
}

// What a line of a list is made of. A backslash and digits are there to come beside an escape.
table Piece | text: Str {
  folder    | "tools/"
  cafe      | "café/"
  three     | "日"
  four      | "\u{1f600}"
  lowest    | "\u{80}"
  blank     | "\u{a0}"
  mark      | "\u{feff}"
  backslash | `\`
  digits    | "17"
  quote     | `"`
  line_end  | "\n"
  crlf      | "\r\n"
}

type Pieces = List<(Piece, Bool)> where it.size <= 8

// As tar writes it in the C locale.
fn escaped(text: [u8]) -> Text {
  text
    .map(byte => if byte < 128 { "{Char(byte)}" } else { "\\{Int(byte).to_radix(8, 3)}" })
    .join("")
}

test "a list with escapes gets the answers and reports of the list with its letters" (
  pieces: Pieces,
  has_top: Bool,
) with scenarios {
  with_build_scripts(() => {
    write_file("copyright", scripts_copyright.replace("tools/*", "tools/* café/* *日* ?.c"))
    var letters = "\n", escapes = "\n"
    for (piece, is_escaped) in pieces {
      letters.add(piece.text)
      escapes.add(if is_escaped { escaped(piece.text) } else { piece.text })
    }

    (line_start, option) = if has_top { ("\né-1/", "--strip-top") } else { ("\n", "") }
    letters = "{letters}\né.c".replace("\n", line_start)
    escapes = "{escapes}\n{escaped("é.c")}".replace("\n", escaped(line_start))
    expect run_every_command(escapes, "escaped", option)
      == run_every_command(letters, "unescaped", option)
    expect read_file("escaped/record") == read_file("unescaped/record")
  })
}

test "escapes that aren't UTF-8 are bad input, in any line of a list" with scenarios {
  with_build_scripts(() => {
    line = each(`v2/caf\351/x.c`, `v2/caf\303/`, `v\251/a.c`, `v2/\300\257`, `v2/\355\240\200`)
    write_file("files", "v2/tools/x.sh\r\n\n{line}\nv2/\\251\n")
    for command in [review_command, accept_command, waive_command()] {
      for option in ["", "--strip-top"] {
        expect run_command("{command} {option}")
          == refusal("files:3: the octal escapes aren't UTF-8")
      }
    }

    expect ["out/review.txt", "record", "waivers"].all(name => read_file(name) is none)
  })
}

test "paths that were saved with escapes keep them, and their files still open" with scenarios {
  with_build_scripts(() => {
    path = each(`tools/caf\303\251.sh`, `tools/caf\351.sh`)
    expect run_command(waive_command()).exit_code == 0
    saved = read_file("waivers") else panic("it was written")
    write_file("waivers", saved.replace("tools/y.sh", path.replace(`\`, `\\`)))
    write_file(
      "record",
      Record { file_list: "tools/x.sh\n{path}", copyright: scripts_copyright }.encode(),
    )

    write_file("files", "tools/x.sh\ntools/caf\\303\\251.sh\n")
    expect run_review_on("2027-03-01", "--accepted record") == compared(
      1,
      "2 files: 1 not approved, 1 waived, 1 to review.",
      "0 changed terms, 1 new, 1 removed.",
      "The copyright document has 1 loose end to review.\n",
    )

    expect read_file("out/review.txt") is some(text) and text.ends_with("=\n\n    {path}\n")
    expect run_command(waive_command()).exit_code == 0
    expect read_grants()[0].scope is :files(files) and files.paths.has(path)
    expect run_accept_on("2027-03-01").exit_code == 0
  })
}

test "a waiver under \"A and/or B\" ends when the text of either license changes" with scenarios {
  with_build_scripts(() => {
    text = scripts_copyright.replace("Bo\nLicense: GPL-3", "Bo\nLicense: MIT and/or GPL-3")
      + "\nFiles: debian/*\nLicense: GPL-3\n\nLicense: MIT\n Keep this notice.\n"
    write_file("copyright", text)
    expect run_command(waive_command())
      == CommandResult { stdout: "Waived 2 files under MIT and/or GPL-3, until 2027-06-30.\n" }
    expect run_accept_on("2027-03-01").exit_code == 0

    write_file("files", "tools/x.sh\ntools/y.sh\n")
    write_file("copyright", text.replace(each("Share", "Keep"), "Never sell"))
    expect review_outcome_on("2027-03-01", "--accepted record")
      == (1, "2 files: 2 not approved, 0 waived, 2 to review.")
    expect read_file("out/NOTICE.txt") is some(notice_text)
      and notice_text.contains("License: MIT and/or GPL-3\nText: [1] [2]\n")
  })
}

test "a waiver that was given while \"and/or\" was a part of a name still opens" with scenarios {
  with_build_scripts(() => {
    (title, is_readable) = each(
      ("MIT and/or GPL-3", true),
      (each("GPL-3 AND/OR later", "GPL-3 and/or or ISC", "(and/or GPL-3)"), false),
    )

    expect run_command(waive_command()).exit_code == 0
    saved = read_file("waivers") else panic("it was written")
    write_file("waivers", saved.replace(`Bo\nLicense: GPL-3`, `Bo\nLicense: ` + title))
    write_file("copyright", scripts_copyright.replace("Bo\nLicense: GPL-3", "Bo\nLicense: {title}"))

    // An unreadable license takes in no stand-alone text, so a waiver would outlast any edit of
    // one.
    counts = if is_readable { "0 not approved, 2 waived" } else { "2 not approved, 0 waived" }
    expect review_outcome_on("2027-03-01").1.starts_with("3 files: {counts}")
    write_file("copyright", scripts_copyright)
    expect run_command(waive_command()).exit_code == 0
    expect read_grants().size == 2
  })
}

test "an option that takes a value can't be given twice, but a flag can" with scenarios {
  with_build_scripts(() => {
    write_file("files", tarball_listing)
    expect run_command("{waive_command()} --strip-top").exit_code == 0
    expect run_command("{accept_command} --strip-top --allow-unapproved").exit_code == 0
    names = ["waivers", "record", "out/review.txt", "other", "other/review.txt"]
    before = names.map(name => read_file(name))

    write_file("files", tarball_listing + "ledger-1.0/b.c\n")
    saved = "--accepted record --waivers waivers --today 2027-03-01"
    (command, flags) = each(
      ("review {inputs} {saved} --out out", "--strip-top"),
      ("accept {inputs} {saved}", "--strip-top --allow-unapproved"),
      (waive_command().replace("'Build scripts, never shipped'", "Why"), "--strip-top"),
    )

    for pair in command.words().list()[1..].chunks(2) {
      (option, value) = (pair[0], pair[1])
      other = if value.starts_with("2027") {
        "2020-01-01"
      } else if value == "9" {
        "4"
      } else {
        "other"
      }

      for again in ["{option} {value}", "{option}={value}", "{option} {other}"] {
        outcome = run_command("{command} {flags} {again}")
        expect (again, outcome.exit_code, outcome.stdout) == (again, 2, "")
        expect outcome.stderr.contains("{option} was given twice")
        expect names.map(name => read_file(name)) == before
      }
    }

    expect run_command("{command} {flags} {flags}").exit_code == 0
  })
}

// A header that isn't approved, two mixed expressions and three loose ends.
const tangled = """
  Format: https://www.debian.org/doc/packaging-manuals/copyright-format/1.0/
  Upstream-Name: ledger
  License: GPL-3

  Files: *.c *.h
  Copyright: 2020 Ann
  License: MIT or Closed and ISC

  Files: lib/?.h
  Copyright: 2020 Bo
  License: MIT or ISC, and Closed

  License: MIT
   Use it.

  License: GPL-3
   Share it alike.

  License: Closed
   Pay us.

  License: Zlib
   Use it freely.

  """

test "a header that was accepted unapproved needs review except while it's waived" with scenarios {
  with_demo(() => {
    write_file("approved", "MIT\nISC\n")
    write_file("files", "a.c\nlib/b.c\nlib/c.h\ndoc/x.md\n")
    write_file("copyright", tangled)
    expect run_command(review_command) == uncompared(
      1,
      "4 files: 2 not approved, 2 to review.",
      "The package as a whole needs review.\nThe copyright document has 3 loose ends to review.\n",
    )

    expect run_command(accept_command) == CommandResult {
      exit_code: 1,
      stderr: "license-audit: this release isn't all approved. Review it, or add --allow-unapproved\n",
    }

    expect run_command("{accept_command} --allow-unapproved")
      == CommandResult { stdout: "Accepted ledger, with 4 files.\n" }

    for (until, more) in [
      ("2027-06-30", ""),
      ("2020-01-01", "The package as a whole needs review.\n"),
    ] {
      expect run_command(waive_command("header", until))
        == CommandResult { stdout: "Waived the header under GPL-3, until {until}.\n" }
      expect run_review_on("2027-03-01", "--accepted record") == compared(
        1,
        "4 files: 2 not approved, 0 waived, 2 to review.",
        "0 changed terms, 0 new, 0 removed.",
        more,
      )
    }
  })
}

test "a list's escapes and top folder are checked before the document is opened, and its paths after"
    with scenarios {
  with_demo(() => {
    (list, option, message) = each(
      (`caf\351`, "", "files:1: the octal escapes aren't UTF-8"),
      ("../a.c", "--strip-top", "files:1: a path can't go through \"..\""),
      ("../a.c", "", "\"gone\": no such file or folder"),
      (`v1/a\b.c`, "--strip-top", "\"gone\": no such file or folder"),
    )

    write_file("files", list)
    expect run_command(
      "review --files files --copyright gone --approved approved --out out {option}"
    ) == refusal(message)
  })
}
