// What the tests in commands/ share, and the tests of the command line itself. They all run the
// real main on a simulated machine. Each `with_` function sets up that machine's files for a scene.
import server/scenarios { CommandResult, read_file, run_command, write_file }

pub const inputs = "--files files --copyright copyright --approved approved"
pub const review_command = "review {inputs} --out out"
pub const accept_command = "accept {inputs} --accepted record"
pub const compare_command = "review {inputs} --accepted record --out out"

pub fn waive_command(stanza: Str = "9", until: Str = "2027-06-30") -> Text {
  "waive {inputs} --waivers waivers --stanza {stanza} --by Dana --until {until}"
    + " --reason 'Build scripts, never shipped'"
}

pub fn run_review_on(today: Str, more: Str = "") -> CommandResult {
  run_command("review {inputs} --waivers waivers --today {today} --out out {more}")
}

// The exit code, and the summary's first line.
pub fn review_outcome_on(today: Str, more: Str = "") -> (Int, Text) {
  outcome = run_review_on(today, more)
  (outcome.exit_code, outcome.stdout.cut('\n').0)
}

pub fn run_accept_on(today: Str) -> CommandResult {
  run_command("{accept_command} --waivers waivers --today {today}")
}

pub fn read_grants() -> List<Grant> {
  contents = read_file("waivers") else panic("it was written")
  waiver_file.decode(contents, document.parse("")).1.map(waiver => copy waiver.grant)
}

pub fn refusal(message: Str) -> CommandResult {
  CommandResult { exit_code: 2, stderr: "license-audit: {message}\n" }
}

// How a review ends if it has no accepted release. `more` is any further lines.
pub fn uncompared(exit_code: Int, counts: Str, more: Str = "") -> CommandResult {
  CommandResult { exit_code, stdout: "{counts}\nNot compared with an accepted release.\n{more}" }
}

// How a review ends if it has one.
pub fn compared(exit_code: Int, counts: Str, changes: Str, more: Str = "") -> CommandResult {
  CommandResult { exit_code, stdout: "{counts}\nSince the accepted release: {changes}\n{more}" }
}

pub const demo_copyright = """
  Format: https://www.debian.org/doc/packaging-manuals/copyright-format/1.0/
  Upstream-Name: demo

  Files: src/*
  Copyright: 2026 Ann
  License: GPL-3 or MIT
   You may use it.
  """

pub fn with_demo(scene: fn()) {
  files = [("files", "src/a.c\nsrc/b.c\n"), ("copyright", demo_copyright), ("approved", "MIT\n")]
  scenarios.run(main, autostart: false, files: files.map(x => (x.0, x.1.bytes)), scene)
}

// The stanza for tools/* is on line 9.
pub const scripts_copyright = """
  Format: https://www.debian.org/doc/packaging-manuals/copyright-format/1.0/
  Upstream-Name: ledger

  Files: *
  Copyright: 2020 Ann
  License: MIT
   Use it.

  Files: tools/*
  Copyright: 2020 Bo
  License: GPL-3

  License: GPL-3
   Share it alike.

  """

// This has the same number of lines.
pub fn scripts_under_header(title: Str) -> Text {
  scripts_copyright.replace(scripts_copyright.lines()[0], "License: {title}")
}

pub const tarball_listing = "ledger-1.0/\nledger-1.0/a.c\nledger-1.0/tools/\nledger-1.0/tools/x.sh\n./ledger-1.0//tools/y.sh\n"

pub fn with_build_scripts(scene: fn()) {
  with_demo(() => {
    write_file("files", "a.c\ntools/x.sh\ntools/y.sh\n")
    write_file("copyright", scripts_copyright)
    scene()
  })
}

pub const ledger = """
  Format: https://www.debian.org/doc/packaging-manuals/copyright-format/1.0/
  Upstream-Name: ledger
  Source: https://example.org/ledger-1

  Files: extras/*
  Copyright: 2020 Cy
  License: Proprietary
   Pay us.

  Files: *
  Copyright: 2019/2021 Ann
  License: MIT
   Use it.

  Files: vendor/ plugins
  Copyright: 2020 Bo
  License: Proprietary
   Pay us.
  """

pub fn with_accepted_ledger(scene: fn()) {
  with_demo(() => {
    write_file("files", "a.c\nvendor/old.c\n")
    write_file("copyright", ledger)
    expect run_command(accept_command)
      == CommandResult { stdout: "Accepted ledger, with 2 files.\n" }
    scene()
  })
}

test "an option that takes a value can't be given twice, but a flag can" with scenarios {
  with_build_scripts(() => {
    write_file("files", tarball_listing)
    expect run_command("{waive_command()} --strip-top").exit_code == 0
    expect run_command("{accept_command} --strip-top --allow-unapproved").exit_code == 0
    names = ["waivers", "record", "out/review.txt", "other", "other/review.txt"]
    before = names.map(name => read_file(name))

    write_file("files", tarball_listing + "ledger-1.0/b.c\n")
    saved = "--accepted record --waivers waivers --today 2027-03-01"
    (command, flags) = each(
      ("review {inputs} {saved} --out out", "--strip-top"),
      ("accept {inputs} {saved}", "--strip-top --allow-unapproved"),
      (waive_command().replace("'Build scripts, never shipped'", "Why"), "--strip-top"),
    )

    for pair in command.words().list()[1..].chunks(2) {
      (option, value) = (pair[0], pair[1])
      other = if value.starts_with("2027") {
        "2020-01-01"
      } else if value == "9" {
        "4"
      } else {
        "other"
      }

      for again in ["{option} {value}", "{option}={value}", "{option} {other}"] {
        outcome = run_command("{command} {flags} {again}")
        expect (again, outcome.exit_code, outcome.stdout) == (again, 2, "")
        expect outcome.stderr.contains("{option} was given twice")
        expect names.map(name => read_file(name)) == before
      }
    }

    expect run_command("{command} {flags} {flags}").exit_code == 0
  })
}
