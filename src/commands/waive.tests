// `waive`, and the waivers file that it saves.
import server/scenarios {
  CommandResult, check_all_or_nothing, check_concurrent, read_file, run_command, write_file,
}
import ../main {
  accept_command, inputs, read_grants, refusal, review_command, review_outcome_on,
  scripts_copyright, scripts_under_header, waive_command, with_build_scripts,
}
import ../record { Record }
import ../waiver_file

// Checks that the command fails, whether or not there's a waivers file, and leaves that alone.
fn expect_refused(command: Str, copyright_text: Str, exit_code: Int, message: Str) {
  if each(false, true) { expect run_command(waive_command()).exit_code == 0 }
  before = read_file("waivers")
  write_file("copyright", copyright_text)
  outcome = run_command(command)
  expect (outcome.exit_code, outcome.stdout) == (exit_code, "") and outcome.stderr.contains(message)
  expect read_file("waivers") == before
}

test "a waiver names the files that its stanza governs, and earlier ones are kept" with scenarios {
  with_build_scripts(() => {
    expect run_command(waive_command())
      == CommandResult { stdout: "Waived 2 files under GPL-3, until 2027-06-30.\n" }
    write_file("copyright", scripts_under_header("gpl-3.0") + "\nFiles: */y.sh\nLicense: MIT")
    expect run_command(waive_command(until: "2020-02-29"))
      == CommandResult { stdout: "Waived 1 file under GPL-3, until 2020-02-29.\n" }
    expect run_command(waive_command("header"))
      == CommandResult { stdout: "Waived the header under gpl-3.0, until 2027-06-30.\n" }
    expect read_grants().map(grant => copy grant.scope) is [
      :files(waiver_file.Files { paths: ["tools/x.sh", "tools/y.sh"], .. }),
      :files(waiver_file.Files { paths: ["tools/x.sh"], .. }),
      :header,
    ]
  })
}

test "only a readable, unapproved license that's in use can be waived" with scenarios {
  with_build_scripts(() => {
    (stanza, text, message) = each(
      ("4", Text(scripts_copyright), "already approved"),
      ("9", scripts_copyright.replace("Bo\nLicense: GPL-3", "Bo"), "names no license"),
      ("9", scripts_copyright.replace("Bo\nLicense: GPL-3", "Bo\nLicense: A or"), "can't be read"),
      ("9", scripts_copyright.replace("tools/*", "tools"), "governs no file"),
      ("9", scripts_copyright + "\nFiles: *.sh\nLicense: GPL-3", "governs no file"),
      ("header", Text(scripts_copyright), "names no license"),
      ("header", Text("Files: *\nLicense: GPL-3"), "names no license"),
      ("header", scripts_under_header("A or"), "can't be read"),
      ("header", scripts_under_header("GPL-3 or MIT"), "already approved"),
    )

    expect_refused(waive_command(stanza), text, 1, message)
  })
}

test "a wrong line, a blank name or reason and an impossible date are bad input" with scenarios {
  with_build_scripts(() => {
    (command, message) = each(
      (waive_command(each("0", "1", "10", "13", "99")), "no Files stanza begins on this line"),
      (waive_command(each("tools", "''", "99999999999999999999")), "--stanza"),
      (waive_command().replace("Dana", each("''", "' \t\u{a0}'")), "--by"),
      (waive_command().replace("Build scripts, never shipped", " "), "--reason"),
      (waive_command(until: each("2027-02-29", "2027-13-01", "2027-6-30", "never")), "--until"),
    )

    expect_refused(command, scripts_copyright, 2, message)
  })
}

test "waiving replaces nothing but the waivers of the same package" with scenarios {
  with_build_scripts(() => {
    command = waive_command(each("9", "4"))
    expect run_command("{accept_command} --allow-unapproved").exit_code == 0
    for name in ["record", "approved"] {
      before = read_file(name)
      expect run_command(command.replace("--waivers waivers", "--waivers {name}"))
        == refusal("{name} isn't a waivers file, or is damaged")
      expect read_file(name) == before
    }

    expect run_command(command.replace("--waivers waivers", "--waivers .")).exit_code == 2
    expect run_command(waive_command()).exit_code == 0
    before = read_file("waivers")
    write_file("copyright", scripts_copyright.replace("ledger", "other"))
    expect run_command(command) == refusal("waivers has the waivers of another package, ledger")
    expect read_file("waivers") == before
  })
}

test "a record never replaces the waivers" with scenarios {
  with_build_scripts(() => {
    expect run_command(waive_command()).exit_code == 0
    expect run_command("accept {inputs} --accepted waivers --waivers waivers --allow-unapproved")
      == refusal("waivers isn't a record of an accepted release, or is damaged")
  })
}

test "a review never changes the waivers, even if they have a report's name" with scenarios {
  with_build_scripts(() => {
    option = "--waivers {each("review.txt", "NOTICE.txt", "files.csv")}"
    expect run_command(waive_command().replace("--waivers waivers", option)).exit_code == 0
    expect run_command("review {inputs} {option} --out .").exit_code == 2
    expect run_command("review {inputs} {option} --today 2027-03-01 --out out").exit_code == 0
  })
}

test "a review or an acceptance refuses missing, damaged or foreign waivers" with scenarios {
  with_build_scripts(() => {
    command = each(review_command, "{accept_command} --allow-unapproved") + " --waivers waivers"
    expect run_command(command) == refusal("\"waivers\": no such file or folder")
    expect run_command(waive_command()).exit_code == 0
    expect run_command("{command} --today 2027-02-29").exit_code == 2
    write_file("copyright", scripts_copyright.replace("ledger", "other"))
    expect run_command(command) == refusal("waivers has the waivers of another package, ledger")
    write_file("waivers", Record { file_list: "a.c", copyright: scripts_copyright }.encode())
    expect run_command(command) == refusal("waivers isn't a waivers file, or is damaged")
    expect read_file("record") is none and read_file("out/review.txt") is none
  })
}

test "a waiver that was given while \"and/or\" was a part of a name still opens" with scenarios {
  with_build_scripts(() => {
    (title, is_readable) = each(
      ("MIT and/or GPL-3", true),
      (each("GPL-3 AND/OR later", "GPL-3 and/or or ISC", "(and/or GPL-3)"), false),
    )

    expect run_command(waive_command()).exit_code == 0
    saved = read_file("waivers") else panic("it was written")
    write_file("waivers", saved.replace(`Bo\nLicense: GPL-3`, `Bo\nLicense: ` + title))
    write_file("copyright", scripts_copyright.replace("Bo\nLicense: GPL-3", "Bo\nLicense: {title}"))

    // An unreadable license takes in no stand-alone text, so a waiver would outlast any edit of
    // one.
    counts = if is_readable { "0 not approved, 2 waived" } else { "2 not approved, 0 waived" }
    expect review_outcome_on("2027-03-01").1.starts_with("3 files: {counts}")
    write_file("copyright", scripts_copyright)
    expect run_command(waive_command()).exit_code == 0
    expect read_grants().size == 2
  })
}

test "a waiver that can't be written exits with 3" with scenarios {
  with_build_scripts(() => {
    command = waive_command().replace("--waivers waivers", "--waivers files/waivers")
    expect run_command(command).exit_code == 3
  })
}

test "whatever fails, the waivers are the old ones or the new ones" with scenarios {
  with_build_scripts(() => {
    if each(false, true) { expect run_command(waive_command()).exit_code == 0 }
    check_all_or_nothing(waive_command(until: "2028-01-01"))
  })
}

test "two waivers that are given at once both land" with scenarios {
  with_build_scripts(() => {
    if each(false, true) { expect run_command(waive_command()).exit_code == 0 }
    check_concurrent(waive_command(until: "2028-01-01"), waive_command(until: "2029-01-01"))
  })
}
