// `accept`, and the record that it saves.
import server/scenarios {
  CommandResult, check_all_or_nothing, check_concurrent, read_file, run_command, write_file,
}
import ../main {
  accept_command, compare_command, compared, demo_copyright, inputs, refusal, with_demo,
}

test "a release with unapproved files is accepted only on request" with scenarios {
  with_demo(() => {
    expect run_command(accept_command) == CommandResult { stdout: "Accepted demo, with 2 files.\n" }
    first = read_file("record")
    write_file("files", "src/a.c\nREADME\n")
    expect run_command(accept_command).exit_code == 1
    expect read_file("record") == first
    expect run_command("{accept_command} --allow-unapproved").exit_code == 0
    expect read_file("record") != first
  })
}

test "accepting a release doesn't approve its files" with scenarios {
  with_demo(() => {
    write_file("files", "src/a.c\nREADME\n")
    expect run_command("{accept_command} --allow-unapproved").exit_code == 0
    expect run_command(compare_command).stdout.starts_with("2 files: 1 not approved, 1 to review.")
  })
}

test "what was accepted is what the next review compares with, however it was written"
    with scenarios {
  with_demo(() => {
    written = demo_copyright + "\n \"Zoë\" \\u0041 \u{0}\u{1b}\u{2028}\u{1f600}\n"
    write_file("files", "\u{feff}./src/a\\b.c\r\nsrc/é\t\".c\r\nsrc/é\t\".c")
    write_file(
      "copyright",
      each(written.bytes, ("\u{feff}" + written.replace("\n", "\r\n")).bytes)
        + "\nLicense: MIT\n Text",
    )
    expect run_command(accept_command).exit_code == 0
    expect run_command(compare_command)
      == compared(0, "2 files: 0 not approved, 0 to review.", "0 changed terms, 0 new, 0 removed.")
  })
}

test "accepting replaces nothing but a record of the same package" with scenarios {
  with_demo(() => {
    expect run_command("accept {inputs} --accepted approved")
      == refusal("approved isn't a record of an accepted release, or is damaged")
    expect read_file("approved") == "MIT\n"

    expect run_command(accept_command).exit_code == 0
    write_file("copyright", demo_copyright.replace("demo", "other"))
    expect run_command(accept_command) == refusal("record is the record of another package, demo")
  })
}

test "a review never changes the record, even one that has a report's name" with scenarios {
  with_demo(() => {
    name = each("review.txt", "NOTICE.txt", "files.csv")
    expect run_command("accept {inputs} --accepted {name}").exit_code == 0
    first = read_file(name)
    write_file("files", "src/new.c\n")
    expect run_command("review {inputs} --accepted {name} --out out").exit_code == 0
    expect run_command("review {inputs} --accepted {name} --out .").exit_code == 2
    expect read_file(name) == first
  })
}

test "a missing or damaged record isn't taken for a first release" with scenarios {
  with_demo(() => {
    expect run_command(compare_command) == refusal("\"record\": no such file or folder")
    write_file("record", "\{")
    expect run_command(compare_command)
      == refusal("record isn't a record of an accepted release, or is damaged")
  })
}

test "a record that can't be written exits with 3" with scenarios {
  with_demo(() => {
    expect run_command("accept {inputs} --accepted files/record").exit_code == 3
  })
}

test "whatever fails, the record is the old one or the new one" with scenarios {
  with_demo(() => {
    expect run_command(accept_command).exit_code == 0
    write_file("files", "src/new.c\n")
    check_all_or_nothing(accept_command)
  })
}

test "of two packages that are accepted into one record at once, one is refused" with scenarios {
  with_demo(() => {
    write_file("other", demo_copyright.replace("demo", "other"))
    check_concurrent(
      accept_command,
      "accept --files files --copyright other --approved approved --accepted record",
    )
  })
}
