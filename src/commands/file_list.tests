// How the commands read a file list: Windows lists, tar's escapes and --strip-top.
import server/scenarios { CommandResult, read_file, run_command, write_file }
import ../main {
  accept_command, compare_command, compared, inputs, read_grants, refusal, review_command,
  run_accept_on, run_review_on, scripts_copyright, tarball_listing, uncompared, waive_command,
  with_build_scripts, with_demo,
}
import ../record { Record }

const closed_vendor =
  "Files: *\nLicense: MIT\n Use it.\n\nFiles: vendor/*\nLicense: Proprietary\n Pay us."

const cafe_copyright =
  "Files: *\nLicense: MIT\n Use it.\n\nFiles: café/*\nLicense: GPL-3\n Share it."

fn backslash_refusal(line: Int) -> CommandResult {
  refusal("files:{line}: expected slashes between folders, but the list has only backslashes")
}

// As tar writes it in the C locale.
fn escaped(text: [u8]) -> Text {
  text
    .map(byte => if byte < 128 { "{Char(byte)}" } else { "\\{Int(byte).to_radix(8, 3)}" })
    .join("")
}

// Runs every command on the list. Returns their answers, and the files that they leave in `folder`.
fn run_every_command(list: Str, folder: Str, more: Str) -> (List<CommandResult>, List<Text?>) {
  write_file("files", list)
  waivers = "--waivers {folder}/waivers"
  saved = "{waivers} --today 2027-03-01 --accepted {folder}/record"
  commands = [
    "review {inputs} --out {folder}",
    waive_command().replace("--waivers waivers", waivers),
    "accept {inputs} --accepted {folder}/record --allow-unapproved",
    "review {inputs} {saved} --out {folder}",
  ]

  answers = commands.map(command => run_command("{command} {more}"))
  names = ["review.txt", "NOTICE.txt", "files.csv", "waivers"]
  (
    answers.map(answer => CommandResult { ..answer, stderr: answer.stderr.replace(folder, "") }),
    names.map(name => read_file("{folder}/{name}")),
  )
}

table ListLine   | text: Str         | has_slash: Bool | has_backslash: Bool {
  blank          | ""                | false           | false
  top            | "b.c"             | false           | false
  nested         | "lib/a.c"         | true            | false
  folder         | "lib/"            | true            | false
  windows        | `vendor\x.c`      | false           | true
  windows_dotted | `.\vendor\x.c`    | false           | true
  windows_drive  | `C:\p\vendor\x.c` | false           | true
  windows_folder | `vendor\`         | false           | true
  odd_name       | `./b\c.txt`       | true            | true
}

type ListLines = List<ListLine> where it.size <= 4

table PlainLine | text: Str {
  source        | "a.c"
  script        | "tools/x.sh"
  dotted        | "./tools//y.sh"
  rooted        | "/tools/tools/x.sh"
  spaced        | " \u{a0}tools/x.sh "
  spaced_name   | "./ a.c"
  blank         | ""
  dot           | "."
  folder        | "tools/"
  quoted        | `"a.c"`
  windows       | `tools\x.sh`
}

type PlainLines = List<PlainLine> where it.size <= 5

table Top | prefix: Str {
  plain   | "ledger-2.0/"
  dotted  | "./tools/"
  rooted  | " //.hidden folder/"
}

// What a line of a list is made of. A backslash and digits are there to come beside an escape.
table Piece | text: Str {
  folder    | "tools/"
  cafe      | "café/"
  three     | "日"
  four      | "\u{1f600}"
  lowest    | "\u{80}"
  blank     | "\u{a0}"
  mark      | "\u{feff}"
  backslash | `\`
  digits    | "17"
  quote     | `"`
  line_end  | "\n"
  crlf      | "\r\n"
}

type Pieces = List<(Piece, Bool)> where it.size <= 8

// Plain lists, and Windows lists.

test "a byte-order mark from a second list doesn't take a file out of its stanza" with scenarios {
  with_demo(() => {
    write_file("files", "\u{feff}a.c\nlib/b.c\n" + "\u{feff}lib/c.c\n")
    write_file("copyright", "Files: *\nLicense: MIT\n Text\n\nFiles: lib/*\nLicense: Closed\n Pay.")
    expect run_command(review_command).stdout.starts_with("3 files: 2 not approved")
  })
}

test "a Windows list is refused" with scenarios {
  with_demo(() => {
    write_file("files", "a.c\r\nvendor\\x.c\r\n")
    write_file("copyright", closed_vendor)
    expect run_command(accept_command) == backslash_refusal(2)
    expect run_command(review_command) == backslash_refusal(2)
    expect read_file("record") is none

    write_file("files", "a.c\n./b\\c.txt\n")
    write_file("copyright", "Files: *\nLicense: MIT\n Use it.")
    expect run_command(review_command) == uncompared(0, "2 files: 0 not approved, 0 to review.")
  })
}

test "a list is refused exactly if its only separator is a backslash, but its record still opens" (
  lines: ListLines,
  has_crlf: Bool,
) with scenarios {
  with_demo(() => {
    list = lines.map(line => line.text + if has_crlf { "\r\n" } else { "\n" }).join("") + "a.c"
    write_file("files", list)
    write_file("copyright", closed_vendor)
    results = [run_command(review_command), run_command(accept_command)]
    if lines.find_where(line => line.has_backslash) is some(first)
        and not lines.any(line => line.has_slash) {
      expect results == [backslash_refusal(first + 1), backslash_refusal(first + 1)]
    } else {
      expect results.all(result => result.stderr.is_empty())
    }

    // Earlier versions recorded any of these lists.
    write_file("record", Record { file_list: list, copyright: closed_vendor }.encode())
    write_file("files", "a.c\nvendor/x.c\n")
    expect run_command(compare_command).stdout.contains("0 changed terms, 1 new")
    expect run_command("{accept_command} --allow-unapproved").exit_code == 0
  })
}

// Escapes.

test "a name that tar has escaped is governed by its own stanza" with scenarios {
  with_demo(() => {
    write_file("copyright", cafe_copyright)
    write_file("files", "a.c\n")
    expect run_command(accept_command).exit_code == 0
    write_file("files", "l-1/a.c\nl-1/caf\\303\\251/x.c\n")
    expect run_command("{compare_command} --strip-top").exit_code == 1
    expect read_file("out/files.csv") is some(text) and text.contains("\ncafé/x.c,5,GPL-3,no,")
  })
}

test "a list with escapes gets the answers and reports of the list with its letters" (
  pieces: Pieces,
  has_top: Bool,
) with scenarios {
  with_build_scripts(() => {
    write_file("copyright", scripts_copyright.replace("tools/*", "tools/* café/* *日* ?.c"))
    var letters = "\n", escapes = "\n"
    for (piece, is_escaped) in pieces {
      letters.add(piece.text)
      escapes.add(if is_escaped { escaped(piece.text) } else { piece.text })
    }

    (line_start, option) = if has_top { ("\né-1/", "--strip-top") } else { ("\n", "") }
    letters = "{letters}\né.c".replace("\n", line_start)
    escapes = "{escapes}\n{escaped("é.c")}".replace("\n", escaped(line_start))
    expect run_every_command(escapes, "escaped", option)
      == run_every_command(letters, "unescaped", option)
    expect read_file("escaped/record") == read_file("unescaped/record")
  })
}

test "escapes that aren't UTF-8 are bad input, in any line of a list" with scenarios {
  with_build_scripts(() => {
    line = each(`v2/caf\351/x.c`, `v2/caf\303/`, `v\251/a.c`, `v2/\300\257`, `v2/\355\240\200`)
    write_file("files", "v2/tools/x.sh\r\n\n{line}\nv2/\\251\n")
    for command in [review_command, accept_command, waive_command()] {
      for option in ["", "--strip-top"] {
        expect run_command("{command} {option}")
          == refusal("files:3: the octal escapes aren't UTF-8")
      }
    }

    expect ["out/review.txt", "record", "waivers"].all(name => read_file(name) is none)
  })
}

test "paths that were saved with escapes keep them, and their files still open" with scenarios {
  with_build_scripts(() => {
    path = each(`tools/caf\303\251.sh`, `tools/caf\351.sh`)
    expect run_command(waive_command()).exit_code == 0
    saved = read_file("waivers") else panic("it was written")
    write_file("waivers", saved.replace("tools/y.sh", path.replace(`\`, `\\`)))
    write_file(
      "record",
      Record { file_list: "tools/x.sh\n{path}", copyright: scripts_copyright }.encode(),
    )

    write_file("files", "tools/x.sh\ntools/caf\\303\\251.sh\n")
    expect run_review_on("2027-03-01", "--accepted record") == compared(
      1,
      "2 files: 1 not approved, 1 waived, 1 to review.",
      "0 changed terms, 1 new, 1 removed.",
      "The copyright document has 1 loose end to review.\n",
    )

    expect read_file("out/review.txt") is some(text) and text.ends_with("=\n\n    {path}\n")
    expect run_command(waive_command()).exit_code == 0
    expect read_grants()[0].scope is :files(files) and files.paths.has(path)
    expect run_accept_on("2027-03-01").exit_code == 0
  })
}

// Top folders.

test "a listing's top folder is dropped only on request" with scenarios {
  with_build_scripts(() => {
    write_file("files", tarball_listing)
    expect run_command("review {inputs} --strip-top --out out")
      == uncompared(1, "3 files: 2 not approved, 2 to review.")

    expect run_command(review_command) == uncompared(
      1,
      "3 files: 0 not approved, 0 to review.",
      "The copyright document has 1 loose end to review.\n",
    )
  })
}

test "a list in one top folder gets the answers and reports of the list without it" (
  lines: PlainLines,
  top: Top,
  has_crlf: Bool,
) with scenarios {
  with_build_scripts(() => {
    ending = if has_crlf { "\r\n" } else { "\n" }
    plain = lines.map(line => line.text + ending).join("") + "b.c"
    listing = lines.map(line => top.prefix + line.text + ending).join("") + top.prefix + "b.c"
    expect run_every_command(listing, "stripped", "--strip-top")
      == run_every_command(plain, "unstripped", "")
  })
}

test "a stripped release can be followed by another top folder, or by a plain list" with scenarios {
  with_build_scripts(() => {
    write_file("files", tarball_listing)
    expect run_command("{waive_command()} --strip-top")
      == CommandResult { stdout: "Waived 2 files under GPL-3, until 2027-06-30.\n" }
    expect run_command("{accept_command} --strip-top --waivers waivers --today 2027-03-01")
      == CommandResult { stdout: "Accepted ledger, with 3 files.\n" }

    write_file(
      "files",
      "./\n./ledger-2.0/\n./ledger-2.0/a.c\n./ledger-2.0/b.c\n"
        + "./ledger-2.0/tools/x.sh\n./ledger-2.0/tools/y.sh\n",
    )
    expect run_review_on("2027-03-01", "--accepted record --strip-top") == compared(
      0,
      "4 files: 0 not approved, 2 waived, 0 to review.",
      "0 changed terms, 1 new, 0 removed.",
    )

    write_file("files", "a.c\ntools/x.sh\ntools/y.sh\n")
    expect run_review_on("2027-03-01", "--accepted record") == compared(
      0,
      "3 files: 0 not approved, 2 waived, 0 to review.",
      "0 changed terms, 0 new, 0 removed.",
    )

    write_file("files", "tools/a.c\ntools/tools/x.sh\ntools/tools/z.sh\ntools/old/tools/y.sh\n")
    expect run_review_on("2027-03-01", "--accepted record --strip-top") == compared(
      1,
      "4 files: 1 not approved, 1 waived, 1 to review.",
      "0 changed terms, 2 new, 1 removed.",
    )
  })
}

test "paths that were saved with their top folder keep it" with scenarios {
  with_build_scripts(() => {
    write_file("files", tarball_listing)
    write_file("copyright", scripts_copyright.replace("tools/*", "*.sh"))
    expect run_command(waive_command()).exit_code == 0
    expect run_accept_on("2027-03-01").exit_code == 0
    expect run_review_on("2027-03-01", "--accepted record --strip-top") == compared(
      1,
      "3 files: 2 not approved, 0 waived, 2 to review.",
      "0 changed terms, 3 new, 3 removed.",
    )
  })
}

test "a list that's refused, or would lose a file if stripped, is bad input" with scenarios {
  with_build_scripts(() => {
    (list, message) = each(
      ("../a.c\n../tools/x.sh\n", "files:1: a path can't go through \"..\""),
      (
        "v2/tools/x.sh\n./setup.sh\n",
        "files:2: setup.sh isn't in a folder, so --strip-top would leave it out",
      ),
      (
        "v2/tools/x.sh\n\nextra/tools/x.sh\n",
        "files:3: --strip-top would make one file of v2/tools/x.sh and extra/tools/x.sh",
      ),
      (
        "v1/a.c\nv1/lib/b.c\nv2/a.c\n",
        "files:3: --strip-top would make one file of v1/a.c and v2/a.c",
      ),
    )

    write_file("files", list)
    for command in [review_command, accept_command, waive_command()] {
      expect run_command("{command} --strip-top") == refusal(message)
    }

    expect ["out/review.txt", "record", "waivers"].all(name => read_file(name) is none)
  })
}

test "a list's escapes and top folder are checked before the document is opened, and its paths after"
    with scenarios {
  with_demo(() => {
    (list, option, message) = each(
      (`caf\351`, "", "files:1: the octal escapes aren't UTF-8"),
      ("../a.c", "--strip-top", "files:1: a path can't go through \"..\""),
      ("../a.c", "", "\"gone\": no such file or folder"),
      (`v1/a\b.c`, "--strip-top", "\"gone\": no such file or folder"),
    )

    write_file("files", list)
    expect run_command(
      "review --files files --copyright gone --approved approved --out out {option}"
    ) == refusal(message)
  })
}
