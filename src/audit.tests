import ./helpers { release_of }

fn verdict_of(copyright: Str) -> Verdict {
  audit(release_of("a.c", copyright), policy.parse("MIT")).groups[0].ruling.verdict
}

test "files are grouped by the stanza that governs them" {
  release = release_of("z lib/a lib/b doc/c", "Files: lib/*\nLicense: MIT\n\nFiles: z\nLicense: X")
  result = audit(release, policy.parse("MIT"))
  expect result.groups.map(
    group => (group.stanza, group.paths.join(" "), group.ruling.is_approved())
  ) == [(none, "doc/c", false), (0, "lib/a lib/b", true), (1, "z", false)]
  expect result.needs_review()
}

test "an uncovered file is never approved" {
  expect verdict_of(each("", "Format: 1.0\nLicense: MIT", "Files: b.c\nLicense: MIT")) is :uncovered
}

test "a faulty last stanza doesn't let an earlier one approve the file" {
  earlier = "Files: *\nLicense: MIT\n\nFiles: a.c\n"
  expect verdict_of(earlier) is :no_license
  expect verdict_of(earlier + "License: MIT or") is :unreadable_license
  expect verdict_of(earlier + "License: MIT and X") is :unapproved([Name { written: "X", .. }])
}

test "a license or a condition that's folded under an approved one isn't approved" {
  folded = each("AND Closed", "And Closed", ",and Closed", "and(Closed)", "With Commons Clause")
  expect verdict_of("Files: *\nLicense: MIT\n {folded}\n Text") is :unapproved(_)
}

test "a text that mentions an approved license doesn't approve the file" {
  text = "With a paid subscription you may use this under GPL-3 or MIT\n terms."
  expect verdict_of("Files: *\nLicense: Closed\n {text}") is not :approved(_)
}

test "a combination isn't lost when the title is folded inside an exception's name" {
  title = "MIT or GPL-2+ with OpenSSL\n exception, and Closed"
  expect verdict_of("Files: *\nLicense: {title}\n Text") is :unapproved(_)
}

test "\"or later\" doesn't turn a combination into a choice" {
  expect verdict_of("Files: *\nLicense: MIT or later and Closed\n Text") is :unapproved(_)
}

test "a no-break space doesn't hide a folded license" {
  expect verdict_of("Files: *\nLicense: MIT\n and\u{a0}Closed\n Text") is :unapproved(_)
}
