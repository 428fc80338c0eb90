test "the last matching stanza governs, even if an earlier one is more exact" {
  document = parse("Files: src/a.c\n\nFiles: src/*\n doc/*  README\n\nFiles: src/vendor/*")
  expect document.governor(each("src/a.c", "doc/a", "README")) == 1
  expect document.governor("src/vendor/z.c") == 2
  expect document.governor("Makefile") is none
}

test "a header's license covers no file" {
  document = parse("Format: 1.0\nUpstream-Name: demo\nLicense: MIT\n\nLicense: MIT\n Text")
  expect document.package_name == "demo"
  expect document.header.license_title == "MIT"
  expect document.definitions.size == 1
  expect document.governor("a.c") is none
}

test "a Files field has to hold valid patterns" {
  expect parse("Format: 1.0\n\nFiles: " + each("", `src\a.c`)) fails Malformed { line: 3, .. }
}

test "a first stanza is the header, unless it only gives a license's text" {
  expect parse("Comment: Not for banks").header.other_fields == "comment: Not for banks"
  expect parse("License: MIT\n Text").header.is_empty()
}

test "only the first stanza names the package, and in any case" {
  document = parse("Upstream-Name: demo\n\nFiles: lib/*\nUpstream-Name: zlib")
  expect document.package_name == "demo"
  expect not document.is_other_package(parse(each("Upstream-Name: DEMO", "Format: 1.0")))
  expect document.is_other_package(parse("Upstream-Name: zlib"))
}

test "an empty Upstream-Name names no package" {
  unnamed = parse("Upstream-Name:" + each("", " ", "\n ."))
  expect unnamed.package_title() == "an unnamed package"
  expect not unnamed.is_other_package(parse("Upstream-Name: demo"))
}
