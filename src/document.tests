test "the last matching stanza governs, even if an earlier one is more exact" {
  document = parse("Files: src/a.c\n\nFiles: src/*\n doc/*  README\n\nFiles: src/vendor/*")
  expect document.governor(each("src/a.c", "doc/a", "README")) == 1
  expect document.governor("src/vendor/z.c") == 2
  expect document.governor("Makefile") is none
}

test "a header's license covers no file" {
  document = parse("Format: 1.0\nUpstream-Name: demo\nLicense: MIT\n\nLicense: MIT\n Text")
  expect document.package_name == "demo"
  expect document.header.license_title == "MIT"
  expect document.definitions.size == 1
  expect document.governor("a.c") is none
}

test "a Files field has to hold valid patterns" {
  expect parse("Format: 1.0\n\nFiles: " + each("", `src\a.c`)) fails Malformed { line: 3, .. }
}
