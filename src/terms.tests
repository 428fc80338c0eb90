fn terms_of(stanza: Str) -> Terms { Terms.read(stanzas.parse(stanza)[0]) }

test "a stanza's terms are read" {
  terms = terms_of("Files: *\nCopyright:\n Ann\n Bo\nLicense: MIT\n .\n One\n .\n Two\nComment: hi")
  expect terms.license is :stated(:single(_))
  expect (terms.license_title, terms.text) == ("MIT", "One\n\nTwo")
  expect (terms.copyright, terms.other_fields) == ("Ann\nBo", "comment: hi")
}

test "an expression may be folded" {
  terms = terms_of(each("License: MIT\n and Closed\n Text", "License: MIT and\n Closed\n Text"))
  expect (terms.license_title, terms.text) == ("MIT and Closed", "Text")
}

test "a license may be missing or unreadable" {
  expect terms_of(each("Files: *", "Files: *\nLicense:")).license is :unstated
  expect terms_of(each("License: A, B", "License:\n Some text")).license is :unreadable
}
