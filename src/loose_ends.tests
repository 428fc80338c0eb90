import ./helpers { release_of }

const everything = "Files: *\nLicense: MIT\n Text\n\n"

fn kinds(files: Str, copyright: Str) -> List<Kind> {
  new_since(none, release_of(files, copyright)).map(end => end.kind)
}

test "a pattern that misses its files is found" {
  copyright = everything + "Files: vendor/ z.[ch] ok\nLicense: Closed\n Pay us."
  expect kinds("vendor/a.c z.c ok", copyright)
    == [:idle_pattern("vendor/"), :idle_pattern("z.[ch]")]
}

test "a pattern that a later stanza overrides is found" {
  expect kinds("vendor/a.c", "Files: vendor/*\nLicense: Closed\n\n" + everything)
    == [:idle_pattern("vendor/*")]
}

test "a license with no wording is found once" {
  expect kinds("a b", "Files: a\nLicense: X\n\nFiles: b\nLicense: X") == [:no_wording("X")]
}

test "a stanza that applies to nothing is found" {
  stray = each("File: a\nCopyright: Bo\nLicense: MIT", "License: Closed\n Pay us.", "Comment: No")
  expect kinds("a", everything + stray) == [:stray_stanza]
  notes = each("", "\nComment: See above", "\nLicense-Reference: COPYING")
  expect kinds("a", everything + "License: MIT\n More text" + notes).is_empty()
}

test "a loose end that was accepted comes up again only if it changes" {
  copyright = everything + "Files: debian/*\nLicense: GPL-2\n\nLicense: Unused\n Text"
  accepted = release_of("a", copyright)
  expect new_since(accepted, release_of("a b", "Format: 1.0\n\n" + copyright)).is_empty()
  edited = each(copyright.replace("GPL-2", "Closed"), copyright + " and more")
  expect new_since(accepted, release_of("a", edited)).size == 1
}

test "an accepted stray stanza comes up again if its holders or notes change" {
  copyright = everything + "File: a\nCopyright: Bo\nLicense: MIT\nComment: Free"
  edited = each(copyright.replace("Bo", "Cy"), copyright.replace("Free", "Paid"))
  expect new_since(release_of("a", copyright), release_of("a", edited)).size == 1
}

test "the text of the header's license isn't a stray" {
  expect kinds("a", "Format: 1.0\nLicense: ISC\n\n{everything}License: ISC\n Text").is_empty()
}

// Fields that no license's text has.
table Foreign | line: Str {
  file        | "File: a"
  path        | "Path: a"
  holder      | "Copyright: Bo"
  format      | "Format: 1.0"
  old_format  | "Format-Specification: dep5"
  name        | "Upstream-Name: inner"
  contact     | "Upstream-Contact: Bo"
  source      | "Source: https://example.org"
}

test "a stanza that's more than a license's text is the header or a loose end" (
  first: Foreign,
  others: List<Foreign>,
  has_text: Bool,
) {
  fields = Foreign.all.filter(field => field == first or others.has(field))
  for title in ["MIT", "MIT and Closed", "Closed"] {
    stanza = fields.map(field => "{field.line}\n").join("")
      + "License: {title}\n{if has_text { " Pay us.\n" } else { "" }}\n"
    expect release_of("a", stanza + everything).document.header.license_title == title
    expect kinds("a", everything + stanza) == [:stray_stanza]
    expect kinds("a", "Format: 1.0\n\n" + stanza + everything) == [:stray_stanza]
  }
}

test "the header's license needs a text too" {
  expect kinds("a", "Format: 1.0\nLicense: ISC\n\n" + everything) == [:no_wording("ISC")]
}

test "the text of an exception isn't the text of its license" {
  copyright = "Files: *\nLicense: GPL-2 with Font exception\n\nLicense: Font exception\n Extra"
  expect kinds("a", copyright) == [:no_wording("GPL-2 with Font exception")]
}
