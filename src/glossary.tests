fn first_terms(text: Str) -> Terms { document.parse(text).stanzas[0] }

fn texts(text: Str) -> Text {
  first_terms(text).wordings.map(found => copy found.text).join("|")
}

fn fingerprints(text: Str) -> List<Text> {
  first_terms(text).wordings.map(found => copy found.fingerprint)
}

test "wording comes from the stanza and from every definition of its licenses" {
  definitions = "License: a\n A1\n\nLicense: B\n B1\n\nLicense: C\n C1\n\nLicense: A\n A2"
  expect texts("Files: *\nLicense: A or B\n Grant\n\n{definitions}") == "Grant|A1|A2|B1"
}

test "a license with an exception takes in both parts" {
  definitions = "License: GPL-2\n Base\n\nLicense: Font exception\n Extra"
  expect texts("Files: *\nLicense: GPL-2 with Font exception\n\n{definitions}") == "Extra|Base"
}

test "a definition's comment is part of its wording" {
  expect texts("Files: *\nLicense: A\n\nLicense: A\n Text\nComment: Not for banks")
    == "Text\n\ncomment: Not for banks"
}

test "another stanza's text is used only if there's nothing else" {
  other = "Files: b\nLicense: A\n Theirs"
  expect texts("Files: a\nLicense: A\n\n{other}") == "Theirs"
  expect texts("Files: a\nLicense: A\n Ours\n\n{other}") == "Ours"
  expect texts("Files: a\nLicense: A\n\n{other}\n\nLicense: A\n Defined") == "Defined"
}

test "a license that's never spelled out is noted" {
  terms = first_terms("Files: *\nLicense: A and B\n\nLicense: A\n Text\n\nLicense: B")
  expect terms.unworded.map(name => name.written) == ["B"]
}

test "refolding or moving a text keeps its fingerprint, and any other edit changes it" {
  original = fingerprints("Files: *\nLicense: A\n You may\n .\n use it.")
  expect original == fingerprints("Files: *\nLicense: a\n\nLicense: A\n   You  may use\n it.")
  edited = each("You may not use it.", "you may use it.", "You may use it", "You may useit.")
  expect original != fingerprints("Files: *\nLicense: A\n {edited}")
}
