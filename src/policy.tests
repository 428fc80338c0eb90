fn elected(text: Str, list: Str = "# ours\nMIT\n\nApache-2.0  # since 2020\nGPL-2") -> Text? {
  expression = licenses.parse(text) else panic("the test's expression is valid")
  parse(list).elect(expression).map(names => names.map(name => name.written).join(" and "))
}

test "a choice needs one approved option" {
  expect elected("AGPL-3 or mit or Apache-2") == "mit"
  expect elected("AGPL-3 or SSPL") is none
}

test "a combination needs them all" {
  expect elected("MIT and Apache-2") == "MIT and Apache-2"
  expect elected("MIT and AGPL-3") is none
  expect elected("MIT or GPL-2 and AGPL-3") == "MIT"
  expect elected("MIT or GPL-2, and AGPL-3") is none
}

test "a name that only resembles an approved one isn't approved" {
  expect elected(each("GPL-2+", "GPL", "MIT-0", "Apache-2.0 with Commons Clause")) is none
  expect elected("GPL-2 with Font exception", list: "gpl-2 WITH font exception") is not none
}

test "an empty list approves nothing" { expect elected("MIT", list: "") is none }

test "the list can't hold an expression" {
  expect parse("MIT\n" + each("GPL-2 or GPL-3", "ISC, Zlib")) fails Malformed { line: 2, .. }
}
