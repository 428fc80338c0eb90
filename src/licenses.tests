import ./license_keys

fn key_of(text: Str) -> Text? {
  parse(text).map(expression => "{license_keys.key_of(expression)}")
}

test "and binds tighter than or, unless there's a comma or parentheses" {
  expect key_of("A or B and C") == "((b and c) or a)"
  expect key_of("A or B, and C") == "((a or b) and c)"
  expect key_of("(A OR B) AND C") == "((a or b) and c)"
  expect key_of("A and B, or C") == "((a and b) or c)"
}

test "mixed commas are read in the strictest way" {
  expect key_of("A, or B, and C") == "((a or b) and c)"
  expect key_of("A, and B, or C") == "((b or c) and a)"
}

test "an exception is part of a name" {
  expression = parse("GPL-2+ with  OpenSSL exception or MIT") else panic("it's valid")
  expect expression.names().map(name => name.written) == ["GPL-2+ with OpenSSL exception", "MIT"]
}

test "spelling, order and repeats don't change a key" {
  expect key_of("Apache-2.0 or (MIT or GPL-2.0.0+)") == key_of("gpl-2+ or mit or MIT or APACHE-2")
  expect key_of("MIT and MIT") == key_of("((MIT))")
}

test "needless parentheses don't change a key, and those that matter do" {
  expect key_of(each("(A and B) and C", "C and (B and A)", "(A and B or B and A), and C"))
    == "(a and b and c)"
  expect key_of("A and (B or C)") != key_of(each("A and B or C", "A and B and C", "A or B or C"))
}

test "different licenses have different keys" {
  names = ["GPL-2", "GPL-2+", "GPL-20", "GPL-2.1", "GPL-2.10", "GPL-2.01", "MIT", "MIT-0", "MIT.0"]
  expect Set.of(names.filter_map(name => key_of(name))).size == names.size
}

test "\"later\" is no license" {
  expect parse(each("later", "or later", "A, or later and B", "A or (later)", "A and or later"))
    is none
}

test "anything else is unreadable" {
  expect parse(each("", "or", "A or", "and B", "A, B", "A and or B", "(A", "A)", "A (B)")) is none
  expect parse("(".repeat(100_000) + "A" + ")".repeat(100_000)) is none
}
