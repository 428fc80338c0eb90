test "a list is sorted, and has each file once, in one spelling" {
  expect parse_from_vendor(".\n./\nsrc/\n./src/b.c\r\n\n/src//b.c \nsrc/./a b.c\n.hidden")
    == [".hidden", "src/a b.c", "src/b.c"]
}

test "a list that's empty or climbs out of a folder is refused" {
  expect parse_from_vendor(each("", "\n\n", "src/\n")) fails Malformed { .. }
  expect parse_from_vendor("a..b\nsrc/../vendor/a.c") fails Malformed { line: 2, .. }
}

test "a list that's quoted, or isn't split into lines, is refused" {
  expect parse_from_vendor(
    each(`"lib/caf\303\251.c"`, "a\u{0}lib/b\u{0}", "a\rlib/b", "a\u{feff}lib/b")
  ) fails Malformed { .. }
}

test "a path may have a quote at one end" {
  expect parse_from_vendor("\"a\" b\nc 5\"") == ["\"a\" b", "c 5\""]
}

test "only the escapes of bytes beyond ASCII are read" {
  expect unescape(`a\302\2001\\303\277` + "\r\n\n") == "a\u{80}1\\ÿ\r\n\n"
  other = each(`a\177`, `a\057b`, `a\400`, `a\308`, `a\30`, `a\+30`, `a\tb`, `a\\b`, `a\`, `\éé`)
  expect unescape(other) == other
  expect unescape(each(`\200`, `\377`, `\\303\\251`, "\\303\n\\251")) fails Malformed {
    line: 1,
    ..,
  }
}

fn strip_top(list: Str) -> Text { to_plain(list, strip_top: true) }
fn short_paths(list: Str) -> List<Text> { parse_from_vendor(strip_top(list)) }

test "just the first part of a path is stripped, whatever its name" {
  expect short_paths("./\nv2/\nv2/.\n./v2//a.c\r\n\n /v2/./a.c\nv2/v2/\nv2/v2/b.c\n.git/c.c")
    == ["a.c", "c.c", "v2/b.c"]
}

test "a list that's refused isn't saved by stripping" {
  expect strip_top(
    each("../a.c", `"v2/a.c"`, "v\u{0}2/a.c", "v\r2/a.c", "v\u{feff}2/a.c", `v2\a.c`, "v2/", "")
  ) fails Malformed { line: 1, .. }
}

test "what's left of a list is refused as a plain one would be" {
  expect short_paths("v2/\nv2/a.c\nv2/" + each(`"b.c"`, `vendor\x.c`, " ../b.c")) fails Malformed {
    line: 3,
    ..,
  }
}

test "a file that's in no folder isn't stripped away" {
  expect strip_top("v2/a.c\n" + each("README", "./README", "/README ", "v2")) fails Malformed {
    line: 2,
    ..,
  }
}

test "files in two top folders aren't taken for one" {
  expect strip_top(
    "v1/lib/a.c\nv1/b.c\n" + each("v2/lib/a.c", "./V1//lib/./a.c", "v2/ b.c")
  ) fails Malformed { line: 3, .. }
  expect short_paths("v1/lib/\nv1/lib/a.c\nv2/lib/\nv2/lib/b.c") == ["lib/a.c", "lib/b.c"]
}

type Steps = List<Step> where it.size <= 4
type Paths = List<Steps> where it.size <= 4

table Step | text: Str {
  a        | "a"
  b        | "b"
  dot      | "."
  empty    | ""
}

test "stripping keeps every file apart, and refuses only a list where it can't" (paths: Paths) {
  list = paths.map(steps => steps.map(step => step.text).join("/") + "/a").join("\n") + "\nb/b"
  long = parse_from_vendor(list)
  short = long.filter_map(path => path.cut('/').1.map(rest => Text(rest)))
  if Set.of(short).size == long.size {
    expect short_paths(list) == short.sorted()
  } else {
    expect strip_top(list) fails Malformed { .. }
  }
}
