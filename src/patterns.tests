fn matches(pattern: Str, path: Str) -> Bool {
  (Pattern.parse(pattern) else panic("the test's pattern is valid")).matches(path)
}

test "a pattern for a folder matches no file" {
  expect not matches(each("*/", "*/.", "src/*/", "src/a.c/"), "src/a.c")
}

test "wildcards match slashes and leading dots" {
  expect matches("*", ".git/config")
  expect matches("*.c", "deep/down/a.c")
  expect matches("a?b", "a/b")
  expect matches("caf?.txt", "café.txt")
  expect matches("./src/*", "src/a.c")
}

test "a pattern matches the whole path, in its exact case" {
  expect not matches(each("src", "src/", "a.c", "SRC/*", "src/a.", "src/a.c?"), "src/a.c")
}

test "brackets and escaped wildcards are literal" {
  expect not matches("a.[ch]", "a.c") and matches("a.[ch]", "a.[ch]")
  expect not matches(`a\*`, "ab") and matches(`a\*`, "a*")
  expect matches(`a\\*`, `a\b`)
  expect Pattern.parse(each(`a\b`, `a\`, `a\\\`)) is none
}

// The rest compares `matches` with a slow model, since the claims on the governing stanza rest on
// it.
table Symbol | text: Str | escaped: Str {
  letter     | "a"       | "a"
  capital    | "A"       | "A"
  accented   | "é"       | "é"
  star       | "*"       | `\*`
  question   | "?"       | `\?`
  backslash  | `\`       | `\\`
}

type Piece = any_run | any_one | just(Symbol)

fn Piece.written(self) -> Str {
  match self {
    :any_run => "*"
    :any_one => "?"
    :just(symbol) => symbol.escaped
  }
}

fn model_matches(pattern: [Piece], path: [Symbol]) -> Bool {
  first = pattern.first() else return path.is_empty()
  match first {
    :any_run =>
      model_matches(pattern[1..], path) or (path.size > 0 and model_matches(pattern, path[1..]))
    :any_one => path.size > 0 and model_matches(pattern[1..], path[1..])
    :just(symbol) => path.first() == symbol and model_matches(pattern[1..], path[1..])
  }
}

type Pieces = List<Piece> where it.size <= 6

test "a pattern agrees with a model on every short path" (pieces: Pieces) {
  pattern = Pattern.parse(pieces.map(piece => piece.written()).join("")) else panic("it's valid")
  count = Symbol.all.size
  for size in 1..=3 {
    for number in 0..count.pow(size) {
      symbols = List.filled_by(size, at => Symbol.all[number / count.pow(at) % count])
      path = symbols.map(symbol => symbol.text).join("")
      expect (path, pattern.matches(path)) == (path, model_matches(pieces, symbols))
    }
  }
}

// Slashes give a pattern names, which it's indexed by.
table Part | text: Str {
  a        | "a"
  b        | "b"
  any_run  | "*"
  any_one  | "?"
  starts   | "a*"
  ends     | "*b"
}

type Parts = List<Part> where 1 <= it.size <= 4

test "a pattern's prefix and names never rule out a path that it matches" (parts: Parts) {
  written = parts.map(part => part.text).join("/")
  names = ["a", "b", "ab"]
  for size in 1..=5 {
    for number in 0..names.size.pow(size) {
      path = List.filled_by(size, at => names[number / names.size.pow(at) % names.size]).join("/")
      expect (path, matches(written, path)) == (path, glob.matches_wildcard(written, path))
    }
  }
}
