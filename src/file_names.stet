// The vendor's file list, and the wildcard patterns that are matched against it.
import glob
import ./stanzas { Malformed }

// Gives a path one spelling, so that "./lib//a.c" can't slip past the stanza for "lib/*".
fn normalized(path: Str) -> Text {
  path.split('/').filter(part => part is not "" | ".").join("/")
}

// Reads one path from each line, and returns them in order, each once. Folders are left out.
pub fn parse_list(list: Str) -> List<Text> {
  var paths = List<Text>()
  for index, line in list.lines() {
    written = line.trim()
    if written.split('/').has("..") {
      fail Malformed { line: index + 1, message: "a path can't go through \"..\"" }
    }

    path = normalized(written)
    if not path.is_empty() and not written.ends_with("/") { paths.push(path) }
  }

  // An empty list would pass every check, and is more likely a failed export.
  if paths.is_empty() {
    fail Malformed { line: 1, message: "the list names no files" }
  }

  paths.sort()
  paths.dedup()
  paths
}

// * matches any run of characters and ? matches one. Both match slashes and leading dots.
pub data Pattern {
  text: Text,
  prefix: List<u8>,  // the literal bytes that it begins with
}

const special_characters = ascii_set(`*?\`)

// Returns none if a backslash comes before anything but *, ? or a backslash.
pub fn Pattern.parse(written: Str) -> Pattern? {
  var is_escaped = false
  for byte in written.bytes {
    if is_escaped and byte is not '*' | '?' | '\\' { return none }
    is_escaped = not is_escaped and byte == '\\'
  }

  if is_escaped { return none }
  text = normalized(written)
  Pattern { prefix: copy text.bytes[..text.find_in(special_characters) else text.size], text }
}

pub fn Pattern.matches(self, path: Str) -> Bool {
  path.bytes.starts_with(@prefix) and glob.matches_wildcard(@text, path)
}

pub fn Pattern.matches_any(self, sorted_paths: [Text]) -> Bool {
  first = sorted_paths.partition_point(path => path.bytes < @prefix[..])
  for path in sorted_paths[first..] {
    if not path.bytes.starts_with(@prefix) { break }
    if @matches(path) { return true }
  }

  false
}
