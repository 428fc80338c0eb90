// Reads a list of files. A vendor's goes through `to_plain`, which gives the text that a record
// keeps, and then through `parse_from_vendor`. A record's goes only through `parse_from_record`.
import ./blanks
import ./stanzas { Malformed }

// Reads tar's escapes first, so that all that follows sees the real names. A list that's to lose
// its top folder is also checked before that, since the part that goes may be what's wrong, as in
// "../a.c". Each line keeps its number, for the messages.
pub fn to_plain(given: Str, strip_top: Bool) -> Text {
  list = unescape(given)
  if not strip_top { return list }
  _ = parse_from_vendor(list)
  short_lines(list.lines()).join("\n")
}

// Refuses a Windows list, whose files would all miss their stanzas. Any other gets the paths that
// its record will give back.
pub fn parse_from_vendor(list: Str) -> List<Text> {
  claim if succeeds { is_sorted_set(result) }
  claim if succeeds { has_every_file(result, list) }

  if not list.has('/') and list.lines().find_where(line => line.has('\\')) is some(index) {
    message = "expected slashes between folders, but the list has only backslashes"
    fail Malformed { line: index + 1, message }
  }

  parse_from_record(list)
}

// Reads one path from each line. It takes a Windows list, since an old record may hold one.
pub fn parse_from_record(list: Str) -> List<Text> {
  claim if succeeds { is_sorted_set(result) }
  claim if succeeds { has_every_file(result, list) }

  var paths = List<Text>()
  lines = list.lines()
  for index, line in lines {
    invariant every seen in lines[..index] {
      blanks.trim(seen).ends_with("/")
        or normalized(blanks.trim(seen)).is_empty()
        or paths.has(normalized(blanks.trim(seen)))
    }

    written = blanks.trim(line)
    if flaw(written) is some(message) { fail Malformed { line: index + 1, message } }
    if file_on(written) is some(path) { paths.push(path) }
  }

  // An empty list would pass every check, and is more likely a failed export.
  if paths.is_empty() {
    fail Malformed { line: 1, message: "the list names no files" }
  }

  paths.sort()
  paths.dedup()
  paths
}

// Returns the file that a trimmed line names, or none if the line is empty or a folder's.
inline fn file_on(line: Str) -> Text? {
  path = normalized(line)
  if path.is_empty() or line.ends_with("/") { none } else { path }
}

// Gives a path one spelling, so that "./lib//a.c" can't slip past the stanza for "lib/*".
pub inline fn normalized(path: Str) -> Text {
  path.split('/').filter(part => part is not "" | ".").join("/")
}

// Such a line would miss its own stanza, and yet match "Files: *".
fn flaw(line: Str) -> Str? {
  if line.split('/').has("..") { return "a path can't go through \"..\"" }
  if line.has('\u{0}') or line.has('\r') or line.contains("\u{feff}") {
    return "expected one path on each line"
  }

  if line.starts_with("\"") and line.ends_with("\"") {
    return "expected a path without quotes (git adds them unless core.quotePath is off)"
  }

  none
}

// In the C locale, tar writes each byte of "é" as an escape, as in caf\303\251. Other backslashes
// stay, even one that's right before an escape.
fn unescape(list: Str) -> Text {
  if not list.has('\\') { return list }
  var output = ""
  for index, line in list.split('\n').list() {
    var bytes = List<u8>(), at = 0
    while at < line.size {
      escaped = escaped_byte(line.bytes[at..])
      bytes.push(escaped else line[at])
      at += if escaped is none { 1 } else { escape_size }
    }

    if index > 0 { output.add("\n") }
    output.add(bytes.utf8()
      else fail Malformed { line: index + 1, message: "the octal escapes aren't UTF-8" })
  }

  output
}

const escape_size = 4

// Reads \200 to \377 at the start of the text.
fn escaped_byte(text: [u8]) -> u8? {
  digits = try (try text.slice(0, escape_size)).strip_prefix(`\`)
  value = try digits.parse_digits(8)
  if value >= 128 { u8.of(value) } else { none }
}

// Returns a line's first part, and what follows its slash. A line such as "./" has an empty one.
fn cut_top(line: Str) -> (Str, Str?) {
  var rest = blanks.trim(line)
  loop {
    (part, after) = rest.cut('/')
    if part is not "" | "." { return (part, after) }
    rest = after else return ("", "")
  }
}

// Where tar would skip a file or overwrite one, this fails, since no file may drop out of an audit.
fn short_lines(lines: [Str]) -> List<Str> {
  // Every line loses its first part, and none is left out.
  claim if succeeds {
    result.size == lines.size and every i in 0..lines.size { cut_top(lines[i]).1 == result[i] }
  }

  // A file never hides behind one from another top folder.
  claim if succeeds {
    every i in 0..result.size {
      every j in 0..result.size {
        path = normalized(blanks.trim(result[i]))
        if is_short_for(result[i], path) and is_short_for(result[j], path) {
          cut_top(lines[i]).0 == cut_top(lines[j]).0
        }
      }
    }
  }

  var output = List<Str>(), top_of = Map<Text, Text>()
  for index, line in lines {
    invariant every i in 0..index {
      seen = normalized(blanks.trim(output[i]))
      if is_short_for(output[i], seen) { top_of.get(seen) == cut_top(lines[i]).0 }
    }

    (top, rest) = cut_top(line)
    short = rest else fail Malformed {
      line: index + 1,
      message: "{top} isn't in a folder, so --strip-top would leave it out",
    }

    if file_on(blanks.trim(short)) is some(path) {
      first_top = top_of.get_or_insert(path, top)
      if first_top != top {
        message = "--strip-top would make one file of {first_top}/{path} and {top}/{path}"
        fail Malformed { line: index + 1, message }
      }
    }

    output.push(short)
  }

  output
}

// What's left of a line is a file's, and it has this path.
spec fn is_short_for(short: Str, path: Text) -> Bool {
  not blanks.trim(short).ends_with("/")
    and not path.is_empty()
    and normalized(blanks.trim(short)) == path
}

// The paths are in order, and none is repeated.
pub spec fn is_sorted_set(paths: [Text]) -> Bool {
  every i in 0..paths.size {
    every j in i + 1..paths.size { paths[i] < paths[j] }
  }
}

pub proof fn is_listed_once(paths: [Text], path: Text) {
  require is_sorted_set(paths)

  claim paths.count_of(path) == if paths.has(path) { 1 } else { 0 }
}

// No line that names a file is passed over.
spec fn has_every_file(paths: [Text], list: Str) -> Bool {
  every line in list.lines() {
    blanks.trim(line).ends_with("/")
      or normalized(blanks.trim(line)).is_empty()
      or paths.has(normalized(blanks.trim(line)))
  }
}
