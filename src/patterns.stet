// The wildcard patterns of a Files field.
import glob
import ./file_list { normalized }

// * matches any run of characters and ? matches one. Both match slashes and leading dots.
pub data Pattern {
  text: Text,
  prefix: List<u8>,   // the literal bytes that it begins with
  names: List<Text>,  // the whole names of folders or files that it has after a wildcard
}

const special_characters = ascii_set(`*?\`)

// Returns none if a backslash comes before anything but *, ? or a backslash.
pub fn Pattern.parse(written: Str) -> Pattern? {
  var is_escaped = false
  for byte in written.bytes {
    if is_escaped and byte is not '*' | '?' | '\\' { return none }
    is_escaped = not is_escaped and byte == '\\'
  }

  if is_escaped { return none }

  // One that names a folder keeps its slash and so matches no file, or "*/" would match them all.
  is_folder = written.ends_with("/") or written.ends_with("/.")
  text = if is_folder { normalized(written) + "/" } else { normalized(written) }

  prefix_size = text.find_in(special_characters) else text.size
  names = text[prefix_size..].split('/')
    .filter(part => not part.is_empty() and part.find_in(special_characters) is none)
  Pattern { prefix: copy text.bytes[..prefix_size], names: names.map(name => Text(name)), text }
}

// Adds "/*", to match all that's in a folder of this name. A doubled slash counts as one.
pub fn Pattern.as_folder(self) -> Pattern {
  Pattern.parse("{@text}/*") else panic("a pattern never ends inside an escape")
}

// The first two tests follow from the last. They're what the index of patterns relies on.
pub fn Pattern.matches(self, path: Str) -> Bool {
  path.bytes.starts_with(@prefix)
    and @names.all(name => names_in(path).has(name))
    and glob.matches_wildcard(@text, path)
}

pub fn names_in(path: Str) -> List<Str> { path.split('/').list() }
