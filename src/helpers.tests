import ./audit { Release }
import ./document
import ./file_names

// `files` are separated by spaces.
pub fn release_of(files: Str, copyright: Str) -> Release {
  Release(file_names.parse_list(files.replace(" ", "\n")), document.parse(copyright))
}

// A slow model of a pattern that has no escapes.
pub fn glob_matches(glob: [Char], path: [Char]) -> Bool {
  first = glob.first() else return path.is_empty()
  if first == '*' and glob_matches(glob[1..], path) { return true }
  next = path.first() else return false
  if first == '*' { return glob_matches(glob, path[1..]) }
  (first == '?' or first == next) and glob_matches(glob[1..], path[1..])
}
