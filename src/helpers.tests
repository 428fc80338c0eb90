import ./audit { Release }
import ./document
import ./file_names

// `files` are separated by spaces.
pub fn release_of(files: Str, copyright: Str) -> Release {
  Release(file_names.parse_list(files.replace(" ", "\n")), document.parse(copyright))
}
