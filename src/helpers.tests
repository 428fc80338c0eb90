import ./audit { Audit, Release }
import ./changes { Baseline }
import ./document
import ./file_list
import ./policy
import ./review_list

// `files` are separated by spaces.
pub fn release_of(files: Str, copyright: Str) -> Release {
  Release(file_list.parse_from_vendor(files.replace(" ", "\n")), document.parse(copyright))
}

// An audit of one release against another, and its review.txt.
pub data Comparison { checked: Audit, report: Text }

pub fn compare(before: Release, now: Release, approved: Str = "MIT\nISC") -> Comparison {
  baseline = Baseline.new(before)
  checked = audit.audit(now, policy.parse(approved), baseline)
  Comparison { report: review_list.render(now, checked, baseline), checked }
}

// A slow model of a pattern that has no escapes.
pub fn glob_matches(glob: [Char], path: [Char]) -> Bool {
  first = glob.first() else return path.is_empty()
  if first == '*' and glob_matches(glob[1..], path) { return true }
  next = path.first() else return false
  if first == '*' { return glob_matches(glob, path[1..]) }
  (first == '?' or first == next) and glob_matches(glob[1..], path[1..])
}
