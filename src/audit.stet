// Decides, for each file of a release, whether it's approved and whether it needs review.
import ./changes { Baseline, Change }
import ./document { Document }
import ./file_names { is_listed_once, is_sorted_set }
import ./licenses { Name }
import ./loose_ends { LooseEnd }
import ./policy { Policy }
import ./terms { Terms }
import ./wording_rules { is_all_worded }

pub type Release { pub readonly paths: List<Text>, pub readonly document: Document }
  claim is_sorted_set(@paths)
  claim is_all_worded(@document)

pub fn Release.new(take paths: List<Text>, take document: Document) -> Release {
  proved require is_sorted_set(paths), is_all_worded(document)
  claim result.paths == old paths and identical(result.document, old document)

  Release { paths, document }
}

pub type Verdict =
  | approved(elected: List<Name>)
  | uncovered
  | no_license
  | unreadable_license
  | unapproved(unlisted: List<Name>)

// Files that have the same stanza and the same past, and so get the same answer.
pub data Group {
  stanza: Size?,
  paths: List<Text>,
  verdict: Verdict,
  change: Change?,  // none if there's no accepted release to compare with
}

// What the header says about the package as a whole.
pub data Package {
  verdict: Verdict?,  // none if the header names no license, as it needn't
  has_changed_terms: Bool,
  is_renamed: Bool,
}

pub data Audit {
  groups: List<Group>,
  removed_paths: List<Text>,
  package: Package,
  loose_ends: List<LooseEnd>,
}

pub fn Package.is_approved(self) -> Bool { @verdict is none | some(:approved(_)) }

pub fn Package.needs_review(self) -> Bool {
  not @is_approved() or @has_changed_terms or @is_renamed
}

pub fn Group.is_approved(self) -> Bool { @verdict is :approved(_) }

pub fn Group.needs_review(self) -> Bool {
  not @is_approved() or @change is some(change) and change.needs_review()
}

pub fn Audit.is_approved(self) -> Bool {
  @package.is_approved() and @groups.all(group => group.is_approved())
}

pub fn Audit.needs_review(self) -> Bool {
  @package.needs_review()
    or not @loose_ends.is_empty()
    or @groups.any(group => group.needs_review())
}

pub fn Audit.count_files(self, is_counted: fn(Group) -> Bool) -> Int {
  @groups.sum(group => if is_counted(group) { group.paths.size } else { 0 })
}

pub fn audit(release: Release, policy: Policy, baseline: Baseline? = none) -> Audit {
  // No file drops out, and each is judged by the stanza that governs it.
  claim every path in release.paths {
    any group in result.groups { group.paths.has(path) }
  }

  claim every group in result.groups {
    every path in group.paths { release.document.governor(path) == group.stanza }
  }

  // No file gets two verdicts, and none gets one that isn't listed.
  claim every i, group in result.groups {
    every path in group.paths {
      release.paths.has(path)
        and group.paths.count_of(path) == 1
        and every j, other in result.groups { j == i or not other.paths.has(path) }
    }
  }

  // A file is approved exactly if it's covered, and the list allows its stanza's license.
  claim every group in result.groups {
    group.is_approved()
      == (group.stanza is some(index)
        and release.document.stanzas[index].license is :stated(expression)
        and policy.allows(expression))
  }

  // Each file is compared with where it stood in the accepted release.
  claim if baseline is some(accepted) {
    every group in result.groups {
      every path in group.paths {
        group.change == accepted.change(accepted.past(path), release.document.terms(group.stanza))
      }
    }
  }

  by_standing =
    release.paths.group_by(path => (release.document.governor(path), baseline?.past(path)))
  var groups = List<Group>()
  spec entries = by_standing.entry_list()
  prove every path in release.paths { release.paths.count_of(path) == 1 } by {
    is_listed_once(release.paths, path)
  }

  prove every i, entry in entries {
    every path in entry.value {
      release.paths.has(path)
        and entry.value.count_of(path) == 1
        and every j, other in entries { j == i or not other.value.has(path) }
    }
  }

  for (stanza, past), paths in by_standing {
    invariant groups.size + _rest.size() == entries.size
    invariant every i, group in groups { group.paths == entries[i].value }

    terms = release.document.terms(stanza)
    verdict = if terms is some(governing) { judge(governing, policy) } else { Verdict.uncovered }
    change = if baseline is some(accepted) and past is some(was) {
      accepted.change(was, terms)
    } else {
      none
    }

    groups.push(Group { stanza, paths, verdict, change })
  }

  Audit {
    groups,
    removed_paths: baseline?.removed_paths(release) else [],
    package: audit_package(release.document, policy, baseline),
    loose_ends: loose_ends.new_since(baseline?.release, release),
  }
}

fn audit_package(document: Document, policy: Policy, baseline: Baseline?) -> Package {
  header = document.header
  Package {
    verdict: if header.license is :unstated { none } else { judge(header, policy) },
    has_changed_terms: baseline is some(accepted)
      and not accepted.release.document.header.is_same(header),
    is_renamed: baseline is some(accepted) and accepted.release.document.is_other_package(document),
  }
}

fn judge(terms: Terms, policy: Policy) -> Verdict {
  match terms.license {
    :unstated => :no_license
    :unreadable => :unreadable_license
    :stated(expression) => if policy.elect(expression) is some(elected) {
      :approved(elected)
    } else {
      :unapproved(expression.names().filter(name => not policy.approved_keys.has(name.key)))
    }
  }
}
