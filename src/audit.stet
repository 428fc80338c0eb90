// Decides, for each file of a release, whether it's approved or waived, and whether it needs
// review.
import ./changes { Baseline, Change, Past }
import ./document { Document }
import ./file_list { is_listed_once, is_sorted_set }
import ./licenses { Name }
import ./loose_ends { LooseEnd, is_every_idle_pattern_known, is_nothing_missed }
import ./policy { Policy }
import ./terms { Terms }
import ./waivers { Standing, Waivers, latest_in }
import ./wording_rules { is_all_worded }

pub type Release { pub readonly paths: List<Text>, pub readonly document: Document }
  claim is_sorted_set(@paths)
  claim is_all_worded(@document)

pub fn Release.new(take paths: List<Text>, take document: Document) -> Release {
  proved require is_sorted_set(paths), is_all_worded(document)
  claim result.paths == old paths and identical(result.document, old document)

  Release { paths, document }
}

pub type Verdict =
  | approved(elected: List<Name>)
  | uncovered
  | no_license
  | unreadable_license
  | unapproved(unlisted: List<Name>)

// Whether the bank may use some files, or the header.
pub data Ruling {
  verdict: Verdict,
  waiver: Standing?,  // the latest one, if the verdict isn't an approval
}

pub fn Ruling.is_approved(self) -> Bool { @verdict is :approved(_) }
pub fn Ruling.is_waived(self) -> Bool { @waiver is some(latest) and latest.holds() }
pub fn Ruling.is_usable(self) -> Bool { @is_approved() or @is_waived() }

// Files that have the same stanza, the same past and the same waiver, and so get the same answer.
pub data Group {
  stanza: Size?,
  paths: List<Text>,
  ruling: Ruling,
  change: Change?,  // none if there's no accepted release to compare with
}

// What the header says about the package as a whole.
pub data Package { ruling: Ruling, has_changed_terms: Bool, is_renamed: Bool }

pub data Audit {
  groups: List<Group>,
  removed_paths: List<Text>,
  package: Package,
  loose_ends: List<LooseEnd>,
  has_waivers: Bool,  // whether a waivers file was given
}

pub fn Package.needs_review(self) -> Bool {
  not @ruling.is_usable() or @has_changed_terms or @is_renamed
}

pub fn Group.needs_review(self) -> Bool {
  claim result
    == not ((@ruling.verdict is :approved(_) or @ruling.is_waived())
      and @change is none | some(:unchanged | :added))

  not @ruling.is_usable() or @change is some(change) and change.needs_review()
}

// Whether everything is approved or waived.
pub fn Audit.is_usable(self) -> Bool {
  @package.ruling.is_usable() and @groups.all(group => group.ruling.is_usable())
}

pub fn Audit.needs_review(self) -> Bool {
  claim result
    == not ((@package.ruling.verdict is :approved(_) or @package.ruling.is_waived())
      and not @package.has_changed_terms
      and not @package.is_renamed
      and @loose_ends.is_empty()
      and every group in @groups { not group.needs_review() })

  @package.needs_review()
    or not @loose_ends.is_empty()
    or @groups.any(group => group.needs_review())
}

pub fn Audit.count_files(self, is_counted: fn(Group) -> Bool) -> Int {
  @groups.sum(group => if is_counted(group) { group.paths.size } else { 0 })
}

// A stanza covers the file, and the list doesn't allow its license, but its latest waiver holds.
spec fn is_waived(path: Text, release: Release, policy: Policy, waivers: Waivers?) -> Bool {
  now = release.terms_of(path) else return false
  not now.license.is_allowed(policy) and waivers is some(given) and given.waive_file(path, now)
}

// A stanza covers the file, and it's approved or waived. If there's an accepted release, the file
// had the same terms there, or it's new and some other file had them.
spec fn is_cleared(
  path: Text,
  release: Release,
  policy: Policy,
  baseline: Baseline?,
  waivers: Waivers?,
) -> Bool {
  opaque

  now = release.terms_of(path) else return false
  if not now.license.is_allowed(policy) and not is_waived(path, release, policy, waivers) {
    return false
  }

  accepted = baseline else return true
  if accepted.release.paths.has(path) { return accepted.release.gave(path, now) }
  any known in accepted.release.paths { accepted.release.gave(known, now) }
}

spec fn Release.terms_of(self, path: Text) -> Terms? {
  @document.stanzas.get(try @document.governor(path))
}

spec fn Release.past(self, path: Text) -> Past {
  if @paths.has(path) { :present(@document.governor(path)) } else { :absent }
}

pub spec fn Release.gave(self, path: Text, terms: Terms) -> Bool {
  @terms_of(path) is some(own) and own.agrees_with(terms)
}

pub fn audit(
  release: Release,
  policy: Policy,
  baseline: Baseline? = none,
  waivers: Waivers? = none,
) -> Audit {
  // No file drops out, and each is judged by the stanza that governs it.
  claim every path in release.paths {
    any group in result.groups { group.paths.has(path) }
  }

  claim every group in result.groups {
    every path in group.paths { release.document.governor(path) == group.stanza }
  }

  // No file gets two verdicts, and none gets one that isn't listed.
  claim every i, group in result.groups {
    every path in group.paths {
      release.paths.has(path)
        and group.paths.count_of(path) == 1
        and every j, other in result.groups { j == i or not other.paths.has(path) }
    }
  }

  // A file is approved exactly if it's covered, and the list allows its stanza's license.
  claim every group in result.groups {
    group.ruling.is_approved()
      == (group.stanza is some(index)
        and release.document.stanzas[index].license is :stated(expression)
        and policy.allows(expression))
  }

  // Any other is waived exactly if its latest waiver has its present terms, and hasn't expired.
  claim every group in result.groups {
    every path in group.paths {
      group.ruling.is_waived() == is_waived(path, release, policy, waivers)
    }
  }

  // Whatever "latest" means, nothing is waived but a covered file that a reviewer named.
  claim every group in result.groups {
    every path in group.paths {
      if group.ruling.is_waived() {
        waivers is some(given) and release.terms_of(path) is some(now) and any waiver in given.all {
          waiver.grant.scope is :files(files)
            and files.paths.has(path)
            and waiver.terms.agrees_with(now)
            and given.today <= waiver.grant.until
        }
      }
    }
  }

  // Each file is compared with where it stood in the accepted release.
  claim if baseline is some(accepted) {
    every group in result.groups {
      every path in group.paths {
        group.change == accepted.change(accepted.past(path), release.document.terms(group.stanza))
      }
    }
  }

  // A file is spared review exactly if the bank may use it, on terms that it has seen.
  claim every group in result.groups {
    every path in group.paths {
      group.needs_review() == not is_cleared(path, release, policy, baseline, waivers)
    }
  }

  // The header's license is held to the same list, and its terms to the accepted ones.
  claim result.package.ruling.is_approved()
    == (release.document.header.license is :unstated
      or release.document.header.license.is_allowed(policy))
  claim result.package.ruling.is_waived()
    == (not result.package.ruling.is_approved()
      and waivers is some(given)
      and given.waive_header(release.document.header))
  claim result.package.has_changed_terms
    == (baseline is some(accepted)
      and not accepted.release.document.header.is_same(release.document.header))

  // If there's nothing to review, then no file at all was left in doubt.
  claim if not result.needs_review() {
    every path in release.paths { is_cleared(path, release, policy, baseline, waivers) }
  }

  // Nor does a pattern that governs nothing point at a new file, or have terms that are new to it.
  claim if not result.needs_review() { is_nothing_missed(release, baseline) }
  claim if not result.needs_review() { is_every_idle_pattern_known(release, baseline) }

  all = batches(release, policy, baseline, waivers)
  var groups = List<Group>()
  for done, batch in all {
    invariant groups.size == done

    // This is how the batches' claims, that each file is in exactly one, carry over to the groups.
    invariant every i, group in groups {
      group.paths == all[i].paths and group.stanza == all[i].key.stanza
    }

    invariant if baseline is some(accepted) {
      every i, group in groups {
        all[i].key.past is some(was)
          and group.change == accepted.change(was, release.document.terms(group.stanza))
      }
    }

    groups.push(audit_group(batch, release, policy, baseline, waivers))
  }

  prove if baseline is some(accepted) {
    every batch in all {
      every path in batch.paths { batch.key.past == accepted.past(path) }
    }
  }

  Audit {
    groups,
    removed_paths: baseline?.removed_paths(release) else [],
    package: audit_package(release.document, policy, baseline, waivers),
    loose_ends: loose_ends.new_since(baseline, release),
    has_waivers: waivers is not none,
  }
}

// The files of a group, before they're judged.
data Batch { key: BatchKey, paths: List<Text> }

// All that a file's answer depends on.
data BatchKey {
  stanza: Size?,
  past: Past?,    // none if there's no accepted release
  waiver: Size?,  // the latest one, if the file isn't approved
}

spec fn Batch.is_uniform(self, release: Release, baseline: Baseline?) -> Bool {
  (@key.past is none) == (baseline is none) and every path in @paths {
    release.document.governor(path) == @key.stanza
      and if baseline is some(accepted) { @key.past == accepted.release.past(path) }
  }
}

// Each of its files has this for its latest waiver, or else is approved and so has none.
spec fn Batch.shares_waiver(self, release: Release, policy: Policy, waivers: Waivers?) -> Bool {
  every path in @paths { @key.waiver == waiver_for(path, release, policy, waivers) }
}

spec fn waiver_for(path: Text, release: Release, policy: Policy, waivers: Waivers?) -> Size? {
  if release.terms_of(path) is some(now) and now.license.is_allowed(policy) { return none }
  latest_in((try waivers).all, path)
}

fn batches(
  release: Release,
  policy: Policy,
  baseline: Baseline?,
  waivers: Waivers?,
) -> List<Batch> {
  claim every batch in result { batch.is_uniform(release, baseline) }
  claim every batch in result { batch.shares_waiver(release, policy, waivers) }
  claim every path in release.paths {
    any batch in result { batch.paths.has(path) }
  }

  claim every i, batch in result {
    every path in batch.paths {
      release.paths.has(path)
        and batch.paths.count_of(path) == 1
        and every j, other in result { j == i or not other.paths.has(path) }
    }
  }

  prove every path in release.paths { release.paths.count_of(path) == 1 } by {
    is_listed_once(release.paths, path)
  }

  are_approved = release.document.stanzas.map(terms => judge(terms, policy) is :approved(_))
  by_key = release.paths.group_by(path => {
    stanza = release.document.governor(path)
    is_approved = stanza is some(index) and are_approved.get(index) == true
    waiver = if is_approved { none } else { waivers?.latest(path) }
    BatchKey { stanza, past: baseline?.past(path), waiver }
  })

  prove if baseline is some(accepted) {
    every path in release.paths { accepted.past(path) == accepted.release.past(path) }
  }

  prove every key, paths in by_key {
    every path in paths { key.stanza == release.document.governor(path) }
  }

  prove if baseline is some(accepted) {
    every key, paths in by_key {
      every path in paths { key.past == accepted.past(path) }
    }
  }

  prove every key, paths in by_key {
    every path in paths { key.waiver == waiver_for(path, release, policy, waivers) }
  }

  prove every key, paths in by_key { paths.size > 0 and (key.past is none) == (baseline is none) }

  prove every key, paths in by_key { Batch { key, paths }.is_uniform(release, baseline) }

  by_key.map((key, paths) => Batch { key, paths })
}

fn audit_group(
  batch: Batch,
  release: Release,
  policy: Policy,
  baseline: Baseline?,
  waivers: Waivers?,
) -> Group {
  proved require batch.is_uniform(release, baseline), batch.shares_waiver(release, policy, waivers)

  claim result.paths == batch.paths and result.stanza == batch.key.stanza
  claim if baseline is some(accepted) and batch.key.past is some(was) {
    result.change == accepted.change(was, release.document.terms(batch.key.stanza))
  }

  claim if batch.key.stanza is some(index) { index < release.document.stanzas.size }
  claim result.ruling.is_approved()
    == (batch.key.stanza is some(index)
      and release.document.stanzas[index].license.is_allowed(policy))
  claim every path in batch.paths {
    result.needs_review() == not is_cleared(path, release, policy, baseline, waivers)
  }

  claim every path in batch.paths {
    result.ruling.is_waived() == is_waived(path, release, policy, waivers)
  }

  BatchKey { stanza, past, waiver } = batch.key
  terms = release.document.terms(stanza)
  verdict = if terms is some(governing) { judge(governing, policy) } else { Verdict.uncovered }
  change = if baseline is some(accepted) and past is some(was) {
    accepted.change(was, terms)
  } else {
    none
  }

  ruling = Ruling { verdict, waiver: standing_of(waiver, terms, waivers) }
  Group { stanza, paths: batch.paths, ruling, change }
}

fn audit_package(
  document: Document,
  policy: Policy,
  baseline: Baseline?,
  waivers: Waivers?,
) -> Package {
  header = document.header

  // The header needn't name a license, and then there's none to elect.
  verdict = if header.license is :unstated { Verdict.approved([]) } else { judge(header, policy) }
  waiver = if verdict is :approved(_) { none } else { waivers?.latest_for_header() }
  Package {
    ruling: Ruling { verdict, waiver: standing_of(waiver, header, waivers) },
    has_changed_terms: baseline is some(accepted)
      and not accepted.release.document.header.is_same(header),
    is_renamed: baseline is some(accepted) and accepted.release.document.is_other_package(document),
  }
}

fn standing_of(waiver: Size?, now: Terms?, waivers: Waivers?) -> Standing? {
  (try waivers).standing(try waiver, now)
}

fn judge(terms: Terms, policy: Policy) -> Verdict {
  claim (result is :approved(_)) == terms.license.is_allowed(policy)

  match terms.license {
    :unstated => :no_license
    :unreadable => :unreadable_license
    :stated(expression) => if policy.elect(expression) is some(elected) {
      :approved(elected)
    } else {
      :unapproved(expression.names().filter(name => not policy.approved_keys.has(name.key)))
    }
  }
}
