// Finds the parts of a copyright document that don't do what they seem meant to. These matter
// because a file that its own stanza misses falls to "Files: *", and may be approved by mistake.
import ./audit { Release }
import ./changes { Baseline }
import ./coverage { Entry }
import ./document { Document }
import ./glossary
import ./targets { Targets, points_at }
import ./terms { Terms, collapse_spaces }

pub type Kind =
  | idle_pattern(Text)  // It matches no file, or later stanzas take all that it matches.
  | no_wording(Text)    // the name of a license
  | stray_stanza        // It has no Files field, and isn't just the text of a license in use.

pub data LooseEnd {
  line: Int,
  kind: Kind,
  subject: Text = "",            // what it's about, if it isn't a pattern
  entry: Entry? = none,          // the pattern, if it's an idle one
  new_targets: Targets? = none,  // the new files that have brought up an accepted one again
  before: Size? = none,          // an accepted stanza that had the pattern, idle, on other terms
}

// What a loose end is known by in a later release. `twin` is the first accepted stanza that has the
// pattern's terms.
type Identity = pattern(text: Text, twin: Size) | other(Kind, subject: Text)

// The pattern governs no file.
spec fn is_idle(entry: Entry, release: Release) -> Bool {
  opaque

  not any path in release.paths {
    entry.pattern.matches(path) and release.document.governor(path) == entry.stanza
  }
}

// No pattern that governs nothing points at a new file. With no accepted release, all are new.
pub spec fn is_nothing_missed(release: Release, baseline: Baseline?) -> Bool {
  every entry in release.document.coverage.entries {
    every path in release.paths {
      if is_idle(entry, release) and points_at(entry, path, release.document) {
        baseline is some(accepted) and accepted.release.paths.has(path)
      }
    }
  }
}

// Each pattern that governs nothing was in the accepted release, idle, and on the same terms.
pub spec fn is_every_idle_pattern_known(release: Release, baseline: Baseline?) -> Bool {
  every entry in release.document.coverage.entries {
    if is_idle(entry, release) {
      baseline is some(accepted) and was_idle(entry, release.document, accepted.release)
    }
  }
}

spec fn was_idle(entry: Entry, document: Document, accepted: Release) -> Bool {
  opaque

  any earlier in accepted.document.coverage.entries {
    earlier.pattern.text == entry.pattern.text
      and is_idle(earlier, accepted)
      and accepted.document.stanzas.get(earlier.stanza) is some(before)
      and document.stanzas.get(entry.stanza) is some(now)
      and before.agrees_with(now)
  }
}

// Leaves out those that the accepted release had, since a reviewer has seen them, unless they point
// at a file that it didn't have.
pub fn new_since(baseline: Baseline?, release: Release) -> List<LooseEnd> {
  claim if result.is_empty() { is_nothing_missed(release, baseline) }
  claim if result.is_empty() { is_every_idle_pattern_known(release, baseline) }

  ends = find(release)
  accepted = baseline else return ends
  recalled = recall(ends, release.document, accepted)
  known = List
    .filled_by(ends.size, at => if recalled[at] is :seen { ends[at].entry } else { none })
    .filter_map(entry => entry)
  new_targets = targets.find(known, accepted.new_paths(release), release.document)

  var listed = List<LooseEnd>()
  for at, end in ends {
    invariant if listed.is_empty() {
      every i in 0..at {
        recalled[i] is :seen and not (ends[i].entry is some(entry) and new_targets.has(entry))
      }
    }

    if recalled[at] is :unseen(before) {
      listed.push(LooseEnd { ..end, before })
    } else if end.entry is some(entry) and new_targets.get(entry) is some(found) {
      listed.push(LooseEnd { ..end, new_targets: found })
    }
  }

  listed
}

type Recalled = seen | unseen(before: Size?)

// For each loose end, whether the accepted release had it.
fn recall(ends: [LooseEnd], document: Document, accepted: Baseline) -> List<Recalled> {
  claim result.size == ends.size
  claim every at, end in ends {
    if result[at] is :seen and end.entry is some(entry) {
      was_idle(entry, document, accepted.release)
    }
  }

  old_ends = find(accepted.release)
  old_identities = identify(old_ends, accepted.release.document, accepted)
  identities = identify(ends, document, accepted)
  (seen, kept) = (Set.of(old_identities), Set.of(identities))

  // Several stanzas may have had a pattern. Those whose terms are gone are paired off in order with
  // those whose terms are new, and any more are compared with the first.
  var first = Map<Text, Size>(), gone = Map<Text, Deque<Size>>()
  for at, end in old_ends {
    Entry { stanza, pattern } = end.entry else continue
    _ = first.get_or_insert(pattern.text, stanza)
    if not kept.has(old_identities[at]) {
      gone.get_or_insert(pattern.text, Deque()).push_back(stanza)
    }
  }

  var recalled = List<Recalled>()
  for at, end in ends {
    invariant recalled.size == at and every i in 0..at {
      if recalled[i] is :seen {
        identities[i] is not none and old_identities.has(identities[i])
      }
    }

    if identities[at] is not none and seen.has(identities[at]) {
      recalled.push(:seen)
    } else if end.kind is :idle_pattern(text) {
      recalled.push(:unseen(gone.get(text)?.pop_front() else first.get(text)))
    } else {
      recalled.push(:unseen(none))
    }
  }

  recalled
}

// A pattern has none if no accepted stanza had its terms.
fn identify(ends: [LooseEnd], document: Document, accepted: Baseline) -> List<Identity?> {
  claim result.size == ends.size
  claim every at, end in ends {
    match result[at] {
      some(:pattern(text, twin)) => end.entry is some(entry)
        and entry.pattern.text == text
        and accepted.release.document.stanzas.get(twin) is some(known)
        and document.stanzas.get(entry.stanza) is some(terms)
        and known.agrees_with(terms)
      some(:other(_, _)) => end.entry is none
      none => true
    }
  }

  twins = accepted.twins(document.stanzas)
  ends.map(end => {
    entry = end.entry else return some(Identity.other(end.kind, end.subject))
    Identity.pattern(entry.pattern.text, try twins[entry.stanza])
  })
}

// For each loose end, the files to tell the reviewer of. Only the report needs these.
pub fn targets_to_show(ends: [LooseEnd], release: Release) -> List<Targets?> {
  unseen = ends.filter_map(end => if end.new_targets is none { end.entry } else { none })
  found = targets.find(unseen, release.paths, release.document)
  ends.map(end => end.new_targets else found.get(try end.entry))
}

spec fn is_idle_in(own: Entry, release: Release) -> Bool {
  any entry in release.document.coverage.entries {
    identical(own, entry) and is_idle(entry, release)
  }
}

fn find(release: Release) -> List<LooseEnd> {
  claim every entry in release.document.coverage.entries {
    if is_idle(entry, release) {
      any end in result { end.entry is some(own) and identical(own, entry) }
    }
  }

  claim every end in result {
    if end.entry is some(own) { is_idle_in(own, release) }
  }

  var ends = stray_stanzas(release.document)
  is_at_work = patterns_at_work(release)
  var governing = Set<Size>()
  for at, entry in release.document.coverage.entries {
    invariant every i in 0..at {
      is_at_work[i] or any end in ends {
        end.entry is some(own) and identical(own, release.document.coverage.entries[i])
      }
    }

    invariant every end in ends {
      if end.entry is some(own) { is_idle_in(own, release) }
    }

    if is_at_work[at] {
      governing.add(entry.stanza)
      continue
    }

    line = release.document.stanzas[entry.stanza].line
    ends.push(LooseEnd { line, kind: :idle_pattern(entry.pattern.text), entry })
  }

  var missing = missing_texts(release.document.header)
  for index, terms in release.document.stanzas {
    invariant every end in missing { end.entry is none }

    if governing.has(index) { missing.append(missing_texts(terms)) }
  }

  once_each = missing.group_by(end => copy end.subject).map((_, alike) => alike[0])
  prove every end in once_each { end.entry is none }
  ends.append(once_each)
  ends.sorted_by(end => end.line)
}

// For each pattern, whether it matches a file that its stanza governs.
fn patterns_at_work(release: Release) -> List<Bool> {
  claim result.size == release.document.coverage.entries.size
  claim every at, entry in release.document.coverage.entries {
    if result[at] { not is_idle(entry, release) }
  }

  claim every at, entry in release.document.coverage.entries {
    result[at] or is_idle(entry, release)
  }

  coverage = release.document.coverage
  var is_at_work = List.filled(coverage.entries.size, false)
  for done, path in release.paths {
    invariant every i, given in coverage.entries {
      if is_at_work[i] { not is_idle(given, release) }
    }

    invariant every i, given in coverage.entries {
      every seen in release.paths[..done] {
        if given.pattern.matches(seen) and coverage.governor(seen) == given.stanza { is_at_work[i] }
      }
    }

    stanza = coverage.governor(path) else continue
    candidates = coverage.candidates(path)
    spec before = is_at_work
    for count, at in candidates {
      invariant every i, given in coverage.entries {
        is_at_work[i]
          == (before[i]
            or (candidates[..count].has(i)
              and given.stanza == stanza
              and given.pattern.matches(path)))
      }

      entry = coverage.entries[at]
      if not is_at_work[at] and entry.stanza == stanza {
        is_at_work[at] = entry.pattern.matches(path)
      }
    }
  }

  is_at_work
}

fn missing_texts(terms: Terms) -> List<LooseEnd> {
  terms.unworded.map(name => LooseEnd {
    line: terms.line,
    kind: :no_wording(name.written),
    subject: name.key,
  })
}

fn stray_stanzas(document: Document) -> List<LooseEnd> {
  names = document.header.names() + document.stanzas.flat_map(stanza => stanza.names())
  used_keys = Set.of(names.flat_map(name => glossary.related_keys(name)))

  // One with other fields is probably a second header, or has a misspelled Files field.
  strays = document.definitions.filter(terms => {
    not terms.is_license_text or not terms.names().any(name => used_keys.has(name.key))
  })

  strays.map(terms => LooseEnd {
    line: terms.line,
    kind: :stray_stanza,
    subject: collapse_spaces(
      "{terms.license_key} {terms.text} {terms.holders} {terms.other_fields}"
    ),
  })
}
