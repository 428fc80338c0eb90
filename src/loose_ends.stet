// Finds the parts of a copyright document that don't do what they seem meant to. These matter
// because a file that its own stanza misses falls to "Files: *", and may be approved by mistake.
import ./audit { Release }
import ./changes { Baseline }
import ./coverage { Entry }
import ./document { Document }
import ./glossary
import ./idle_patterns { is_idle }
import ./licenses { Name }
import ./recall { Recalled, was_idle }
import ./targets { Targets, points_at }
import ./terms { Terms, collapse_spaces }

pub data LooseEnd { line: Int, kind: Kind }

pub type Kind =
  | idle_pattern(Entry, Cause)
  | no_wording(Name)              // The document has no text for this license.
  | stray_stanza(contents: Text)  // It has no Files field, and isn't just a text that's in use.

// Why an idle pattern needs review.
pub type Cause =
  | unseen                       // No accepted release had it idle.
  | changed_terms(before: Size)  // This accepted stanza had it idle, on other terms.
  | new_files(Targets)           // It was accepted on these terms, but points at new files.

// No pattern that governs nothing points at a new file. With no accepted release, all are new.
pub spec fn is_nothing_missed(release: Release, baseline: Baseline?) -> Bool {
  every entry in release.document.coverage.entries {
    every path in release.paths {
      if is_idle(entry, release) and points_at(entry, path, release.document) {
        baseline is some(accepted) and accepted.release.paths.has(path)
      }
    }
  }
}

// Each pattern that governs nothing was in the accepted release, idle, and on the same terms.
pub spec fn is_every_idle_pattern_known(release: Release, baseline: Baseline?) -> Bool {
  every entry in release.document.coverage.entries {
    if is_idle(entry, release) {
      baseline is some(accepted) and was_idle(entry, release.document, accepted.release)
    }
  }
}

// Leaves out those that the accepted release had, since a reviewer has seen them, unless they point
// at a file that it didn't have.
pub fn new_since(baseline: Baseline?, release: Release) -> List<LooseEnd> {
  claim if result.is_empty() { is_nothing_missed(release, baseline) }
  claim if result.is_empty() { is_every_idle_pattern_known(release, baseline) }

  survey = idle_patterns.survey(release)
  others = other_ends(release.document, survey.governing_stanzas)
  accepted = baseline else return by_line(
    survey.idle.map(entry => idle_end(entry, :unseen, release.document)),
    others,
  )

  earlier = idle_patterns.survey(accepted.release)
  recalled = recall.histories(survey.idle, release.document, earlier.idle, accepted)
  accepted_others = other_ends(accepted.release.document, earlier.governing_stanzas)
  seen = Set.of(accepted_others.map(end => copy end.kind))
  by_line(
    patterns_to_review(recalled, release, accepted),
    others.filter(end => not seen.has(end.kind)),
  )
}

// Within a stanza, the patterns come first.
fn by_line(patterns: [LooseEnd], others: [LooseEnd]) -> List<LooseEnd> {
  (patterns + others).sorted_by(end => end.line)
}

fn patterns_to_review(
  recalled: [Recalled],
  release: Release,
  accepted: Baseline,
) -> List<LooseEnd> {
  claim if result.is_empty() {
    every pattern in recalled {
      pattern.history is :on_same_terms and every path in release.paths {
        if points_at(pattern.entry, path, release.document) { accepted.release.paths.has(path) }
      }
    }
  }

  known =
    recalled.filter(pattern => pattern.history is :on_same_terms).map(pattern => copy pattern.entry)
  new_targets = targets.find(known, accepted.new_paths(release), release.document)
  recalled.filter_map(pattern => {
    cause: Cause = match pattern.history {
      :never_idle => :unseen
      :on_other_terms(before) => :changed_terms(before)
      :on_same_terms => :new_files(try new_targets.get(pattern.entry))
    }

    idle_end(pattern.entry, cause, release.document)
  })
}

fn idle_end(entry: Entry, cause: Cause, document: Document) -> LooseEnd {
  LooseEnd { line: document.stanzas[entry.stanza].line, kind: :idle_pattern(entry, cause) }
}

// The files to tell the reviewer of, for each idle pattern that has any. Only the report needs
// these.
pub fn targets_to_show(ends: [LooseEnd], release: Release) -> Map<Entry, Targets> {
  uncounted = ends.filter_map(end => {
    :idle_pattern(entry, :unseen | :changed_terms(_)) = end.kind else return none
    some(entry)
  })

  var shown = targets.find(uncounted, release.paths, release.document)
  for end in ends {
    if end.kind is :idle_pattern(entry, :new_files(found)) { shown[entry] = found }
  }

  shown
}

// The loose ends that aren't patterns.
fn other_ends(document: Document, governing_stanzas: Set<Size>) -> List<LooseEnd> {
  stray_stanzas(document) + missing_texts(document, governing_stanzas)
}

// Each license comes up once, for the header or the first stanza in use that lacks its text.
fn missing_texts(document: Document, governing_stanzas: Set<Size>) -> List<LooseEnd> {
  var by_key = Map<Text, LooseEnd>()
  add_missing_texts(edit by_key, document.header)
  for index, stanza in document.stanzas {
    if governing_stanzas.has(index) { add_missing_texts(edit by_key, stanza) }
  }

  by_key.values()
}

fn add_missing_texts(edit by_key: Map<Text, LooseEnd>, terms: Terms) {
  for name in terms.unworded {
    _ = by_key.get_or_insert(name.key, LooseEnd { line: terms.line, kind: :no_wording(name) })
  }
}

fn stray_stanzas(document: Document) -> List<LooseEnd> {
  names = document.header.names() + document.stanzas.flat_map(stanza => stanza.names())
  used_keys = Set.of(names.flat_map(name => glossary.related_keys(name)))

  // One with other fields is probably a second header, or has a misspelled Files field.
  strays = document.definitions.filter(terms => {
    not terms.is_license_text or not terms.names().any(name => used_keys.has(name.key))
  })

  strays.map(terms => {
    contents = "{terms.license_key} {terms.text} {terms.holders} {terms.other_fields}"
    LooseEnd { line: terms.line, kind: :stray_stanza(collapse_spaces(contents)) }
  })
}
