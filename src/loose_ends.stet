// Finds the parts of a copyright document that don't do what they seem meant to. These matter
// because a file that its own stanza misses falls to "Files: *", and may be approved by mistake.
import ./audit { Release }
import ./coverage { Entry }
import ./document { Document }
import ./glossary
import ./terms { Terms, collapse_spaces }

pub type Kind =
  | idle_pattern(Text)  // It matches no file, or later stanzas take all that it matches.
  | no_wording(Text)    // the name of a license
  | stray_stanza        // It has no Files field, and isn't just the text of a license in use.

// A loose end is the same one in a later release if its kind and its subject are.
pub data LooseEnd { line: Int, kind: Kind, subject: Text }

// The pattern governs no file.
pub spec fn is_idle(entry: Entry, release: Release) -> Bool {
  not any path in release.paths {
    entry.pattern.matches(path) and release.document.governor(path) == entry.stanza
  }
}

// The pattern's stanza doesn't govern the file, though the pattern matches it, or would with "/*"
// added.
pub spec fn points_at(entry: Entry, path: Text, document: Document) -> Bool {
  document.governor(path) != entry.stanza
    and (entry.pattern.matches(path) or entry.pattern.as_folder().matches(path))
}

// Leaves out those that the accepted release had, since a reviewer has seen them.
pub fn new_since(accepted: Release?, release: Release) -> List<LooseEnd> {
  var seen = Set<(Kind, Text)>()
  if accepted is some(earlier) {
    for end in find(earlier) { seen.add((end.kind, end.subject)) }
  }

  find(release).filter(end => not seen.has((end.kind, end.subject)))
}

fn find(release: Release) -> List<LooseEnd> {
  var ends = stray_stanzas(release.document)
  is_at_work = patterns_at_work(release)
  var governing = Set<Size>()
  for at, entry in release.document.coverage.entries {
    if is_at_work[at] {
      governing.add(entry.stanza)
      continue
    }

    terms = release.document.stanzas[entry.stanza]
    kind = Kind.idle_pattern(entry.pattern.text)
    ends.push(LooseEnd { line: terms.line, kind, subject: "{terms.license_key}" })
  }

  var missing = missing_texts(release.document.header)
  for index, terms in release.document.stanzas {
    if governing.has(index) { missing.append(missing_texts(terms)) }
  }

  for _, alike in missing.group_by(end => copy end.subject) { ends.push(alike[0]) }
  ends.sorted_by(end => end.line)
}

// For each pattern, whether it matches a file that its stanza governs.
fn patterns_at_work(release: Release) -> List<Bool> {
  coverage = release.document.coverage
  var is_at_work = List.filled(coverage.entries.size, false)
  for path in release.paths {
    stanza = coverage.governor(path) else continue
    for at in coverage.candidates(path) {
      entry = coverage.entries[at]
      if not is_at_work[at] and entry.stanza == stanza {
        is_at_work[at] = entry.pattern.matches(path)
      }
    }
  }

  is_at_work
}

fn missing_texts(terms: Terms) -> List<LooseEnd> {
  terms.unworded.map(name => LooseEnd {
    line: terms.line,
    kind: :no_wording(name.written),
    subject: name.key,
  })
}

fn stray_stanzas(document: Document) -> List<LooseEnd> {
  names = document.header.names() + document.stanzas.flat_map(stanza => stanza.names())
  used_keys = Set.of(names.flat_map(name => glossary.related_keys(name)))

  // One with other fields is probably a second header, or has a misspelled Files field.
  strays = document.definitions.filter(terms => {
    not terms.is_license_text or not terms.names().any(name => used_keys.has(name.key))
  })

  strays.map(terms => LooseEnd {
    line: terms.line,
    kind: :stray_stanza,
    subject: collapse_spaces(
      "{terms.license_key} {terms.text} {terms.holders} {terms.other_fields}"
    ),
  })
}
