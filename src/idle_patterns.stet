// Finds the patterns that govern no file. These are called idle.
import ./audit { Release }
import ./coverage { Entry }

// The pattern matches no file, or later stanzas take all that it matches.
pub spec fn is_idle(entry: Entry, release: Release) -> Bool {
  opaque

  not any path in release.paths {
    entry.pattern.matches(path) and release.document.governor(path) == entry.stanza
  }
}

// What a release's patterns do. The idle ones are in the document's order.
pub data Survey { idle: List<Entry> = [], governing_stanzas: Set<Size> = Set() }

pub fn survey(release: Release) -> Survey {
  claim every entry in release.document.coverage.entries {
    if is_idle(entry, release) { result.idle.has(entry) }
  }

  claim every entry in result.idle {
    release.document.coverage.entries.has(entry) and is_idle(entry, release)
  }

  is_at_work = patterns_at_work(release)
  var found = Survey {}
  for at, entry in release.document.coverage.entries {
    if is_at_work[at] { found.governing_stanzas.add(entry.stanza) } else { found.idle.push(entry) }
  }

  found
}

// For each pattern, whether it matches a file that its stanza governs.
fn patterns_at_work(release: Release) -> List<Bool> {
  claim result.size == release.document.coverage.entries.size
  claim every at, entry in release.document.coverage.entries {
    if result[at] { not is_idle(entry, release) }
  }

  claim every at, entry in release.document.coverage.entries {
    result[at] or is_idle(entry, release)
  }

  coverage = release.document.coverage
  var is_at_work = List.filled(coverage.entries.size, false)
  for done, path in release.paths {
    invariant every i, given in coverage.entries {
      if is_at_work[i] { not is_idle(given, release) }
    }

    invariant every i, given in coverage.entries {
      every seen in release.paths[..done] {
        if given.pattern.matches(seen) and coverage.governor(seen) == given.stanza { is_at_work[i] }
      }
    }

    stanza = coverage.governor(path) else continue
    candidates = coverage.candidates(path)
    spec before = is_at_work
    for count, at in candidates {
      invariant every i, given in coverage.entries {
        is_at_work[i]
          == (before[i]
            or (candidates[..count].has(i)
              and given.stanza == stanza
              and given.pattern.matches(path)))
      }

      entry = coverage.entries[at]
      if not is_at_work[at] and entry.stanza == stanza {
        is_at_work[at] = entry.pattern.matches(path)
      }
    }
  }

  is_at_work
}
