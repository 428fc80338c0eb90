// The patterns of all the Files stanzas, indexed so that a path is tried against only a few.
import ./file_names { Pattern }

// A pattern, and the position of its stanza among the Files stanzas.
pub data Entry { stanza: Size, pattern: Pattern }

pub type Coverage {
  pub readonly entries: List<Entry> = [],
  by_prefix: Map<List<u8>, List<Entry>> = Map(),
  prefix_sizes: List<Size> = [],
}
  // The index holds every entry, and nothing else.
  claim every entry in @entries {
    @prefix_sizes.has(entry.pattern.prefix.size)
      and @by_prefix.get(entry.pattern.prefix) is some(candidates)
      and candidates.has(entry)
  }
  claim every _, candidates in @by_prefix {
    every entry in candidates { @entries.has(entry) }
  }

pub fn Coverage.new() -> Coverage { Coverage {} }

pub fn Coverage.add(edit self, entry: Entry) {
  claim @entries == old @entries + [entry]

  @by_prefix.get_or_insert(entry.pattern.prefix, []).push(entry)
  @prefix_sizes.push_unique(entry.pattern.prefix.size)
  @entries.push(entry)
}

// Returns the stanza that governs a file, or none if the file is uncovered.
pub fn Coverage.governor(self, path: Str) -> Size? {
  claim never panics
  claim terminates

  // The governing stanza matches the file.
  claim if result is some(chosen) {
    any entry in @entries { entry.stanza == chosen and entry.pattern.matches(path) }
  }

  // No stanza that matches the file is passed over for an earlier one, or for none.
  claim every entry in @entries {
    if entry.pattern.matches(path) { result is some(chosen) and chosen >= entry.stanza }
  }

  var latest: Size? = none
  for done, size in @prefix_sizes {
    invariant every entry in @entries {
      if @prefix_sizes[..done].has(entry.pattern.prefix.size) and entry.pattern.matches(path) {
        reaches(latest, entry.stanza)
      }
    }

    if size <= path.size and @by_prefix.get(path.bytes[..size]) is some(candidates) {
      latest = latest_match(candidates, path, latest)
    }
  }

  latest
}

fn latest_match(candidates: [Entry], path: Str, so_far: Size?) -> Size? {
  claim result == so_far
    or any entry in candidates { result == entry.stanza and entry.pattern.matches(path) }
  claim every entry in candidates {
    if entry.pattern.matches(path) { reaches(result, entry.stanza) }
  }

  claim if so_far is some(stanza) { reaches(result, stanza) }

  var latest = so_far
  for entry in reverse candidates {
    if not reaches(latest, entry.stanza) and entry.pattern.matches(path) { latest = entry.stanza }
  }

  latest
}

fn reaches(latest: Size?, stanza: Size) -> Bool { latest is some(found) and found >= stanza }
