// The patterns of all the Files stanzas, indexed so that a path is tried against only a few.
import ./file_names { Pattern, names_in }

// A pattern, and the position of its stanza among the Files stanzas.
pub data Entry { stanza: Size, pattern: Pattern }

// The maps hold positions in `entries`.
pub type Coverage {
  pub readonly entries: List<Entry> = [],
  by_prefix: Map<List<u8>, List<Size>> = Map(),
  prefix_sizes: List<Size> = [],
  by_name: Map<Text, List<Size>> = Map(),
}
  // Every entry is under its pattern's prefix, or under one of its names.
  claim every at, entry in @entries {
    (@prefix_sizes.has(entry.pattern.prefix.size)
        and @by_prefix.get(entry.pattern.prefix) is some(listed)
        and listed.has(at))
      or any name in entry.pattern.names { @by_name.get(name) is some(named) and named.has(at) }
  }
  claim every _, listed in @by_prefix {
    every at in listed { at < @entries.size }
  }
  claim every _, named in @by_name {
    every at in named { at < @entries.size }
  }

pub fn Coverage.new() -> Coverage { Coverage {} }

pub fn Coverage.add(edit self, entry: Entry) {
  claim @entries == old @entries + [entry]

  if @best_name(entry.pattern) is some(name) {
    @by_name.get_or_insert(name, []).push(@entries.size)
  } else {
    @by_prefix.get_or_insert(entry.pattern.prefix, []).push(@entries.size)
    @prefix_sizes.push_unique(entry.pattern.prefix.size)
  }

  @entries.push(entry)
}

// Returns the name that has the fewest entries so far, if that's fewer than the prefix has.
fn Coverage.best_name(self, pattern: Pattern) -> Text? {
  claim if result is some(name) { pattern.names.has(name) }

  var best: Text? = none, fewest = @by_prefix.get(pattern.prefix)?.size else 0
  for name in pattern.names {
    count = @by_name.get(name)?.size else 0
    if count < fewest {
      best = name
      fewest = count
    }
  }

  best
}

// Returns the positions of the entries that could match a path.
pub fn Coverage.candidates(self, path: Str) -> List<Size> {
  claim every at, entry in @entries {
    if entry.pattern.matches(path) { result.has(at) }
  }

  claim every at in result { at < @entries.size }

  var found = List<Size>()
  for done, size in @prefix_sizes {
    invariant every at, entry in @entries {
      if entry.pattern.matches(path)
          and @prefix_sizes[..done].has(entry.pattern.prefix.size)
          and @by_prefix.get(entry.pattern.prefix) is some(listed)
          and listed.has(at) {
        found.has(at)
      }
    }

    if size <= path.size and @by_prefix.get(path.bytes[..size]) is some(listed) {
      found.extend(listed)
    }
  }

  names = names_in(path)
  for done, name in names {
    invariant every at, entry in @entries {
      if entry.pattern.matches(path)
          and @prefix_sizes.has(entry.pattern.prefix.size)
          and @by_prefix.get(entry.pattern.prefix) is some(listed)
          and listed.has(at) {
        found.has(at)
      }
    }

    invariant every seen in names[..done] {
      if @by_name.get(seen) is some(named) {
        every at in named { found.has(at) }
      }
    }

    if @by_name.get(name) is some(named) { found.extend(named) }
  }

  found
}

// Returns each stanza that has a pattern for the path, once.
pub fn Coverage.matching_stanzas(self, path: Str) -> List<Size> {
  claim every entry in @entries {
    if entry.pattern.matches(path) { result.has(entry.stanza) }
  }

  var stanzas = @candidates(path)
    .filter(at => @entries[at].pattern.matches(path))
    .map(at => @entries[at].stanza)
  stanzas.sort()
  stanzas.dedup()
  stanzas
}

// Returns the stanza that governs a file, or none if the file is uncovered.
pub fn Coverage.governor(self, path: Str) -> Size? {
  claim never panics
  claim terminates

  // The governing stanza matches the file.
  claim if result is some(chosen) {
    any entry in @entries { entry.stanza == chosen and entry.pattern.matches(path) }
  }

  // No stanza that matches the file is passed over for an earlier one, or for none.
  claim every entry in @entries {
    if entry.pattern.matches(path) { result is some(chosen) and chosen >= entry.stanza }
  }

  var latest: Size? = none
  for at in reverse @candidates(path) {
    entry = @entries[at]
    if not reaches(latest, entry.stanza) and entry.pattern.matches(path) { latest = entry.stanza }
  }

  latest
}

fn reaches(latest: Size?, stanza: Size) -> Bool { latest is some(found) and found >= stanza }
