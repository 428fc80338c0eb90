// The patterns of all the Files stanzas, indexed so that a path is tried against only a few.
import ./pattern_index { PatternIndex }
import ./patterns { Pattern }

// A pattern, and the position of its stanza among the Files stanzas.
pub data Entry { stanza: Size, pattern: Pattern }

// The index numbers each pattern by its position in `entries`.
pub type Coverage { pub readonly entries: List<Entry> = [], index: PatternIndex = PatternIndex() }
  claim every at, entry in @entries { @index.has(at, entry.pattern) }
  claim every at: Size {
    if @index.has_number(at) { at < @entries.size }
  }

pub fn Coverage.new() -> Coverage { Coverage {} }

pub fn Coverage.add(edit self, entry: Entry) {
  claim @entries == old @entries + [entry]

  @index.add(@entries.size, entry.pattern)
  @entries.push(entry)
}

// Returns the positions of the entries that could match a path.
pub fn Coverage.candidates(self, path: Str) -> List<Size> {
  claim every at, entry in @entries {
    if entry.pattern.matches(path) { result.has(at) }
  }

  claim every at in result { at < @entries.size }

  @index.candidates(path)
}

// Returns the stanza that governs a file, or none if the file is uncovered.
pub fn Coverage.governor(self, path: Str) -> Size? {
  claim never panics
  claim terminates

  // The governing stanza matches the file.
  claim if result is some(chosen) {
    any entry in @entries { entry.stanza == chosen and entry.pattern.matches(path) }
  }

  // No stanza that matches the file is passed over for an earlier one, or for none.
  claim every entry in @entries {
    if entry.pattern.matches(path) { result is some(chosen) and chosen >= entry.stanza }
  }

  var latest: Size? = none
  for at in reverse @candidates(path) {
    entry = @entries[at]
    if not reaches(latest, entry.stanza) and entry.pattern.matches(path) { latest = entry.stanza }
  }

  latest
}

fn reaches(latest: Size?, stanza: Size) -> Bool { latest is some(found) and found >= stanza }
