// Counts the files that a pattern points at, though it governs none: those that it seems meant for.
import ./coverage { Entry }
import ./document { Document }
import ./pattern_index { PatternIndex }
import ./patterns { Pattern }

// Files that a pattern points at. `first` is in path order.
pub data Targets { count: Int, first: Text }

// The pattern's stanza doesn't govern the file, though the pattern matches it, or would with "/*"
// added.
pub spec fn points_at(entry: Entry, path: Text, document: Document) -> Bool {
  opaque

  document.governor(path) != entry.stanza
    and (entry.pattern.matches(path) or entry.pattern.as_folder().matches(path))
}

// A pattern, and its targets so far.
data Tally { entry: Entry, as_folder: Pattern, targets: Targets? = none }

fn Tally.matches(self, path: Str) -> Bool {
  @entry.pattern.matches(path) or @as_folder.matches(path)
}

fn Tally.add(edit self, path: Text) {
  if edit @targets is some(found) {
    found.count += 1
  } else {
    @targets = Targets { count: 1, first: path }
  }
}

// Leaves out the patterns that point at none of the paths.
pub fn find(entries: [Entry], paths: [Text], document: Document) -> Map<Entry, Targets> {
  claim every entry in entries {
    every path in paths {
      if points_at(entry, path, document) { result.has(entry) }
    }
  }

  if entries.is_empty() { return Map() }
  var tallies = entries.map(entry => Tally { entry, as_folder: entry.pattern.as_folder() })
  index = index_of(tallies)
  for path in paths {
    var matched = index.candidates(path)
    matched.sort()
    matched.dedup()
    matched.retain(at => tallies[at].matches(path))
    if matched.is_empty() { continue }
    governor = document.governor(path)
    for at in matched {
      if tallies[at].entry.stanza != governor { tallies[at].add(path) }
    }
  }

  var found = Map<Entry, Targets>()
  for tally in tallies {
    if tally.targets is some(counted) { found[tally.entry] = counted }
  }

  found
}

fn index_of(tallies: [Tally]) -> PatternIndex {
  claim every at, tally in tallies {
    result.has(at, tally.entry.pattern) and result.has(at, tally.as_folder)
  }

  var index = PatternIndex()
  for at, tally in tallies {
    index.add(at, tally.entry.pattern)
    index.add(at, tally.as_folder)
  }

  index
}
