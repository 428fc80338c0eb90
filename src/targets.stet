// Counts the files that a pattern points at, though it governs none: those that it seems meant for.
import ./coverage { Entry }
import ./document { Document }
import ./pattern_index { PatternIndex }
import ./patterns { Pattern }

// Files that a pattern points at. `first` is in path order.
pub data Targets { count: Int, first: Text }

// The pattern's stanza doesn't govern the file, though the pattern matches it, or would with "/*"
// added.
pub spec fn points_at(entry: Entry, path: Text, document: Document) -> Bool {
  opaque

  document.governor(path) != entry.stanza
    and (entry.pattern.matches(path) or entry.pattern.as_folder().matches(path))
}

// Leaves out the patterns that point at none of the paths.
pub fn find(entries: [Entry], paths: [Text], document: Document) -> Map<Entry, Targets> {
  claim every entry in entries {
    every path in paths {
      if points_at(entry, path, document) { result.has(entry) }
    }
  }

  if entries.is_empty() { return Map() }
  finder = Finder(entries)
  var by_number = List<Targets?>.filled(entries.size, none)
  for done, path in paths {
    invariant every number, entry in entries {
      every seen in paths[..done] {
        if points_at(entry, seen, document) { by_number[number] is not none }
      }
    }

    pointing = finder.pointing_at(path, document)
    spec before = by_number
    for count, number in pointing {
      invariant every i in 0..entries.size {
        if before[i] is not none or pointing[..count].has(i) { by_number[i] is not none }
      }

      if edit by_number[number] is some(targets) {
        targets.count += 1
      } else {
        by_number[number] = Targets { count: 1, first: path }
      }
    }
  }

  var found = Map<Entry, Targets>()
  for number, entry in entries {
    if by_number[number] is some(targets) { found[entry] = targets }
  }

  found
}

// A pattern, as it's written and with "/*" added.
data Reach { entry: Entry, as_folder: Pattern }

fn Reach.matches(self, path: Str) -> Bool {
  @entry.pattern.matches(path) or @as_folder.matches(path)
}

// A pattern's number is its position in `reaches`, and the index has it in both forms.
type Finder { reaches: List<Reach> = [], index: PatternIndex = PatternIndex() }

spec fn Finder.is_for(self, entries: [Entry]) -> Bool {
  @reaches.size == entries.size and every number, entry in entries {
    @reaches[number].entry == entry
      and @reaches[number].as_folder == entry.pattern.as_folder()
      and @index.has(number, entry.pattern)
      and @index.has(number, @reaches[number].as_folder)
  }
}

fn Finder.new(entries: [Entry]) -> Finder {
  claim result.is_for(entries)

  var finder = Finder {}
  for number, entry in entries {
    invariant finder.is_for(entries[..number])

    as_folder = entry.pattern.as_folder()
    finder.index.add(number, entry.pattern)
    finder.index.add(number, as_folder)
    finder.reaches.push(Reach { entry, as_folder })
  }

  finder
}

// Returns the number of each pattern that points at the path, once.
fn Finder.pointing_at(self, path: Text, document: Document) -> List<Size> {
  claim every number, reach in @reaches {
    if @index.has(number, reach.entry.pattern)
        and @index.has(number, reach.as_folder)
        and reach.matches(path)
        and document.governor(path) != reach.entry.stanza {
      result.has(number)
    }
  }

  var numbers = @index.candidates(path)
  numbers.sort()
  numbers.dedup()
  matched = numbers.filter(number => @reaches[number].matches(path))
  prove every number, reach in @reaches {
    if numbers.has(number) and reach.matches(path) { matched.has(number) }
  }

  // Most paths match nothing, and needn't be looked up in the document.
  if matched.is_empty() { return [] }
  governor = document.governor(path)
  matched.filter(number => @reaches[number].entry.stanza != governor)
}
