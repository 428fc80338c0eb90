// Counts the files that a pattern points at, though it governs none: those that it seems meant for.
import ./coverage { Entry }
import ./document { Document }
import ./pattern_index { PatternIndex }
import ./patterns { Pattern }

// Files that a pattern points at. `first` is in path order.
pub data Targets { count: Int, first: Text }

// The pattern's stanza doesn't govern the file, though the pattern matches it, or would with "/*"
// added.
pub spec fn points_at(entry: Entry, path: Text, document: Document) -> Bool {
  opaque

  document.governor(path) != entry.stanza
    and (entry.pattern.matches(path) or entry.pattern.as_folder().matches(path))
}

// Leaves out the patterns that point at none of the paths.
pub fn find(entries: [Entry], paths: [Text], document: Document) -> Map<Entry, Targets> {
  claim every entry in entries {
    every path in paths {
      if points_at(entry, path, document) { result.has(entry) }
    }
  }

  if entries.is_empty() { return Map() }
  finder = Finder(entries)
  var by_number = List<Targets?>.filled(entries.size, none)
  for done, path in paths {
    invariant every number, entry in entries {
      every seen in paths[..done] {
        if points_at(entry, seen, document) { by_number[number] is not none }
      }
    }

    pointing = finder.pointing_at(path, document)
    spec before = by_number
    for count, number in pointing {
      invariant every i in 0..entries.size {
        if before[i] is not none or pointing[..count].has(i) { by_number[i] is not none }
      }

      if edit by_number[number] is some(targets) {
        targets.count += 1
      } else {
        by_number[number] = Targets { count: 1, first: path }
      }
    }
  }

  var found = Map<Entry, Targets>()
  for number, entry in entries {
    if by_number[number] is some(targets) { found[entry] = targets }
  }

  found
}

// A pattern as it's written, or with "/*" added. Its two forms have the same `number`, which is its
// position among the patterns that are counted.
data Form { number: Size, stanza: Size, pattern: Pattern }

type Finder { forms: List<Form> = [], index: PatternIndex = PatternIndex() }
  claim every at, form in @forms { @index.has(at, form.pattern) }

spec fn Finder.has_forms(self, number: Size, entry: Entry) -> Bool {
  @has_form(number, entry.stanza, entry.pattern)
    and @has_form(number, entry.stanza, entry.pattern.as_folder())
}

spec fn Finder.has_form(self, number: Size, stanza: Size, pattern: Pattern) -> Bool {
  any form in @forms {
    form.number == number and form.stanza == stanza and form.pattern == pattern
  }
}

fn Finder.new(entries: [Entry]) -> Finder {
  claim every number, entry in entries { result.has_forms(number, entry) }

  var finder = Finder {}
  for number, entry in entries {
    invariant every i, earlier in entries[..number] { finder.has_forms(i, earlier) }

    finder.add(Form { number, stanza: entry.stanza, pattern: entry.pattern })
    finder.add(Form { number, stanza: entry.stanza, pattern: entry.pattern.as_folder() })
  }

  finder
}

fn Finder.add(edit self, take form: Form) {
  claim @forms == old @forms + [old form]

  @index.add(@forms.size, form.pattern)
  @forms.push(form)
}

// Returns the number of each pattern that points at the path, once.
fn Finder.pointing_at(self, path: Text, document: Document) -> List<Size> {
  claim every form in @forms {
    if form.pattern.matches(path) and document.governor(path) != form.stanza {
      result.has(form.number)
    }
  }

  matched = @index.candidates(path).filter(at => @forms[at].pattern.matches(path))

  // Most paths match nothing, and needn't be looked up in the document.
  if matched.is_empty() { return [] }
  governor = document.governor(path)
  var numbers = matched.filter_map(at => if @forms[at].stanza == governor {
    none
  } else {
    some(@forms[at].number)
  })

  prove every at, form in @forms {
    if matched.has(at) and form.stanza != governor { numbers.has(form.number) }
  }

  numbers.sort()
  numbers.dedup()
  numbers
}
