// Narrows many patterns down to the few that could match a path.
import ./patterns { Pattern, names_in }

// The caller keeps the patterns, and gives each a number. Several may share one.
pub type PatternIndex {
  by_prefix: Map<List<u8>, List<Size>> = Map(),
  prefix_sizes: List<Size> = [],
  by_name: Map<Text, List<Size>> = Map(),
}

// The number is under the pattern's prefix, or under one of its names.
pub spec fn PatternIndex.has(self, number: Size, pattern: Pattern) -> Bool {
  @has_by_prefix(number, pattern)
    or any name in pattern.names { @by_name.get(name) is some(named) and named.has(number) }
}

spec fn PatternIndex.has_by_prefix(self, number: Size, pattern: Pattern) -> Bool {
  @prefix_sizes.has(pattern.prefix.size)
    and @by_prefix.get(pattern.prefix) is some(listed)
    and listed.has(number)
}

pub spec fn PatternIndex.has_number(self, number: Size) -> Bool {
  (any _, listed in @by_prefix { listed.has(number) })
    or any _, named in @by_name { named.has(number) }
}

pub fn PatternIndex.new() -> PatternIndex {
  claim every number: Size { not result.has_number(number) }

  PatternIndex {}
}

pub fn PatternIndex.add(edit self, number: Size, pattern: Pattern) {
  claim @has(number, pattern)
  claim every other: Size {
    every earlier: Pattern {
      if (old self).has(other, earlier) { @has(other, earlier) }
    }
  }

  claim every other: Size {
    if @has_number(other) { other == number or (old self).has_number(other) }
  }

  if @best_name(pattern) is some(name) {
    @by_name.get_or_insert(name, []).push(number)
  } else {
    @by_prefix.get_or_insert(pattern.prefix, []).push(number)
    @prefix_sizes.push_unique(pattern.prefix.size)
  }
}

// Returns the name that has the fewest patterns so far, if that's fewer than the prefix has.
fn PatternIndex.best_name(self, pattern: Pattern) -> Text? {
  claim if result is some(name) { pattern.names.has(name) }

  var best: Text? = none, fewest = @by_prefix.get(pattern.prefix)?.size else 0
  for name in pattern.names {
    count = @by_name.get(name)?.size else 0
    if count < fewest {
      best = name
      fewest = count
    }
  }

  best
}

// Returns the numbers of the patterns that could match a path. One may come more than once.
pub fn PatternIndex.candidates(self, path: Str) -> List<Size> {
  claim every number: Size {
    every pattern: Pattern {
      if @has(number, pattern) and pattern.matches(path) { result.has(number) }
    }
  }

  claim every number in result { @has_number(number) }

  var found = List<Size>()
  for done, size in @prefix_sizes {
    invariant every number: Size {
      every pattern: Pattern {
        if @has_by_prefix(number, pattern)
            and pattern.matches(path)
            and @prefix_sizes[..done].has(pattern.prefix.size) {
          found.has(number)
        }
      }
    }

    if size <= path.size and @by_prefix.get(path.bytes[..size]) is some(listed) {
      found.extend(listed)
    }
  }

  names = names_in(path)
  for done, name in names {
    invariant every number: Size {
      every pattern: Pattern {
        if @has_by_prefix(number, pattern) and pattern.matches(path) { found.has(number) }
      }
    }

    invariant every seen in names[..done] {
      if @by_name.get(seen) is some(named) {
        every number in named { found.has(number) }
      }
    }

    if @by_name.get(name) is some(named) { found.extend(named) }
  }

  found
}
