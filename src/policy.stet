// The bank's approved list, and the test of an expression against it.
import ./licenses { Expression, Name }
import ./stanzas { Malformed }

pub data Policy { approved_keys: Set<Text> }

// Reads one license name from each line. A # begins a comment.
pub fn parse(list: Str) -> Policy {
  var approved_keys = Set<Text>()
  for index, line in list.lines() {
    (entry, _) = line.cut('#')
    if entry.is_blank() { continue }
    some(:single(name)) = licenses.parse(entry)
      else fail Malformed { line: index + 1, message: "expected the name of one license" }

    approved_keys.add(name.key)
  }

  Policy { approved_keys }
}

// The rule, in the spec's words.
pub spec fn Policy.allows(self, expression: Expression) -> Bool {
  match expression {
    :single(name) => @approved_keys.has(name.key)
    :choice(options) => any option in options { @allows(option) }
    :combination(parts) => every part in parts { @allows(part) }
  }
}

// Returns the licenses that the bank can use the software under, or none if it can't. From a
// choice, it takes the first option that's approved.
pub fn Policy.elect(self, expression: Expression) -> List<Name>? {
  claim (result is not none) == @allows(expression)

  // Nothing is approved for free, or on the strength of a license that isn't on the list.
  claim if result is some(names) {
    names.size > 0 and every name in names { @approved_keys.has(name.key) }
  }

  match expression {
    :single(name) => if @approved_keys.has(name.key) { [name] } else { none }
    :choice(options) => {
      for option in options {
        if @elect(option) is some(names) { return names }
      }

      none
    }
    :combination(parts) => {
      var names = List<Name>()
      for part in parts { names.append(try @elect(part)) }
      names
    }
  }
}
