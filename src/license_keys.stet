// What two License fields are compared by.
import ./licenses { Expression }
import ./policy { Policy }

// The same for expressions that differ only in spelling, in order, or in needless parentheses. It's
// a tree and not a text, so that no name can pass for an expression.
pub type LicenseKey =
  | named(Text)
  | all_of(List<LicenseKey>)
  | one_of(List<LicenseKey>)
  | unread(title: Text)  // for a field that's missing, or isn't an expression

pub spec fn LicenseKey.is_allowed(self, policy: Policy) -> Bool {
  match self {
    :named(name) => policy.approved_keys.has(name)
    :all_of(parts) => every part in parts { part.is_allowed(policy) }
    :one_of(options) => any option in options { option.is_allowed(policy) }
    :unread(_) => false
  }
}

pub fn key_of(expression: Expression) -> LicenseKey {
  // So two expressions with one key are allowed by the same lists.
  claim every policy: Policy { result.is_allowed(policy) == policy.allows(expression) }

  match expression {
    :single(name) => :named(name.key)
    :combination(parts) => joined(keys_of(parts), is_choice: false)
    :choice(options) => joined(keys_of(options), is_choice: true)
  }
}

fn keys_of(parts: [Expression]) -> List<LicenseKey> {
  claim result.size == parts.size
  claim every policy: Policy {
    every i in 0..parts.size { result[i].is_allowed(policy) == policy.allows(parts[i]) }
  }

  var keys = List<LicenseKey>()
  for part in parts { keys.push(key_of(part)) }
  keys
}

spec fn are_allowed(keys: [LicenseKey], is_choice: Bool, policy: Policy) -> Bool {
  if is_choice {
    any key in keys { key.is_allowed(policy) }
  } else {
    every key in keys { key.is_allowed(policy) }
  }
}

fn joined(keys: [LicenseKey], is_choice: Bool) -> LicenseKey {
  claim every policy: Policy {
    result.is_allowed(policy) == are_allowed(keys, is_choice, policy)
  }

  operands = in_order(flattened(keys, is_choice))
  if operands.size == 1 { return operands[0] }
  if is_choice { :one_of(operands) } else { :all_of(operands) }
}

// Takes the parentheses out of "A or (B or C)".
fn flattened(keys: [LicenseKey], is_choice: Bool) -> List<LicenseKey> {
  claim every policy: Policy {
    are_allowed(result, is_choice, policy) == are_allowed(keys, is_choice, policy)
  }

  var operands = List<LicenseKey>()
  for key in keys {
    match key {
      :one_of(options) if is_choice => operands.extend(options)
      :all_of(parts) if not is_choice => operands.extend(parts)
      else => operands.push(key)
    }
  }

  operands
}

// Sorts the keys, and drops the repeats.
fn in_order(take keys: List<LicenseKey>) -> List<LicenseKey> {
  claim every key in result { (old keys).has(key) }
  claim every key in old keys { result.has(key) }

  keys.sort_by(key => key.text())
  keys.dedup()
  keys
}

pub LicenseKey is Shown {
  fn text(self) -> Text {
    var output = ""
    @write(edit output)
    output
  }
}

fn LicenseKey.write(self, edit output: Text) {
  match self {
    :named(text) | :unread(text) => output.add(text)
    :all_of(operands) | :one_of(operands) => {
      output.add("(")
      for index, operand in operands {
        if index > 0 {
          output.add(if self is :all_of(_) { " and " } else { " or " })
        }

        operand.write(edit output)
      }

      output.add(")")
    }
  }
}
