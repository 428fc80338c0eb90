// License names, and the expressions that join them with "and" and "or".
import ./blanks

// Two names stand for the same license if their keys are equal.
pub data Name { written: Text, key: Text }

pub type Expression = single(Name) | combination(Parts) | choice(Parts)
pub type Parts = List<Expression> where it.size > 0

// Ignores case, and the ".0" that may end a version. An exception is part of the name.
pub fn Name.new(words: [Str]) -> Name {
  Name {
    written: words.join(" "),
    key: words.map(word => without_zero_version(word).lower_ascii()).join(" "),
  }
}

fn without_zero_version(word: Str) -> Text {
  var base = word.trim_suffix("+")
  plus = word[base.size..]
  while base.strip_suffix(".0") is some(shorter) and shorter.bytes.last() is some('0'..='9') {
    base = shorter
  }

  "{base}{plus}"
}

// Makes each comma and parenthesis a word of its own.
pub fn spaced_out(text: Str) -> Text {
  blanks.to_spaces(text).replace(",", " , ").replace("(", " ( ").replace(")", " ) ")
}

// Returns none if the text is empty, or isn't an expression.
pub fn parse(text: Str) -> Expression? {
  spaced = spaced_out(text)
  var input = Tokens(spaced)
  expression = input.expression() catch _ { return none }
  if input.at == input.words.size { expression } else { none }
}

// Whether a part of an expression has an "or" that isn't in a name such as "GPL-2 or later".
pub fn offers_choice(text: Str) -> Bool {
  spaced = spaced_out(text)
  input = Tokens(spaced)
  for at, word in input.words {
    if word.equals_no_case_ascii("or") and not input.says_later(at + 1) { return true }
  }

  false
}

// From the loosest to the tightest. The format doesn't rank ", and" against ", or", so this takes
// the order that asks for the most licenses.
table Operator | words: [Str] | is_choice: Bool {
  comma_and    | [",", "and"] | false
  comma_or     | [",", "or"]  | true
  plain_or     | ["or"]       | true
  plain_and    | ["and"]      | false
}

type Tokens { words: List<Str>, at: Size = 0 }
type Unexpected {}

// "and/or" is read as "and", which asks for the most licenses.
fn Tokens.new(spaced: Str) -> Tokens {
  words = spaced.words().list()
  Tokens {
    words: words.map(word => if word.equals_no_case_ascii("and/or") { "and" } else { word }),
  }
}

fn Tokens.expression(edit self, level: Size = 0) -> Expression {
  max_depth 1000  // The vendor chooses how deep the parentheses go.

  operator = Operator.all.get(level) else {
    if not @eat(["("]) { return :single(@name()) }
    inner = @expression()
    if not @eat([")"]) { fail Unexpected {} }
    return inner
  }

  var parts: Parts = [@expression(level + 1)]
  while @eat(operator.words) { parts.push(@expression(level + 1)) }
  if parts.size == 1 { return parts[0] }
  if operator.is_choice { :choice(parts) } else { :combination(parts) }
}

fn Tokens.name(edit self) -> Name {
  start = @at
  while @words.get(@at) is some(word) {
    lower = word.lower_ascii()
    if lower is "and" | "," | "(" | ")" or (lower == "or" and not @says_later(@at + 1)) { break }
    @at += 1
  }

  if @at == start or @says_later(start) or @words[start].equals_no_case_ascii("or") {
    fail Unexpected {}
  }

  Name.new(@words[start..@at])
}

// These words end a name such as "GPL-2 or later". They're no option of their own.
fn Tokens.says_later(self, at: Size) -> Bool {
  word = @words.get(at) else return false
  word.lower_ascii() is "later" | "newer" | "higher" | "greater" | "above" | "any"
}

fn Tokens.eat(edit self, wanted: [Str]) -> Bool {
  for offset, word in wanted {
    next = @words.get(@at + offset) else return false
    if not next.equals_no_case_ascii(word) { return false }
  }

  @at += wanted.size
  true
}

pub spec fn Expression.all_names(self) -> [Name] {
  match self {
    :single(name) => [name]
    :combination(parts) | :choice(parts) => parts.flat_map(part => part.all_names())
  }
}

pub fn Expression.names(self) -> List<Name> {
  claim result == @all_names()

  match self {
    :single(name) => [name]
    :combination(parts) | :choice(parts) => parts.flat_map(part => part.names())
  }
}
