import ./audit
import ./helpers { release_of }

fn elected(text: Str, list: Str = "# ours\nMIT\n\nApache-2.0  # since 2020\nGPL-2") -> Text? {
  expression = licenses.parse(text) else panic("the test's expression is valid")
  parse(list).elect(expression).map(names => names.map(name => name.written).join(" and "))
}

test "a choice needs one approved option" {
  expect elected("AGPL-3 or mit or Apache-2") == "mit"
  expect elected("AGPL-3 or SSPL") is none
}

test "a combination needs them all" {
  expect elected("MIT and Apache-2") == "MIT and Apache-2"
  expect elected("MIT and AGPL-3") is none
  expect elected("MIT or GPL-2 and AGPL-3") == "MIT"
  expect elected("MIT or GPL-2, and AGPL-3") is none
}

test "a name that only resembles an approved one isn't approved" {
  expect elected(each("GPL-2+", "GPL", "MIT-0", "Apache-2.0 with Commons Clause")) is none
  expect elected("GPL-2 with Font exception", list: "gpl-2 WITH font exception") is not none
}

test "an empty list approves nothing" { expect elected("MIT", list: "") is none }

test "the list can't hold an expression" {
  expect parse("MIT\n" + each("GPL-2 or GPL-3", "ISC, Zlib")) fails Malformed { line: 2, .. }
}

// The rest compares a License field's verdict with a slow model, which splits a list of tokens at
// its loosest operator. The model calls none of the program's code.
table Token    | spellings: [Str] {
  a            | ["A-1", "a-1.0", "A-1.0.0"]
  b            | ["B+", "b+", "B+"]
  c            | ["C with X", "c WITH x", "C With X"]
  both         | ["and", "AND", "And"]
  either       | ["or", "OR", "oR"]
  comma_both   | [", and", ",AND", ", And"]
  comma_either | [", or", ",OR", ", Or"]
  open         | ["(", "(", "("]
  close        | [")", ")", ")"]
}

const name_tokens: [Token] = [:a, :b, :c]
const loosest_first: [Token] = [:comma_both, :comma_either, :either, :both]

// Returns none if the tokens aren't an expression.
fn model_allows(tokens: [Token], approved: [Token]) -> Bool? {
  for operator in loosest_first {
    var depth = 0
    for at, token in tokens {
      if token == :open { depth += 1 }
      if token == :close { depth -= 1 }
      if token != operator or depth != 0 { continue }
      left = try model_allows(tokens[..at], approved)
      right = try model_allows(tokens[at + 1..], approved)
      return if operator is :both | :comma_both { left and right } else { left or right }
    }
  }

  if tokens.first() == :open and tokens.last() == :close {
    return model_allows(tokens[1..tokens.size - 1], approved)
  }

  // Several words in a row are one name, which no list here has.
  if tokens.is_empty() or not tokens.all(token => name_tokens.has(token)) { return none }
  tokens.size == 1 and approved.has(tokens[0])
}

fn policy_of(approved: [Token]) -> Policy {
  parse(approved.map(name => name.spellings[0]).join("\n"))
}

test "every run of up to five tokens is read as the model reads it, or refused as it is" {
  list = policy_of([:a])
  alphabet = Token.all.filter(token => token != :c)
  for size in 0..=5 {
    for number in 0..alphabet.size.pow(size) {
      tokens = List.filled_by(size, at => alphabet[number / alphabet.size.pow(at) % alphabet.size])
      text = tokens.map(token => token.spellings[0]).join(" ")
      is_allowed = licenses.parse(text).map(expression => list.elect(expression) is not none)
      expect (text, is_allowed) == (text, model_allows(tokens, [:a]))
    }
  }
}

test "every run of up to five tokens means the same with \"and/or\" as with \"and\"" {
  spelling = each("and/or", "AND/OR", "And/oR")
  words = ["A-1", "with", "later", "and", "or", ",", "(", ")"]
  for size in 1..=5 {
    for number in 0..words.size.pow(size) {
      plain = List.filled_by(size, at => words[number / words.size.pow(at) % words.size]).join(" ")
      if not plain.contains("and") { continue }
      text = plain.replace("and", spelling)
      expect (text, licenses.parse(text)) == (text, licenses.parse(plain))
      expect parse("MIT\n{text}") fails Malformed { line: 2, .. }
    }
  }
}

type OneOfThree = Int where 0 <= it < 3
type OneOfFour = Int where 0 <= it < 4
type Fold = unfolded | before_operator | after_operator | both_sides

// An operator, and the name that follows it.
data Link {
  operator: OneOfFour,
  spelling: OneOfThree,
  fold: Fold,
  opens: Bool,
  name: OneOfThree,
  closes: Bool,
}

type Links = List<Link> where it.size <= 20

test "a License field is approved as the model says, however it's spelled and folded" (
  first: OneOfThree,
  links: Links,
) {
  var tokens: List<Token> = [name_tokens[first]]
  var title = Text(name_tokens[first].spellings[0])
  var depth = 0, has_folded_choice = false
  for link in links {
    (operator, name) = (loosest_first[link.operator], name_tokens[link.name])
    title.add(if link.fold is :before_operator | :both_sides { "\n " } else { " " })
    if operator is :either | :comma_either and title.has('\n') { has_folded_choice = true }
    title.add(operator.spellings[link.spelling])
    title.add(if link.fold is :after_operator | :both_sides { "\n\t" } else { " " })
    tokens.push(operator)
    if link.opens {
      depth += 1
      title.add("(")
      tokens.push(:open)
    }

    title.add(name.spellings[link.spelling])
    tokens.push(name)
    if link.closes and depth > 0 {
      depth -= 1
      title.add(")")
      tokens.push(:close)
    }
  }

  tokens.grow_by(depth, :close)
  title.add(")".repeat(depth))
  for (below, text) in [("", ""), ("\n .\n Text", "Text"), ("\n Text", "Text")] {
    field = "License: {title}{below}"
    is_readable = not (has_folded_choice and below == "\n Text")
    release = release_of("a.c", "Format: 1.0\n{field}\n\nFiles: *\n{field}\n\n{field}")
    expect release.document.stanzas[0].text == text

    // A stand-alone stanza approves nothing, so its text is never lost to this rule.
    expect release.document.definitions[0].license is :stated(_)
    for bits in 0..8 {
      approved = name_tokens.filter(name => ((bits >> Int(name)) & 1) == 1)
      expected = is_readable and model_allows(tokens, approved) == true
      result = audit.audit(release, policy_of(approved))
      expect (result.groups[0].ruling.is_approved(), result.package.ruling.is_approved())
        == (expected, expected)
    }
  }
}

test "parentheses may nest 199 deep, and deeper ones are never approved" {
  depth = each(199, 200)
  release =
    release_of("a.c", "Files: *\nLicense: {"A-1 and (".repeat(depth)}A-1{")".repeat(depth)}")
  verdict = audit.audit(release, policy_of([:a])).groups[0].ruling.verdict
  expect if depth < 200 { verdict is :approved(_) } else { verdict is :unreadable_license }
}

type Prose = you | may | pay

// What a sentence about licenses is made of.
type Word = plain(Prose) | token(Token, spelling: OneOfThree) | comma
data Phrase { word: Word, starts_line: Bool }
type Phrases = List<Phrase> where it.size <= 8

fn Phrase.written(self) -> Text {
  spelled = match @word {
    :plain(prose) => " {prose.name}"
    :token(token, spelling) => " {token.spellings[spelling]}"
    :comma => ","
  }

  if @starts_line { "\n {spelled}" } else { spelled }
}

test "no sentence under a license that's off the list gets it approved" (
  first: Prose,
  second: Prose,
  rest: Phrases,
  listed: OneOfThree,
) {
  list = policy_of(name_tokens)
  sentence = "{first.name} {second.name}" + rest.map(phrase => phrase.written()).join("")
  for opening in ["", "With ", "And ", "Or ", "And/or ", ", or "] {
    for ending in [".", " or {name_tokens[listed].spellings[0]}\n terms."] {
      release = release_of("a.c", "Files: *\nLicense: Closed\n {opening}{sentence} {ending}")
      expect not audit.audit(release, list).is_usable()
    }
  }
}

test "no wording that's right under a license that's off the list gets it approved" (
  phrases: Phrases,
  listed: OneOfThree,
) {
  list = policy_of(name_tokens)
  name = name_tokens[listed].spellings[0]
  middle = phrases.map(phrase => phrase.written()).join("")
  for opening in [
    "Or {name}",
    ", or {name}",
    "With X or {name}",
    "Or\n .\n {name}",
    "Or ({name})",
  ] {
    field = "License: Closed\n {opening}{middle}\n if you\n pay us"
    result = audit.audit(release_of("a.c", "Format: 1.0\n{field}\n\nFiles: *\n{field}"), list)
    expect not result.groups[0].ruling.is_approved() and not result.package.ruling.is_approved()
  }
}

test "a version \"or later\" is one name, wherever a name can be" (
  first: OneOfThree,
  links: Links,
) {
  var tokens: List<Token> = [name_tokens[first]]
  for link in links {
    tokens.extend([loosest_first[link.operator], name_tokens[link.name]])
  }

  title = tokens.map(token => token.spellings[0]).join(" ")
  for later in ["B or later", "B OR Newer", "B or higher", "B or any later version"] {
    expression = licenses.parse(title.replace("B+", later)) else panic("it's valid")
    expect (parse("A-1\nB").elect(expression) is not none) == model_allows(tokens, [:a])
    expect (parse("A-1\n{later}").elect(expression) is not none) == model_allows(tokens, [:a, :b])
  }
}
