// What one stanza says about the files that it covers.
import ./licenses { Expression, Name }
import ./stanzas { Field, Stanza }

pub type License = unstated | unreadable | stated(Expression)

pub data Terms {
  line: Int,
  license: License,
  license_title: Text,  // as the vendor wrote it
  text: Text,           // the lines below the title
  copyright: Text,
  other_fields: Text,
  wordings: List<Frozen<Wording>> = [],  // from the whole document, sorted by fingerprint
  unworded: List<Name> = [],  // the licenses that it names, and that the document never spells out
}

// The text of a license. Two fingerprints are equal if only the spacing and folding differ.
pub data Wording { title: Text, text: Text, fingerprint: Text }

pub fn Terms.label(self) -> Str {
  if @license_title.is_empty() { "(no license named)" } else { @license_title }
}

pub fn Terms.is_empty(self) -> Bool {
  @license is :unstated and @copyright.is_empty() and @other_fields.is_empty()
}

pub fn Terms.names(self) -> List<Name> {
  if @license is :stated(expression) { expression.names() } else { [] }
}

// The same for two stanzas if they name the same licenses, and join them in the same way.
pub fn Terms.license_key(self) -> Text {
  if @license is :stated(expression) { expression.key() } else { @license_title }
}

pub fn Terms.read(stanza: Stanza) -> Terms {
  (license_title, text) =
    stanza.fields.get("license").map(field => split_license(field)) else (Text(), Text())
  license = if licenses.parse(license_title) is some(expression) {
    License.stated(expression)
  } else if license_title.is_empty() and text.is_empty() {
    License.unstated
  } else {
    License.unreadable
  }

  Terms {
    line: stanza.line,
    license,
    license_title,
    text,
    copyright: stanza.fields.get("copyright").map(field => field.text()) else "",
    other_fields: other_fields(stanza),
  }
}

// The format ends the title at the first line break. But if a vendor folds "and Proprietary" onto
// the next line, it mustn't pass for wording.
fn split_license(field: Field) -> (Text, Text) {
  var title = copy field.first_line, text_start = 0
  for line in field.more_lines {
    if not is_joining_word(title.words().last()) and not is_joining_word(line.words().first()) {
      break
    }

    title.add(" {line}")
    text_start += 1
  }

  (collapse_spaces(title), field.more_lines[text_start..].join("\n").trim_chars("\n"))
}

fn is_joining_word(word: Str?) -> Bool {
  word is some("and" | "or" | "with" | "AND" | "OR" | "WITH" | ",")
}

// Fields that are read elsewhere, or that only say where the package came from.
const known_fields: [Str] = [
  "files",
  "license",
  "copyright",
  "format",
  "source",
  "upstream-name",
  "upstream-contact",
]

fn other_fields(stanza: Stanza) -> Text {
  names = stanza.fields.keys().filter(name => not known_fields.has(name)).sorted()
  names.map(name => "{name}: {stanza.fields[name].text()}").join("\n")
}

pub fn collapse_spaces(text: Str) -> Text { text.words().list().join(" ") }
