// Reads a document of field-and-value stanzas.

// A mistake that makes a whole input unusable.
pub data Malformed { line: Int, message: Text }

pub data Field {
  name: Text,  // in lower case
  first_line: Text,
  more_lines: List<Text> = [],  // the folded lines, without their leading space
}

pub data Stanza { line: Int, is_first: Bool = false, fields: Map<Text, Field> = Map() }

pub fn Field.text(self) -> Text { ([@first_line] + @more_lines).join("\n").trim() }

// Damage is refused and not skipped, since a lost line could be the one that restricts a file.
pub fn parse(document: Str) -> List<Stanza> {
  var stanzas = List<Stanza>(), open_field: Text? = none
  for index, line in document.lines() {
    line_number = index + 1
    if line.trim_end().has('\r') {
      fail Malformed { line: line_number, message: "expected LF or CR LF, but found a bare CR" }
    }

    if line.starts_with("#") { continue }
    if line.is_blank() {
      open_field = none
    } else if line.starts_with(" ") or line.starts_with("\t") {
      name = open_field else fail Malformed {
        line: line_number,
        message: "an indented line continues no field (write an empty line of text as \" .\")",
      }

      stanzas[stanzas.size - 1].fields[name].more_lines.push(unfold(line))
    } else {
      field = parse_field(line, line_number)
      if open_field is none {
        stanzas.push(Stanza { line: line_number, is_first: stanzas.is_empty() })
      }

      edit stanza = stanzas[stanzas.size - 1]
      open_field = field.name
      stanza.add(field, line_number)
    }
  }

  stanzas
}

// Real documents repeat Comment. Any other repeat probably means that two stanzas ran together.
fn Stanza.add(edit self, take field: Field, line: Int) {
  if not @fields.has(field.name) {
    @fields[field.name] = field
  } else if field.name == "comment" {
    @fields["comment"].more_lines.push(field.first_line)
  } else {
    fail Malformed { line, message: "the stanza has a second {field.name} field" }
  }
}

const name_characters = ascii_set_where(c => c is '!'..='~')

fn parse_field(line: Str, line_number: Int) -> Field {
  (name, rest) = line.cut(':')
  if rest is some(value) and not name.is_empty() and name.skip(0, name_characters) == name.size {
    return Field { name: name.lower_ascii(), first_line: value.trim() }
  }

  fail Malformed { line: line_number, message: "expected \"Field: value\" or an indented line" }
}

// A lone period stands for an empty line.
fn unfold(line: Str) -> Str {
  if line.trim() == "." { "" } else { line[1..].trim_end() }
}
