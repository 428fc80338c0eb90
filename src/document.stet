// A copyright document, and the stanza in it that governs a file.
import ./coverage { Coverage, Entry }
import ./glossary { Glossary }
import ./stanzas { Malformed, Stanza }
import ./terms { Terms, collapse_spaces, is_header }
import ./wording_rules { is_all_worded, same_texts_apply }
import ./patterns { Pattern }

pub data Document {
  package_name: Text? = none,
  header: Terms,  // These are about the package as a whole, and cover no file.
  stanzas: List<Terms> = [],  // those that have a Files field
  coverage: Coverage = Coverage.new(),  // their patterns
  definitions: List<Terms> = [],  // the other stanzas, which give the wording of a license
}

pub fn parse(text: Str) -> Document {
  claim if succeeds { is_all_worded(result) }

  var document = Document { header: Terms.read(Stanza { line: 1 }) }
  for stanza in stanzas.parse(text) {
    if stanza.is_first
        and stanza.fields.get("upstream-name") is some(name)
        and not name.text().is_empty() {
      document.package_name = collapse_spaces(name.text())
    }

    terms = Terms.read(stanza)
    if stanza.fields.get("files") is some(files) {
      for pattern in read_patterns(files.text(), stanza.line) {
        document.coverage.add(Entry { stanza: document.stanzas.size, pattern })
      }

      document.stanzas.push(terms)
    } else if is_header(stanza) {
      document.header = terms
    } else {
      document.definitions.push(terms)
    }
  }

  with_wordings(document)
}

fn with_wordings(take document: Document) -> Document {
  claim is_all_worded(result)

  texts = Glossary.new(document)
  spec bare = document
  texts.add_wordings(edit document.header)
  for edit stanza in document.stanzas { texts.add_wordings(edit stanza) }

  proof same_texts_apply(document, bare)
  document
}

fn read_patterns(field: Str, line: Int) -> List<Pattern> {
  if field.is_blank() {
    fail Malformed { line, message: "the stanza's Files field is empty" }
  }

  field.words().map(word => Pattern.parse(word) else fail Malformed {
    line,
    message: "in the pattern {word}, a backslash has to come before *, ? or a backslash",
  })
}

pub fn Document.package_title(self) -> Text { @package_name else "an unnamed package" }

pub fn Document.terms(self, stanza: Size?) -> read Terms? { @stanzas[try stanza] }

// This can only be known if both documents name their package.
pub fn Document.is_other_package(self, other: Document) -> Bool {
  @package_name is some(ours)
    and other.package_name is some(theirs)
    and not ours.equals_no_case_ascii(theirs)
}

pub fn Document.governor(self, path: Str) -> Size? { @coverage.governor(path) }

// Returns the Files stanza that begins on this line.
pub fn Document.stanza_at(self, line: Int) -> Size? {
  @stanzas.find_where(terms => terms.line == line)
}
