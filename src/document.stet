// A copyright document, and the stanza in it that governs a file.
import ./file_names { Pattern }
import ./glossary { Glossary }
import ./stanzas { Malformed, Stanza }
import ./terms { Terms, collapse_spaces }

pub data FilesStanza { patterns: List<Pattern>, terms: Terms }

pub data Document {
  package_name: Text? = none,
  header: Terms,  // These are about the package as a whole, and cover no file.
  stanzas: List<FilesStanza> = [],
  definitions: List<Terms> = [],  // the other stanzas, which give the wording of a license
}

pub fn parse(text: Str) -> Document {
  var document = Document { header: Terms.read(Stanza { line: 1 }) }
  for index, stanza in stanzas.parse(text) {
    if index == 0 {
      document.package_name =
        stanza.fields.get("upstream-name").map(field => collapse_spaces(field.text()))
    }

    terms = Terms.read(stanza)
    if stanza.fields.get("files") is some(files) {
      document.stanzas.push(FilesStanza {
        patterns: read_patterns(files.text(), stanza.line),
        terms,
      })
    } else if index == 0 and is_header(stanza) {
      document.header = terms
    } else {
      document.definitions.push(terms)
    }
  }

  texts = Glossary.new(document)
  texts.add_wordings(edit document.header)
  for edit stanza in document.stanzas { texts.add_wordings(edit stanza.terms) }

  document
}

fn is_header(first: Stanza) -> Bool {
  first.fields.has("format") or first.fields.has("upstream-name") or not first.fields.has("license")
}

fn read_patterns(field: Str, line: Int) -> List<Pattern> {
  if field.is_blank() {
    fail Malformed { line, message: "the stanza's Files field is empty" }
  }

  field.words().map(word => Pattern.parse(word) else fail Malformed {
    line,
    message: "in the pattern {word}, a backslash has to come before *, ? or a backslash",
  })
}

pub fn Document.package_title(self) -> Text { @package_name else "an unnamed package" }

pub fn Document.terms(self, stanza: Size?) -> read Terms? { @stanzas[try stanza].terms }

// This can only be known if both documents name their package.
pub fn Document.is_other_package(self, other: Document) -> Bool {
  @package_name is some(ours)
    and other.package_name is some(theirs)
    and not ours.equals_no_case_ascii(theirs)
}

spec fn FilesStanza.covers(self, path: Str) -> Bool {
  any pattern in @patterns { pattern.matches(path) }
}

// The rule, in the spec's words. `governor` is an index into `stanzas`.
spec fn Document.is_governor(self, governor: Size?, path: Str) -> Bool {
  index = governor else return every stanza in @stanzas { not stanza.covers(path) }
  index < @stanzas.size
    and @stanzas[index].covers(path)
    and every later in index + 1..@stanzas.size { not @stanzas[later].covers(path) }
}

// Returns the index of the stanza that governs a file, or none if the file is uncovered.
pub fn Document.governor(self, path: Str) -> Size? {
  claim @is_governor(result, path)

  @stanzas.find_last_where(stanza => stanza.patterns.any(pattern => pattern.matches(path)))
}
