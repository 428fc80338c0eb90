// Writes the combined notice: who holds each file, under what license, and each wording once.
import ./audit { Audit, Group, Release }
import ./layout { heading, indented, printable }
import ./terms { Fingerprint, Terms, Wording }

// Numbers the wordings in the order in which they're first cited.
type Appendix { numbers: Map<Fingerprint, Int> = Map(), text: Text = "" }

pub fn render(release: Release, result: Audit) -> Text {
  var output = "Notices for {release.document.package_title()}\n", appendix = Appendix {}
  if not result.is_approved() { output.add("\nDRAFT: this release isn't all approved.\n") }

  header = release.document.header
  if not header.is_empty() {
    output.add(heading("The package as a whole") + "\n" + describe(header, edit appendix))
  }

  output.add(heading("Files"))
  for _, groups in result.groups.group_by(group => group.stanza) {
    output.add("\nFiles:\n")
    for path in groups.flat_map(group => group.paths).sorted() { output.add(indented(path, 4)) }
    output.add(describe_group(release, groups[0], edit appendix))
  }

  if not appendix.text.is_empty() { output.add(heading("License texts") + appendix.text) }
  printable(output)
}

fn describe_group(release: Release, group: Group, edit appendix: Appendix) -> Text {
  terms = release.document.terms(group.stanza)
    else return "The vendor declares no copyright or license for these files.\n"
  var output = describe(terms, edit appendix)
  :approved(elected) = group.verdict else return output + "These files aren't approved.\n"
  if elected.size < terms.names().size {
    output.add("Used under: {elected.map(name => name.written).join(" and ")}\n")
  }

  output
}

fn describe(terms: Terms, edit appendix: Appendix) -> Text {
  var output = ""
  if not terms.copyright.is_empty() { output.add("Copyright:\n" + indented(terms.copyright, 4)) }
  if not terms.other_fields.is_empty() { output.add("Notes:\n" + indented(terms.other_fields, 4)) }
  if terms.license is not :unstated { output.add("License: {terms.label()}\n") }
  citations = terms.wordings.map(wording => "[{appendix.cite(wording.value)}]")
  if not citations.is_empty() { output.add("Text: {citations.join(" ")}\n") }
  for name in terms.unworded { output.add("The vendor gives no text for {name.written}.\n") }
  output
}

fn Appendix.cite(edit self, wording: Wording) -> Int {
  if @numbers.get(wording.fingerprint) is some(known) { return known }
  number = @numbers.size + 1
  @numbers[wording.fingerprint] = number
  @text.add("\n[{number}] {wording.title}\n\n{indented(wording.text, 4)}")
  number
}
