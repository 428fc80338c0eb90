// Writes the combined notice: who holds each file, under what license, and each wording once.
import ./audit { Audit, Group, Release }
import ./layout { heading, indented, joining_keeps_paths, lists, path_lines, printable }
import ./terms { Fingerprint, Terms, Wording }

// Numbers the wordings in the order in which they're first cited.
type Appendix { numbers: Map<Fingerprint, Int> = Map(), text: Text = "" }

pub fn render(release: Release, result: Audit) -> Text { printable(compose(release, result)) }

fn compose(release: Release, checked: Audit) -> Text {
  // Every file is in the notice.
  claim every group in checked.groups {
    every path in group.paths { lists(result, path) }
  }

  var opening = "Notices for {release.document.package_title()}\n", appendix = Appendix {}
  if not checked.is_usable() { opening.add("\nDRAFT: this release isn't all approved.\n") }

  header = release.document.header
  if not header.is_empty() {
    opening.add(heading("The package as a whole") + "\n" + describe(header, edit appendix))
  }

  opening.add(heading("Files"))
  files = describe_files(release, checked.groups, edit appendix)
  texts = if appendix.text.is_empty() { Text() } else { heading("License texts") + appendix.text }
  opening + files + texts
}

fn describe_files(release: Release, groups: [Group], edit appendix: Appendix) -> Text {
  claim every group in groups {
    every path in group.paths { lists(result, path) }
  }

  var output = ""
  entries = groups.group_by(group => (group.stanza, group.ruling.is_waived()))
  for _, alike in entries {
    invariant every group in groups {
      _rest.has((group.stanza, group.ruling.is_waived()))
        or every path in group.paths { lists(output, path) }
    }

    entry = describe_entry(release, alike, edit appendix)
    proof joining_keeps_paths(output, entry)
    output.add(entry)
  }

  output
}

// The groups have one stanza, and either all or none of them are waived.
fn describe_entry(release: Release, groups: [Group], edit appendix: Appendix) -> Text {
  claim every group in groups {
    every path in group.paths { lists(result, path) }
  }

  files = path_lines(groups.flat_map(group => group.paths).sorted())
  terms = describe_group(release, groups[0], edit appendix)
  proof joining_keeps_paths("\nFiles:\n", files)
  proof joining_keeps_paths("\nFiles:\n" + files, terms)
  "\nFiles:\n" + files + terms
}

fn describe_group(release: Release, group: Group, edit appendix: Appendix) -> Text {
  terms = release.document.terms(group.stanza)
    else return "The vendor declares no copyright or license for these files.\n"
  var output = describe(terms, edit appendix)
  if group.ruling.is_waived() { return output }
  :approved(elected) = group.ruling.verdict else return output + "These files aren't approved.\n"
  if elected.size < terms.names().size {
    output.add("Used under: {elected.map(name => name.written).join(" and ")}\n")
  }

  output
}

fn describe(terms: Terms, edit appendix: Appendix) -> Text {
  var output = ""
  if not terms.copyright.is_empty() { output.add("Copyright:\n" + indented(terms.copyright, 4)) }
  if not terms.other_fields.is_empty() { output.add("Notes:\n" + indented(terms.other_fields, 4)) }
  if terms.license is not :unstated { output.add("License: {terms.label()}\n") }
  citations = terms.wordings.map(wording => "[{appendix.cite(wording.value)}]")
  if not citations.is_empty() { output.add("Text: {citations.join(" ")}\n") }
  for name in terms.unworded { output.add("The vendor gives no text for {name.written}.\n") }
  output
}

fn Appendix.cite(edit self, wording: Wording) -> Int {
  if @numbers.get(wording.fingerprint) is some(known) { return known }
  number = @numbers.size + 1
  @numbers[wording.fingerprint] = number
  @text.add("\n[{number}] {wording.title}\n\n{indented(wording.text, 4)}")
  number
}
