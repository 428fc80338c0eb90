// Writes a spreadsheet with a row for every file, whether or not it needs review.
import csv
import ./audit { Audit, Release }
import ./changes { Change }
import ./layout { printable }

pub fn render(release: Release, result: Audit) -> Text {
  var rows = List<List<Text>>()
  for group in result.groups {
    terms = release.document.terms(group.stanza)
    answers: List<Text> = [
      terms.map(governing => "{governing.line}") else "",
      terms.map(governing => printable(governing.license_title)) else "",
      if group.ruling.is_waived() { "waived" } else { yes_or_no(group.ruling.is_approved()) },
      change_word(group.change),
      yes_or_no(group.needs_review()),
    ]

    for path in group.paths { rows.push([printable(path)] + answers) }
  }

  rows.sort()

  // This writer keeps a spreadsheet from running a vendor's file name as a formula.
  var writer = csv.Writer.for_people(',', line_ending: :lf)
  writer.write_row(["file", "stanza_line", "license", "approved", "terms", "needs_review"])
  for row in rows { writer.write_row(row) }
  writer.take_text()
}

fn yes_or_no(answer: Bool) -> Text {
  if answer { "yes" } else { "no" }
}

table change_word(change: Change?) -> Text {
  none                      => ""
  some(:unchanged)          => "unchanged"
  some(:changed(_))         => "changed"
  some(:added)              => "new file"
  some(:added_on_new_terms) => "new file and terms"
}
