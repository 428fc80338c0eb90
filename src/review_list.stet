// Writes the list that a reviewer works through.
import ./audit { Audit, Group, Release, Verdict }
import ./layout { heading, indented, printable }

pub fn render(release: Release, result: Audit) -> Text {
  var output = "License review of {release.document.package_title()}\n{summary(result)}\n"

  flagged = result.groups.filter(group => group.needs_review())
  if not flagged.is_empty() { output.add(heading("Files that need review")) }
  for group in flagged {
    output.add("\n{describe_stanza(release, group)}\n")
    if problem(group.verdict) is some(reason) { output.add("  - {reason}\n") }
    output.add("  {group.paths.size.with_noun("file", "files")}:\n")
    for path in group.paths { output.add(indented(path, 4)) }
  }

  printable(output)
}

pub fn summary(result: Audit) -> Text {
  total = result.count_files(_ => true)
  unapproved = result.count_files(group => not group.is_approved())
  flagged = result.count_files(group => group.needs_review())
  "{total.with_noun("file", "files")}: {unapproved} not approved, {flagged} to review."
}

fn describe_stanza(release: Release, group: Group) -> Text {
  terms = release.document.terms(group.stanza) else return "No stanza"
  "Stanza at line {terms.line}: {terms.label()}"
}

fn problem(verdict: Verdict) -> Text? {
  match verdict {
    :approved(_) => none
    :uncovered => "Not approved: the copyright document doesn't cover these files."
    :no_license => "Not approved: the stanza names no license."
    :unreadable_license => "Not approved: the first line of its License field can't be read."
    :unapproved(unlisted) =>
      "Not approved: the list doesn't have {unlisted.map(name => name.written).join(", ")}."
  }
}
