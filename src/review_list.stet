// Writes the list that a reviewer works through.
import ./audit { Audit, Group, Release, Ruling, Verdict }
import ./changes { Baseline, Change }
import ./coverage { Entry }
import ./layout { heading, indented, joining_keeps_paths, lists, path_lines, printable }
import ./loose_ends { Kind, LooseEnd, targets_to_show }
import ./redline { redline }
import ./rewording { Edit, words_in }
import ./targets { Targets }
import ./terms { Terms }
import ./waiver_file { Grant, Waiver }
import ./waivers { Standing, Waivers }

// An audit, and what it was made from.
data Review {
  release: read Release,
  checked: read Audit,
  baseline: read Baseline?,
  waivers: read Waivers?,
}

// Numbers the changes of wording in the order in which they're first cited, so that each is shown
// once, however many stanzas it affects.
type Appendix { numbers: Map<(Text, Text, Text), Int> = Map(), text: Text = "" }

// An item of a list. `words` are the changed words to show under it.
data Reason { line: Text, words: Text? }

fn Reason.new(take line: Text, take words: Text? = none) -> Reason { Reason { line, words } }

pub fn render(
  release: Release,
  checked: Audit,
  baseline: Baseline?,
  waivers: Waivers? = none,
) -> Text {
  printable(Review { release, checked, baseline, waivers }.compose())
}

fn Review.compose(self) -> Text {
  // Every file that needs review is in the list.
  claim every group in @checked.groups {
    if group.needs_review() {
      every path in group.paths { lists(result, path) }
    }
  }

  // These three cite changes of wording, so the appendix is complete only after them.
  var appendix = Appendix {}
  package = @package_section(edit appendix)
  files = @files_section(edit appendix)
  ends = @loose_ends_section(edit appendix)

  title = "License review of {@release.document.package_title()}\n{summary(@checked)}\n"
  title
    + package
    + files
    + section("Changes of wording", appendix.text)
    + ends
    + @waivers_section()
    + paths_section("New files under accepted terms", routine_additions(@checked))
    + paths_section("Removed files", @checked.removed_paths)
}

pub fn summary(checked: Audit) -> Text {
  total = checked.count_files(_ => true)
  unapproved = checked.count_files(group => not group.ruling.is_usable()).with_commas()
  waived = checked.count_files(group => group.ruling.is_waived()).with_commas()
  flagged = checked.count_files(group => group.needs_review()).with_commas()
  changed = checked.count_files(group => group.change is some(:changed(_))).with_commas()
  added =
    checked.count_files(group => group.change is some(:added | :added_on_new_terms)).with_commas()
  removed = checked.removed_paths.size.with_commas()
  comparison = if checked.groups.all(group => group.change is none) {
    "Not compared with an accepted release."
  } else {
    "Since the accepted release: {changed} changed terms, {added} new, {removed} removed."
  }

  waived_part = if checked.has_waivers { " {waived} waived," } else { "" }
  var lines: List<Text> = [
    "{total.with_noun("file", "files")}: {unapproved} not approved,{waived_part} {flagged} to review.",
    comparison,
  ]

  if checked.package.needs_review() { lines.push("The package as a whole needs review.") }
  if not checked.loose_ends.is_empty() {
    lines.push(
      "The copyright document has {checked.loose_ends.size.with_noun("loose end", "loose ends")} to review."
    )
  }

  lines.join("\n")
}

fn Review.package_section(self, edit appendix: Appendix) -> Text {
  package = @checked.package
  if not package.needs_review() { return "" }
  header = @release.document.header
  var reasons = @explain_ruling(package.ruling)
  if @baseline is some(accepted) {
    earlier = accepted.release.document
    if package.is_renamed {
      reasons.push(Reason("The accepted release is of another package, {earlier.package_title()}."))
    }

    reasons.append(explain_differences(earlier.header, header, edit appendix))
  }

  section("The package as a whole", "\nHeader: {header.label()}\n{bullets(reasons)}")
}

fn Review.files_section(self, edit appendix: Appendix) -> Text {
  claim every group in @checked.groups {
    if group.needs_review() {
      every path in group.paths { lists(result, path) }
    }
  }

  flagged = @checked.groups.filter(group => group.needs_review())
  if flagged.is_empty() { return "" }
  var output = heading("Files that need review")
  for done, group in flagged {
    invariant every earlier in flagged[..done] {
      every path in earlier.paths { lists(output, path) }
    }

    entry = @describe_group(group, edit appendix)
    output.add(entry)
  }

  output
}

fn Review.describe_group(self, group: Group, edit appendix: Appendix) -> Text {
  claim every path in group.paths { lists(result, path) }

  terms = @release.document.terms(group.stanza)
  title = terms.map(now => "Stanza at line {now.line}: {now.label()}") else "No stanza"
  var reasons = @explain_ruling(group.ruling)
  if @baseline is some(accepted) and group.change is some(change) {
    reasons.append(explain_change(change, terms, accepted, edit appendix))
  }

  "\n{title}\n{bullets(reasons)}" + counted_paths(group.paths)
}

fn Review.loose_ends_section(self, edit appendix: Appendix) -> Text {
  ends = @checked.loose_ends
  if ends.is_empty() { return "" }
  shown = targets_to_show(ends, @release)
  var output = heading("Loose ends in the copyright document") + "\n"

  // The pattern that each pair of stanzas was first compared for.
  var compared = Map<(Size, Size), Text>()
  for end in ends {
    output.add(bullets([Reason("Stanza at line {end.line}: {explain_end(end.kind, shown)}")]))
    accepted = @baseline else continue
    :idle_pattern(entry, :changed_terms(before)) = end.kind else continue
    reasons: List<Reason> = if compared.get((before, entry.stanza)) is some(pattern) {
      [Reason("Its terms changed, as shown above for {pattern}")]
    } else {
      compared[(before, entry.stanza)] = entry.pattern.text
      now = @release.document.stanzas[entry.stanza]
      explain_differences(accepted.terms(before), now, edit appendix)
    }

    output.add(bullets(reasons, margin: 4))
  }

  output
}

fn Review.waivers_section(self) -> Text {
  given = @waivers else return ""
  var output = ""
  if @checked.package.ruling.waiver is some(standing) and standing.holds() {
    output.add(describe_waiver(standing, given) + "  It waives the header.\n")
  }

  waived =
    @checked.groups.filter(group => group.ruling.is_waived()).group_by(group => group.ruling.waiver)
  for latest, groups in waived {
    standing = latest else panic("a waived file has a waiver")
    output.add(describe_waiver(standing, given))
    output.add(counted_paths(groups.flat_map(group => group.paths).sorted()))
  }

  section("Waivers in use", output)
}

fn describe_waiver(standing: Standing, waivers: Waivers) -> Text {
  Waiver { grant, terms } = waivers.all[standing.waiver]
  reasons = [Reason(explain_waiver(standing, grant)), Reason("Reason: {one_line(grant.reason)}")]
  "\nUnder {terms.label()}\n{bullets(reasons)}"
}

fn routine_additions(checked: Audit) -> List<Text> {
  routine = checked.groups.filter(group => group.change == :added and not group.needs_review())
  routine.flat_map(group => group.paths).sorted()
}

fn Review.explain_ruling(self, ruling: Ruling) -> List<Reason> {
  var reasons = List<Reason>()
  if not ruling.is_waived() and problem(ruling.verdict) is some(line) { reasons.push(Reason(line)) }
  if ruling.waiver is some(standing) and @waivers is some(given) {
    reasons.push(Reason(explain_waiver(standing, given.all[standing.waiver].grant)))
  }

  reasons
}

fn problem(verdict: Verdict) -> Text? {
  match verdict {
    :approved(_) => none
    :uncovered => "Not approved: the copyright document doesn't cover these files."
    :no_license => "Not approved: the stanza names no license."
    :unreadable_license => "Not approved: its License field's title can't be read."
    :unapproved(unlisted) =>
      "Not approved: the list doesn't have {unlisted.map(name => name.written).join(", ")}."
  }
}

fn explain_waiver(standing: Standing, grant: Grant) -> Text {
  by = one_line(grant.by)
  lapsed = "The waiver by {by} no longer holds"
  match (standing.is_expired, standing.has_changed_terms) {
    (false, false) => "Waived by {by}, until {grant.until}."
    (true, false) => "{lapsed}: it expired after {grant.until}."
    (false, true) => "{lapsed}: the terms changed."
    (true, true) => "{lapsed}: it expired after {grant.until}, and the terms changed."
  }
}

// So that a name or a reason can't pass for a heading or a path.
fn one_line(text: Str) -> Text { text.lines().join(" ") }

fn explain_end(kind: Kind, shown: Map<Entry, Targets>) -> Text {
  match kind {
    :idle_pattern(entry, cause) => {
      files = shown.get(entry).map(found => mention(found, cause is :new_files(_))) else ""
      "the pattern {entry.pattern.text} governs no file.{files}"
    }
    :no_wording(name) => "the document has no text for {name.written}."
    :stray_stanza(_) => "it has no Files field, and doesn't read as the text of a license in use."
  }
}

// The path comes last, with no period that could pass for a part of it.
fn mention(found: Targets, are_new: Bool) -> Text {
  Targets { count, first } = found
  noun = if are_new { "new file" } else { "file" }
  lead = if count == 1 { "" } else { "starting with " }
  " It points at {count.with_noun(noun, "{noun}s")}, {lead}{first}"
}

fn explain_change(
  change: Change,
  terms: Terms?,
  accepted: Baseline,
  edit appendix: Appendix,
) -> List<Reason> {
  match (change, terms) {
    (:unchanged, _) => [Reason("The terms are as they were in the accepted release.")]
    (:changed(none), _) => [Reason("No stanza covered these files in the accepted release.")]
      + (terms.map(now => explain_wording(none, now, edit appendix)) else [])
    (:changed(some(before)), none) => [Reason("The license was {accepted.terms(before).label()}.")]
    (:changed(some(before)), some(now)) =>
      explain_differences(accepted.terms(before), now, edit appendix)
    (:added, _) | (:added_on_new_terms, none) => [Reason("These files are new.")]
    (:added_on_new_terms, some(now)) => if accepted.nearest_stanza(now) is some(nearest) {
      [Reason("These files are new, and differ from accepted ones under this license.")]
        + explain_differences(accepted.terms(nearest), now, edit appendix)
    } else {
      [Reason("These files are new, and no accepted file was under this license.")]
        + explain_wording(none, now, edit appendix)
    }
  }
}

fn explain_differences(before: Terms, now: Terms, edit appendix: Appendix) -> List<Reason> {
  differences = before.differences(now)
  var reasons = List<Reason>()
  if differences.license { reasons.push(Reason("The license was {before.label()}.")) }
  if differences.wording { reasons.append(explain_wording(before, now, edit appendix)) }
  if differences.holders {
    reasons.push(Reason("The copyright changed:", redline(before.copyright, now.copyright)))
  }

  if differences.other_fields {
    words = redline(before.other_fields, now.other_fields)
    reasons.push(Reason("The stanza's notes changed:", words))
  }

  reasons
}

fn explain_wording(before: Terms?, now: Terms, edit appendix: Appendix) -> List<Reason> {
  rewording.edits(before, now).map(change => {
    verb = if change.is_new { "is new" } else { "changed" }
    Reason("The wording of {change.wording().title} {verb}. See [{appendix.cite(change)}].")
  })
}

fn Appendix.cite(edit self, change: Edit) -> Int {
  wording = change.wording()
  key = ("{wording.license_key}", words_in(change.removed), words_in(change.added))
  if @numbers.get(key) is some(known) { return known }
  number = @numbers.size + 1
  @text.add("\n[{number}] {wording.title}\n{indented(redline(key.1, key.2), 4)}")
  @numbers[key] = number
  number
}

fn bullets(reasons: [Reason], margin: Size = 2) -> Text {
  var output = ""
  for reason in reasons {
    output.add("{" ".repeat(margin)}- {reason.line}\n")
    if reason.words is some(words) { output.add(indented(words, margin + 4)) }
  }

  output
}

fn counted_paths(paths: [Text]) -> Text {
  claim every path in paths { lists(result, path) }

  "  {paths.size.with_noun("file", "files")}:\n" + path_lines(paths)
}

fn paths_section(title: Str, paths: [Text]) -> Text {
  if paths.is_empty() { "" } else { section(title, "\n" + path_lines(paths)) }
}

fn section(title: Str, body: Str) -> Text {
  if body.is_empty() { "" } else { heading(title) + body }
}
