// Writes the list that a reviewer works through.
import ./audit { Audit, Group, Package, Release, Verdict }
import ./changes { Baseline, Change }
import ./layout { heading, indented, joining_keeps_paths, lists, path_lines, printable }
import ./loose_ends { Kind, LooseEnd, targets_to_show }
import ./redline { redline }
import ./rewording { Edit, words_in }
import ./targets { Targets }
import ./terms { Terms }
import ./waiver_file { Grant, Waiver }
import ./waivers { Standing, Waivers }

type Writer {
  text: Text,

  // Each edit of a license's wording is shown once, however many stanzas it affects.
  edit_numbers: Map<(Text, Text, Text), Int> = Map(),
  edits: Text = "",
}

pub fn render(
  release: Release,
  result: Audit,
  baseline: Baseline?,
  waivers: Waivers? = none,
) -> Text {
  printable(compose(release, result, baseline, waivers))
}

fn compose(release: Release, checked: Audit, baseline: Baseline?, waivers: Waivers?) -> Text {
  // Every file that needs review is in the list.
  claim every group in checked.groups {
    if group.needs_review() {
      every path in group.paths { lists(result, path) }
    }
  }

  var writer = Writer {
    text: "License review of {release.document.package_title()}\n{summary(checked)}\n",
  }

  if checked.package.needs_review() {
    writer.add_package(release, checked.package, baseline, waivers)
  }

  flagged = checked.groups.filter(group => group.needs_review())
  if not flagged.is_empty() { writer.text.add(heading("Files that need review")) }
  for done, group in flagged {
    invariant every earlier in flagged[..done] {
      every path in earlier.paths { lists(writer.text, path) }
    }

    writer.add_group(release, group, baseline, waivers)
  }

  opening = replace(edit writer.text, "")
  closing = closing_sections(writer, release, checked, baseline, waivers)
  proof joining_keeps_paths(opening, closing)
  opening + closing
}

fn closing_sections(
  take writer: Writer,
  release: Release,
  result: Audit,
  baseline: Baseline?,
  waivers: Waivers?,
) -> Text {
  writer.add_loose_ends(release, result.loose_ends, baseline)
  if waivers is some(given) { writer.add_waivers_in_use(result, given) }
  routine = result.groups.filter(group => group.change == :added and not group.needs_review())
  writer.add_paths(
    "New files under accepted terms",
    routine.flat_map(group => group.paths).sorted(),
  )
  writer.add_paths("Removed files", result.removed_paths)

  // This comes first, but the loose ends may have added to it.
  edits = if writer.edits.is_empty() {
    Text()
  } else {
    heading("Changes of wording") + writer.edits
  }

  edits + writer.text
}

fn Writer.add_loose_ends(edit self, release: Release, ends: [LooseEnd], baseline: Baseline?) {
  if ends.is_empty() { return }
  @text.add(heading("Loose ends in the copyright document") + "\n")
  shown = targets_to_show(ends, release)

  // The pattern that each pair of stanzas was first compared for.
  var compared = Map<(Size, Size), Text>()
  for end in ends {
    files = if end.kind is :idle_pattern(idle, cause) and shown.get(idle) is some(found) {
      mention(found, cause is :new_files(_))
    } else {
      Text()
    }

    @add_reason("Stanza at line {end.line}: {explain(end.kind)}{files}")
    accepted = baseline else continue
    :idle_pattern(entry, :changed_terms(before)) = end.kind else continue

    start = @text.size
    if compared.get((before, entry.stanza)) is some(pattern) {
      @add_reason("Its terms changed, as shown above for {pattern}")
    } else {
      @add_differences(accepted.terms(before), release.document.stanzas[entry.stanza])
      compared[(before, entry.stanza)] = entry.pattern.text
    }

    reasons = indented(@text[start..].trim_suffix("\n"), 2)
    @text.truncate(start)
    @text.add(reasons)
  }
}

pub fn summary(result: Audit) -> Text {
  total = result.count_files(_ => true)
  unapproved = result.count_files(group => not group.is_usable()).with_commas()
  waived = result.count_files(group => group.is_waived()).with_commas()
  flagged = result.count_files(group => group.needs_review()).with_commas()
  changed = result.count_files(group => group.change is some(:changed(_))).with_commas()
  added =
    result.count_files(group => group.change is some(:added | :added_on_new_terms)).with_commas()
  removed = result.removed_paths.size.with_commas()
  comparison = if result.groups.all(group => group.change is none) {
    "Not compared with an accepted release."
  } else {
    "Since the accepted release: {changed} changed terms, {added} new, {removed} removed."
  }

  waived_part = if result.has_waivers { " {waived} waived," } else { "" }
  var lines: List<Text> = [
    "{total.with_noun("file", "files")}: {unapproved} not approved,{waived_part} {flagged} to review.",
    comparison,
  ]

  if result.package.needs_review() { lines.push("The package as a whole needs review.") }
  if not result.loose_ends.is_empty() {
    lines.push(
      "The copyright document has {result.loose_ends.size.with_noun("loose end", "loose ends")} to review."
    )
  }

  lines.join("\n")
}

fn Writer.add_package(
  edit self,
  release: Release,
  package: Package,
  baseline: Baseline?,
  waivers: Waivers?,
) {
  header = release.document.header
  @text.add(heading("The package as a whole") + "\nHeader: {header.label()}\n")
  if package.verdict is some(verdict) { @add_verdict(verdict, package.waiver, waivers) }
  accepted = baseline else return
  earlier = accepted.release.document
  if package.is_renamed {
    @add_reason("The accepted release is of another package, {earlier.package_title()}.")
  }

  @add_differences(earlier.header, header)
}

fn Writer.add_group(
  edit self,
  release: Release,
  group: Group,
  baseline: Baseline?,
  waivers: Waivers?,
) {
  claim every path in group.paths { lists(@text, path) }
  claim every path: Text {
    if lists(old @text, path) { lists(@text, path) }
  }

  terms = release.document.terms(group.stanza)
  title = terms.map(now => "Stanza at line {now.line}: {now.label()}") else "No stanza"
  @text.add("\n{title}\n")
  @add_verdict(group.verdict, group.waiver, waivers)
  if baseline is some(accepted) and group.change is some(change) {
    @add_change(change, terms, accepted)
  }

  @text.add("  {group.paths.size.with_noun("file", "files")}:\n")
  @text.add(path_lines(group.paths))
}

fn Writer.add_verdict(edit self, verdict: Verdict, latest: Standing?, waivers: Waivers?) {
  is_waived = latest is some(standing) and standing.holds()
  if not is_waived and problem(verdict) is some(reason) { @add_reason(reason) }
  if latest is some(standing) and waivers is some(given) {
    @add_reason(explain_waiver(standing, given.all[standing.waiver].grant))
  }
}

fn explain_waiver(standing: Standing, grant: Grant) -> Text {
  by = one_line(grant.by)
  lapsed = "The waiver by {by} no longer holds"
  match (standing.is_expired, standing.has_changed_terms) {
    (false, false) => "Waived by {by}, until {grant.until}."
    (true, false) => "{lapsed}: it expired after {grant.until}."
    (false, true) => "{lapsed}: the terms changed."
    (true, true) => "{lapsed}: it expired after {grant.until}, and the terms changed."
  }
}

fn Writer.add_waivers_in_use(edit self, result: Audit, waivers: Waivers) {
  waived = result.groups.filter(group => group.is_waived()).group_by(group => group.waiver)
  if waived.is_empty() and not result.package.is_waived() { return }
  @text.add(heading("Waivers in use"))
  if result.package.waiver is some(standing) and standing.holds() {
    @add_waiver(standing, waivers.all[standing.waiver])
    @text.add("  It waives the header.\n")
  }

  for latest, groups in waived {
    standing = latest else panic("a waived file has a waiver")
    @add_waiver(standing, waivers.all[standing.waiver])
    paths = groups.flat_map(group => group.paths).sorted()
    @text.add("  {paths.size.with_noun("file", "files")}:\n{path_lines(paths)}")
  }
}

fn Writer.add_waiver(edit self, standing: Standing, waiver: Waiver) {
  @text.add("\nUnder {waiver.terms.label()}\n")
  @add_reason(explain_waiver(standing, waiver.grant))
  @add_reason("Reason: {one_line(waiver.grant.reason)}")
}

// So that a name or a reason can't pass for a heading or a path.
fn one_line(text: Str) -> Text { text.lines().join(" ") }

fn problem(verdict: Verdict) -> Text? {
  match verdict {
    :approved(_) => none
    :uncovered => "Not approved: the copyright document doesn't cover these files."
    :no_license => "Not approved: the stanza names no license."
    :unreadable_license => "Not approved: its License field's title can't be read."
    :unapproved(unlisted) =>
      "Not approved: the list doesn't have {unlisted.map(name => name.written).join(", ")}."
  }
}

fn explain(kind: Kind) -> Text {
  match kind {
    :idle_pattern(entry, _) => "the pattern {entry.pattern.text} governs no file."
    :no_wording(name) => "the document has no text for {name.written}."
    :stray_stanza(_) => "it has no Files field, and doesn't read as the text of a license in use."
  }
}

// The path comes last, with no period that could pass for a part of it.
fn mention(found: Targets, are_new: Bool) -> Text {
  Targets { count, first } = found
  noun = if are_new { "new file" } else { "file" }
  lead = if count == 1 { "" } else { "starting with " }
  " It points at {count.with_noun(noun, "{noun}s")}, {lead}{first}"
}

fn Writer.add_change(edit self, change: Change, terms: Terms?, accepted: Baseline) {
  claim (old @text).bytes.is_prefix_of(@text)

  match (change, terms) {
    (:unchanged, _) => @add_reason("The terms are as they were in the accepted release.")
    (:changed(none), _) => {
      @add_reason("No stanza covered these files in the accepted release.")
      if terms is some(now) { @add_wording_edits(none, now) }
    }
    (:changed(some(before)), none) =>
      @add_reason("The license was {accepted.terms(before).label()}.")
    (:changed(some(before)), some(now)) => @add_differences(accepted.terms(before), now)
    (:added, _) | (:added_on_new_terms, none) => @add_reason("These files are new.")
    (:added_on_new_terms, some(now)) => if accepted.nearest_stanza(now) is some(nearest) {
      @add_reason("These files are new, and differ from accepted ones under this license.")
      @add_differences(accepted.terms(nearest), now)
    } else {
      @add_reason("These files are new, and no accepted file was under this license.")
      @add_wording_edits(none, now)
    }
  }
}

fn Writer.add_differences(edit self, before: Terms, now: Terms) {
  differences = before.differences(now)
  if differences.license { @add_reason("The license was {before.label()}.") }
  if differences.wording { @add_wording_edits(before, now) }
  if differences.holders {
    @add_reason("The copyright changed:")
    @text.add(indented(redline(before.copyright, now.copyright), 6))
  }

  if differences.other_fields {
    @add_reason("The stanza's notes changed:")
    @text.add(indented(redline(before.other_fields, now.other_fields), 6))
  }
}

fn Writer.add_wording_edits(edit self, before: Terms?, now: Terms) {
  claim (old @text).bytes.is_prefix_of(@text)

  for change in rewording.edits(before, now) {
    verb = if change.is_new { "is new" } else { "changed" }
    @add_reason("The wording of {change.wording().title} {verb}. See [{@cite_edit(change)}].")
  }
}

fn Writer.cite_edit(edit self, change: Edit) -> Int {
  wording = change.wording()
  key = ("{wording.license_key}", words_in(change.removed), words_in(change.added))
  if @edit_numbers.get(key) is some(known) { return known }
  number = @edit_numbers.size + 1
  @edits.add("\n[{number}] {wording.title}\n{indented(redline(key.1, key.2), 4)}")
  @edit_numbers[key] = number
  number
}

fn Writer.add_reason(edit self, reason: Str) { @text.add("  - {reason}\n") }

fn Writer.add_paths(edit self, title: Str, paths: [Text]) {
  if paths.is_empty() { return }
  @text.add(heading(title) + "\n" + path_lines(paths))
}
