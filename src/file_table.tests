// Compares the whole audit, from the documents' text to the table, with a slow model of the spec.
// The model calls none of the program's code.
import time { Date }
import ./changes { Baseline }
import ./helpers { glob_matches, release_of }
import ./notice
import ./policy
import ./review_list
import ./waivable
import ./waiver_file { Grant, WaiverFile }
import ./waivers { Waivers }

// In sorted order.
table File | path: Str {
  top      | "a.c"
  header   | "b.h"
  nested   | "lib/a.c"
  deep     | "lib/x/b.h"
  accented | "é.c"
}

table Glob   | text: Str {
  everything | "*"
  sources    | "*.c"
  short      | "?.c"
  exact      | "a.c"
  library    | "lib/*"
  inner      | "lib/?.c"
  spanning   | "l*b.h"
  folder     | "lib"
  any_folder | "*/x/*"
  any_header | "*/b.h"
}

type Named = a | b | c

// Two formulas with the same `meaning` are the same license.
table Formula | text: Str       | meaning: Int {
  only_a      | "A"             | 1
  only_b      | "B"             | 2
  a_or_b      | "A or B"        | 3
  b_or_a      | "b OR a"        | 3
  a_and_b     | "A and B"       | 4
  and_first   | "A or B and C"  | 5
  or_first    | "A or B, and C" | 6
  unreadable  | "A or"          | 7
}

data Rule { glob: Glob, second_glob: Glob?, formula: Formula, is_anns: Bool }

// Each edit turns the accepted release into the next.
type Edit = toggle(File) | reword(Named) | append(Rule) | prepend(Rule) | drop_last | refold

data Model { files: List<File>, rules: List<Rule>, reworded: List<Named>, is_refolded: Bool }

fn Model.apply(edit self, step: Edit) {
  match step {
    :toggle(file) => if @files.find(file) is some(at) {
      _ = @files.remove(at)
    } else {
      @files.push(file)
    }
    :reword(name) => @reworded.push(name)
    :append(rule) => @rules.push(rule)
    :prepend(rule) => @rules.insert(0, rule)
    :drop_last => _ = @rules.pop()
    :refold => @is_refolded = not @is_refolded
  }
}

// Each rule takes 5 lines.
fn Model.copyright(self) -> Text {
  var text = ""
  for rule in @rules {
    text.add("Files: {rule.glob.text}\n {(rule.second_glob else rule.glob).text}\n")
    text.add(
      "Copyright: {if @is_refolded { 2027 } else { 2026 }} {if rule.is_anns { "Ann" } else { "Bo" }}\n"
    )
    text.add("License: {rule.formula.text}\n\n")
  }

  for name in Named.all {
    gap = if @is_refolded { "\n .\n  " } else { " " }
    text.add(
      "License: {name.name}\n You{gap}{if @reworded.has(name) { "must" } else { "may" }}\n\n"
    )
  }

  text
}

fn Model.release(self) -> Release {
  release_of(@files.map(file => file.path).join(" "), @copyright())
}

fn Model.governing(self, file: File) -> Int? {
  var found: Int? = none
  for index, rule in @rules {
    for glob in [rule.glob, rule.second_glob else rule.glob] {
      if glob_matches(glob.text.char_list(), file.path.char_list()) { found = index }
    }
  }

  found
}

// The license, the holder, and which of the licenses that it names are reworded.
fn Model.terms(self, file: File) -> (Int, Bool, List<Named>)? {
  rule = @rules[try @governing(file)]
  names: List<Named> = match rule.formula {
    :only_a => [:a]
    :only_b => [:b]
    :a_or_b | :b_or_a | :a_and_b => [:a, :b]
    :and_first | :or_first => [:a, :b, :c]
    :unreadable => []
  }

  (rule.formula.meaning, rule.is_anns, names.filter(name => @reworded.has(name)))
}

fn is_allowed(formula: Formula, a: Bool, b: Bool, c: Bool) -> Bool {
  match formula {
    :only_a => a
    :only_b => b
    :a_or_b | :b_or_a => a or b
    :a_and_b => a and b
    :and_first => a or (b and c)
    :or_first => (a or b) and c
    :unreadable => false
  }
}

fn expected_row(file: File, before: Model, now: Model, approved: [Named]) -> List<Text> {
  index = now.governing(file)
  formula = index.map(at => now.rules[at].formula)
  is_approved = formula is some(stated)
    and is_allowed(stated, approved.has(:a), approved.has(:b), approved.has(:c))
  terms = now.terms(file)
  change = if before.files.has(file) {
    if before.terms(file) == terms { "unchanged" } else { "changed" }
  } else if terms is none or before.files.any(known => before.terms(known) == terms) {
    "new file"
  } else {
    "new file and terms"
  }

  [
    file.path,
    index.map(at => "{5 * at + 1}") else "",
    formula.map(stated => "{stated.text}") else "",
    if is_approved { "yes" } else { "no" },
    change,
    if is_approved and change is "unchanged" | "new file" { "no" } else { "yes" },
  ]
}

test "the audit agrees with a model" (
  left_out: File,
  rules: List<Rule>,
  reworded: List<Named>,
  edits: List<Edit>,
  approved: List<Named>,
) {
  before = Model {
    files: File.all.filter(file => file != left_out),
    rules,
    reworded,
    is_refolded: false,
  }

  var now = copy before
  for step in edits { now.apply(step) }
  if now.files.is_empty() {
    expect now.release() fails _
    return
  }

  release = now.release()
  list = policy.parse(approved.map(name => name.name).join("\n"))
  baseline = Baseline.new(before.release())
  result = audit.audit(release, list, baseline)
  files = File.all.filter(file => now.files.has(file))
  expect csv.rows(render(release, result), ',')[1..]
    == files.map(file => expected_row(file, before, now, approved))

  // The other reports agree with it, and list no file twice.
  (_, flagged) = review_list.render(release, result, baseline).cut_text("Files that need review\n=")
  (flagged_section, _) = (flagged else "").cut_text("\n=")
  notice_text = notice.render(release, result)
  for file in File.all {
    is_listed = now.files.has(file)
    needs_review = is_listed and expected_row(file, before, now, approved).last() == "yes"
    line = "    {file.path}\n"
    expect flagged_section.count(line) == if needs_review { 1 } else { 0 }
    expect notice_text.count(line) == if is_listed { 1 } else { 0 }
  }
}

type Day = Int where 1 <= it <= 3

// A waiver is for the stanza that governs the file.
type Event = change(Edit) | waive(File, until: Day) | accept
type Events = List<Event> where it.size <= 12

// What the model remembers of a file's latest waiver.
data Promise { terms: (Int, Bool, List<Named>)?, until: Day }

fn date_of(day: Day) -> Date { Date.of(2027, 6, day) else panic("it's a date") }

test "waivers agree with a model, whatever is edited, waived and accepted in between" (
  base: Rule,
  rules: List<Rule>,
  events: Events,
  is_a_approved: Bool,
  today: Day,
) {
  approved: List<Named> = if is_a_approved { [:a] } else { [] }
  list = policy.parse(if is_a_approved { "A" } else { "" })
  var now = Model {
    files: File.all.filter(file => file != :deep),
    rules: [Rule { ..base, glob: :everything }] + rules.first_items(2),
    reworded: [],
    is_refolded: false,
  }

  var before = copy now, saved = WaiverFile(), promises = Map<File, Promise>()
  for event in events {
    match event {
      :change(step) => now.apply(step)
      :accept => before = now
      :waive(file, until) => {
        stanza = now.governing(file) else continue
        governed = now.files.filter(other => now.governing(other) == stanza)
        formula = now.rules[stanza].formula
        if formula == :unreadable
            or is_allowed(formula, is_a_approved, false, false)
            or governed.is_empty() {
          expect waivable.scope_of(now.release(), list, Size(stanza)) fails _
          continue
        }

        scope = waivable.scope_of(now.release(), list, Size(stanza))
        saved.add(
          Grant { by: "Dana", reason: "Why", until: date_of(until), scope },
          now.copyright(),
        )
        for other in governed { promises[other] = Promise { terms: now.terms(other), until } }
      }
    }

    if now.files.is_empty() { return }  // Such a list is refused.
    release = now.release()
    baseline = Baseline.new(before.release())
    given = Waivers(waiver_file.decode(saved.encode(), release.document).1, date_of(today))
    result = audit.audit(release, list, baseline, given)
    rows = File.all.filter(file => now.files.has(file)).map(file => {
      var row = expected_row(file, before, now, approved)
      if promises.get(file) is some(latest)
          and latest.terms == now.terms(file)
          and today <= latest.until {
        row[3] = "waived"
        row[5] = if row[4] is "unchanged" | "new file" { "no" } else { "yes" }
      }

      row
    })

    expect csv.rows(render(release, result), ',')[1..] == rows
    expect_reports_agree(
      rows,
      review_list.render(release, result, baseline, given),
      notice.render(release, result),
    )
  }
}

fn expect_reports_agree(rows: [List<Text>], review_text: Str, notice_text: Str) {
  waived_section = (review_text.cut_text("Waivers in use\n=").1 else "").cut_text("\n=").0
  entries = notice_text.split_text("\nFiles:\n").list()
  expect notice_text.contains("DRAFT") == rows.any(row => row[3] == "no")
  for row in rows {
    line = "    {row[0]}\n"
    expect waived_section.count(line) == if row[3] == "waived" { 1 } else { 0 }
    is_called_unapproved = entries
      .filter(entry => entry.contains(line))
      .map(entry => entry.contains("aren't approved") or entry.contains("declares no"))
    expect is_called_unapproved == [row[3] == "no"]
  }
}

// The gap is written before and after each path, each approved name and each word of a title.
fn table_with(gap: Char) -> Text {
  files = "{gap}a.c{gap}\n{gap}lib/{gap}\n{gap}./lib/b.c{gap}\n"
  title = "A{gap}\n {gap}and{gap}\n {gap}B{gap}with{gap}X\n {gap}exception{gap}"
  copyright = "Files: *.c\nLicense: {gap}A{gap}\n\nFiles: lib/*\nLicense: {title}\n Text"
  list = policy.parse("{gap}A{gap}\n{gap}# and no other\n")
  release = release_of(files, copyright)
  render(release, audit.audit(release, list))
}

test "any character that looks blank counts as a space in a name or around a path" {
  expected = """
    file,stanza_line,license,approved,terms,needs_review
    a.c,1,A,yes,,no
    lib/b.c,4,A and B with X exception,no,,yes

    """

  for code in 0..0x10000 {
    gap = Char.of(u32(code)) else continue
    if gap is '\n' | '\r' or not "{gap}".is_blank() { continue }
    expect (gap, table_with(gap)) == (gap, expected)
  }
}
