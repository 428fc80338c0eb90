// Compares the whole audit, from the documents' text to the table, with a slow model of the spec.
// The model calls none of the program's code.
import ./changes { Baseline }
import ./helpers { glob_matches, release_of }
import ./notice
import ./policy
import ./review_list

// In sorted order.
table File | path: Str {
  top      | "a.c"
  header   | "b.h"
  nested   | "lib/a.c"
  deep     | "lib/x/b.h"
  accented | "é.c"
}

table Glob   | text: Str {
  everything | "*"
  sources    | "*.c"
  short      | "?.c"
  exact      | "a.c"
  library    | "lib/*"
  inner      | "lib/?.c"
  spanning   | "l*b.h"
  folder     | "lib"
  any_folder | "*/x/*"
  any_header | "*/b.h"
}

type Named = a | b | c

// Two formulas with the same `meaning` are the same license.
table Formula | text: Str       | meaning: Int {
  only_a      | "A"             | 1
  only_b      | "B"             | 2
  a_or_b      | "A or B"        | 3
  b_or_a      | "b OR a"        | 3
  a_and_b     | "A and B"       | 4
  and_first   | "A or B and C"  | 5
  or_first    | "A or B, and C" | 6
  unreadable  | "A or"          | 7
}

data Rule { glob: Glob, second_glob: Glob?, formula: Formula, is_anns: Bool }

// Each edit turns the accepted release into the next.
type Edit = toggle(File) | reword(Named) | append(Rule) | prepend(Rule) | drop_last | refold

data Model { files: List<File>, rules: List<Rule>, reworded: List<Named>, is_refolded: Bool }

fn Model.apply(edit self, step: Edit) {
  match step {
    :toggle(file) => if @files.find(file) is some(at) {
      _ = @files.remove(at)
    } else {
      @files.push(file)
    }
    :reword(name) => @reworded.push(name)
    :append(rule) => @rules.push(rule)
    :prepend(rule) => @rules.insert(0, rule)
    :drop_last => _ = @rules.pop()
    :refold => @is_refolded = not @is_refolded
  }
}

// Each rule takes 5 lines.
fn Model.release(self) -> Release {
  var text = ""
  for rule in @rules {
    text.add("Files: {rule.glob.text}\n {(rule.second_glob else rule.glob).text}\n")
    text.add(
      "Copyright: {if @is_refolded { 2027 } else { 2026 }} {if rule.is_anns { "Ann" } else { "Bo" }}\n"
    )
    text.add("License: {rule.formula.text}\n\n")
  }

  for name in Named.all {
    gap = if @is_refolded { "\n .\n  " } else { " " }
    text.add(
      "License: {name.name}\n You{gap}{if @reworded.has(name) { "must" } else { "may" }}\n\n"
    )
  }

  release_of(@files.map(file => file.path).join(" "), text)
}

fn Model.governing(self, file: File) -> Int? {
  var found: Int? = none
  for index, rule in @rules {
    for glob in [rule.glob, rule.second_glob else rule.glob] {
      if glob_matches(glob.text.char_list(), file.path.char_list()) { found = index }
    }
  }

  found
}

// The license, the holder, and which of the licenses that it names are reworded.
fn Model.terms(self, file: File) -> (Int, Bool, List<Named>)? {
  rule = @rules[try @governing(file)]
  names: List<Named> = match rule.formula {
    :only_a => [:a]
    :only_b => [:b]
    :a_or_b | :b_or_a | :a_and_b => [:a, :b]
    :and_first | :or_first => [:a, :b, :c]
    :unreadable => []
  }

  (rule.formula.meaning, rule.is_anns, names.filter(name => @reworded.has(name)))
}

fn is_allowed(formula: Formula, a: Bool, b: Bool, c: Bool) -> Bool {
  match formula {
    :only_a => a
    :only_b => b
    :a_or_b | :b_or_a => a or b
    :a_and_b => a and b
    :and_first => a or (b and c)
    :or_first => (a or b) and c
    :unreadable => false
  }
}

fn expected_row(file: File, before: Model, now: Model, approved: [Named]) -> List<Text> {
  index = now.governing(file)
  formula = index.map(at => now.rules[at].formula)
  is_approved = formula is some(stated)
    and is_allowed(stated, approved.has(:a), approved.has(:b), approved.has(:c))
  terms = now.terms(file)
  change = if before.files.has(file) {
    if before.terms(file) == terms { "unchanged" } else { "changed" }
  } else if terms is none or before.files.any(known => before.terms(known) == terms) {
    "new file"
  } else {
    "new file and terms"
  }

  [
    file.path,
    index.map(at => "{5 * at + 1}") else "",
    formula.map(stated => "{stated.text}") else "",
    if is_approved { "yes" } else { "no" },
    change,
    if is_approved and change is "unchanged" | "new file" { "no" } else { "yes" },
  ]
}

test "the audit agrees with a model" (
  left_out: File,
  rules: List<Rule>,
  reworded: List<Named>,
  edits: List<Edit>,
  approved: List<Named>,
) {
  before = Model {
    files: File.all.filter(file => file != left_out),
    rules,
    reworded,
    is_refolded: false,
  }

  var now = copy before
  for step in edits { now.apply(step) }
  if now.files.is_empty() {
    expect now.release() fails _
    return
  }

  release = now.release()
  list = policy.parse(approved.map(name => name.name).join("\n"))
  baseline = Baseline.new(before.release())
  result = audit.audit(release, list, baseline)
  files = File.all.filter(file => now.files.has(file))
  expect csv.rows(render(release, result), ',')[1..]
    == files.map(file => expected_row(file, before, now, approved))

  // The other reports agree with it, and list no file twice.
  (_, flagged) = review_list.render(release, result, baseline).cut_text("Files that need review\n=")
  (flagged_section, _) = (flagged else "").cut_text("\n=")
  notice_text = notice.render(release, result)
  for file in File.all {
    is_listed = now.files.has(file)
    needs_review = is_listed and expected_row(file, before, now, approved).last() == "yes"
    line = "    {file.path}\n"
    expect flagged_section.count(line) == if needs_review { 1 } else { 0 }
    expect notice_text.count(line) == if is_listed { 1 } else { 0 }
  }
}

// The gap is written before and after each path, each approved name and each word of a title.
fn table_with(gap: Char) -> Text {
  files = "{gap}a.c{gap}\n{gap}lib/{gap}\n{gap}./lib/b.c{gap}\n"
  title = "A{gap}\n {gap}and{gap}\n {gap}B{gap}with{gap}X\n {gap}exception{gap}"
  copyright = "Files: *.c\nLicense: {gap}A{gap}\n\nFiles: lib/*\nLicense: {title}\n Text"
  list = policy.parse("{gap}A{gap}\n{gap}# and no other\n")
  release = release_of(files, copyright)
  render(release, audit.audit(release, list))
}

test "any character that looks blank counts as a space in a name or around a path" {
  expected = """
    file,stanza_line,license,approved,terms,needs_review
    a.c,1,A,yes,,no
    lib/b.c,4,A and B with X exception,no,,yes

    """

  for code in 0..0x10000 {
    gap = Char.of(u32(code)) else continue
    if gap is '\n' | '\r' or not "{gap}".is_blank() { continue }
    expect (gap, table_with(gap)) == (gap, expected)
  }
}
