import ./audit
import ./changes { Baseline }
import ./helpers { Comparison, compare, glob_matches, release_of }
import ./policy
import ./review_list

const everything = "Files: *\nLicense: MIT\n Text\n\n"

// A loose end's kind, with what it's about as the vendor wrote it.
type Found = idle_pattern(Text) | no_wording(Text) | stray_stanza

fn kinds(files: Str, copyright: Str) -> List<Found> {
  new_since(none, release_of(files, copyright)).map(end => match end.kind {
    :idle_pattern(entry, _) => Found.idle_pattern(entry.pattern.text)
    :no_wording(name) => Found.no_wording(name.written)
    :stray_stanza(_) => Found.stray_stanza
  })
}

test "a pattern that misses its files is found" {
  copyright = everything + "Files: vendor/ z.[ch] ok\nLicense: Closed\n Pay us."
  expect kinds("vendor/a.c z.c ok", copyright)
    == [:idle_pattern("vendor/"), :idle_pattern("z.[ch]")]
}

test "a pattern that a later stanza overrides is found" {
  expect kinds("vendor/a.c", "Files: vendor/*\nLicense: Closed\n\n" + everything)
    == [:idle_pattern("vendor/*")]
}

test "a license with no wording is found once" {
  expect kinds("a b", "Files: a\nLicense: X\n\nFiles: b\nLicense: X") == [:no_wording("X")]
}

test "a stanza that applies to nothing is found" {
  stray = each("File: a\nCopyright: Bo\nLicense: MIT", "License: Closed\n Pay us.", "Comment: No")
  expect kinds("a", everything + stray) == [:stray_stanza]
  notes = each("", "\nComment: See above", "\nLicense-Reference: COPYING")
  expect kinds("a", everything + "License: MIT\n More text" + notes).is_empty()
}

test "a loose end that was accepted comes up again only if it changes" {
  copyright = everything + "Files: debian/*\nLicense: GPL-2\n\nLicense: Unused\n Text"
  accepted = Baseline.new(release_of("a", copyright))
  expect new_since(accepted, release_of("a b", "Format: 1.0\n\n" + copyright)).is_empty()
  edited = each(copyright.replace("GPL-2", "Closed"), copyright + " and more")
  expect new_since(accepted, release_of("a", edited)).size == 1
}

test "a pattern for the package's top points at every file, and one with an escape at its own" {
  (pattern, count) = each((".", 3), ("./", 3), ("/", 3), ("./lib/.", 1), (`\*`, 1), (`lib\\`, 0))
  release = release_of("a lib/b */c", everything + "Files: {pattern}\nLicense: Closed")
  ends = new_since(none, release)
  expect ends.size == 1
  expect targets_to_show(ends, release).values().sum(found => found.count) == count
}

test "an accepted stray stanza comes up again if its holders or notes change" {
  copyright = everything + "File: a\nCopyright: Bo\nLicense: MIT\nComment: Free"
  edited = each(copyright.replace("Bo", "Cy"), copyright.replace("Free", "Paid"))
  expect new_since(Baseline.new(release_of("a", copyright)), release_of("a", edited)).size == 1
}

// What review.txt says after its summary, if the only file is a.
fn report_after(before: Str, now: Str) -> Text {
  Comparison { checked, report } = compare(release_of("a", before), release_of("a", now), "MIT")
  expect checked.groups.all(group => not group.needs_review())
  report.cut_text("\n\n").1 else ""
}

test "any change to an idle pattern's terms is shown, wherever they're written" {
  wording = each("\n You may", "\n\nLicense: ISC\n You may", "\n\nFiles: *\nLicense: ISC\n You may")
  copyright = "Files: x\nCopyright: 2020 Bo\nComment: Free\nLicense: ISC{wording}\n\n{everything}"
  expect report_after(copyright, copyright.replace("2020", "2020-2027")) == ""
  (from, to, shown) = each(
    ("may", "may not", "The wording of ISC changed. See [1].\n"),
    ("ISC", "Zlib", "The license was ISC.\n"),
    ("Bo", "Cy", "The copyright changed:\n        2020 [-Bo-]\{+Cy+}\n"),
    ("Free", "Paid", "The stanza's notes changed:\n        comment: [-Free-]\{+Paid+}\n"),
  )

  report = report_after(copyright, copyright.replace(from, to))
  expect report.contains("the pattern x governs no file.\n    - {shown}")
  expect report.count("You may\{+ not+}") == if from == "may" { 1 } else { 0 }
}

test "of several accepted stanzas with an idle pattern, each is compared with its own" {
  copyright = everything
    + ["Ann", "Bo", "Cy"]
      .map(holder => "Files: x\nCopyright: {holder}\nLicense: ISC\n {holder} may\n\n")
      .join("")
  edited = copyright.replace("Bo may", "Bo may not").replace("Cy may", "Cy must")
  expect report_after(copyright, edited).ends_with("""
    =

      - Stanza at line 10: the pattern x governs no file.
        - The wording of ISC changed. See [1].
      - Stanza at line 15: the pattern x governs no file.
        - The wording of ISC changed. See [2].

    """)

  // One more is compared with the first.
  expect report_after(copyright, copyright + "Files: x\nCopyright: Di\nLicense: ISC\n Ann may")
    .ends_with("[-Ann-]\{+Di+}\n")
}

test "a stanza's change is shown once, however many of its patterns are idle" {
  copyright = everything + "Files: x y\nCopyright: Bo\nLicense: ISC"
  expect report_after(copyright, copyright.replace("Bo", "Cy").replace("x y", "x new y"))
    .ends_with("""
        - Stanza at line 5: the pattern x governs no file.
          - The copyright changed:
              [-Bo-]\{+Cy+}
        - Stanza at line 5: the pattern new governs no file.
        - Stanza at line 5: the pattern y governs no file.
          - Its terms changed, as shown above for x

      """)
}

test "the text of the header's license isn't a stray" {
  expect kinds("a", "Format: 1.0\nLicense: ISC\n\n{everything}License: ISC\n Text").is_empty()
}

// Fields that no license's text has.
table Foreign | line: Str {
  file        | "File: a"
  path        | "Path: a"
  holder      | "Copyright: Bo"
  format      | "Format: 1.0"
  old_format  | "Format-Specification: dep5"
  name        | "Upstream-Name: inner"
  contact     | "Upstream-Contact: Bo"
  source      | "Source: https://example.org"
}

test "a stanza that's more than a license's text is the header or a loose end" (
  first: Foreign,
  others: List<Foreign>,
  has_text: Bool,
) {
  fields = Foreign.all.filter(field => field == first or others.has(field))
  for title in ["MIT", "MIT and Closed", "Closed"] {
    stanza = fields.map(field => "{field.line}\n").join("")
      + "License: {title}\n{if has_text { " Pay us.\n" } else { "" }}\n"
    expect release_of("a", stanza + everything).document.header.license_title == title
    expect kinds("a", everything + stanza) == [:stray_stanza]
    expect kinds("a", "Format: 1.0\n\n" + stanza + everything) == [:stray_stanza]
  }
}

test "the header's license needs a text too" {
  expect kinds("a", "Format: 1.0\nLicense: ISC\n\n" + everything) == [:no_wording("ISC")]
}

test "the text of an exception isn't the text of its license" {
  copyright = "Files: *\nLicense: GPL-2 with Font exception\n\nLicense: Font exception\n Extra"
  expect kinds("a", copyright) == [:no_wording("GPL-2 with Font exception")]
}

// The rest compares what review.txt says of patterns with a slow model, which calls none of the
// program's code. The files are in path order.
const model_files: [Str] = ["a.c", "lib.c", "lib/a.c", "lib/x/b.h", "lib/x/x/a.c", "x", "x/lib/b.h"]

table Glob     | text: Str {
  everything   | "*"
  sources      | "*.c"
  exact        | "lib/a.c"
  name         | "lib"
  folder       | "lib/"
  contents     | "lib/*"
  inner_folder | "lib/?/"
  any_folder   | "*/"
  any_name     | "*/x"
  any_contents | "*/x/*"
  file_too     | "x"
}

type Globs = List<Glob> where 1 <= it.size <= 3

// What a stanza says, in three lines. Two with the same `meaning` have the same terms.
table Says  | lines: Str                                       | meaning: Int {
  plain     | "Copyright: 2020 Ann\nLicense: MIT\n Text"       | 1
  respelled | "Copyright: 2020-27 Ann\nLicense: mit\n   Text"  | 1
  closed    | "Copyright: 2020 Ann\nLicense: Closed\n Text"    | 2
  reworded  | "Copyright: 2020 Ann\nLicense: MIT\n Other text" | 3
  sold      | "Copyright: 2020 Bo\nLicense: MIT\n Text"        | 4
  noted     | "Comment: Ann\nLicense: MIT\n Text"              | 5
}

data Rule { globs: Globs, says: Says }
type Rules = List<Rule> where it.size <= 4
type FileSet = Int where 1 <= it < 128  // a bit for each of the model's files

data Model { rules: List<Rule>, files: List<Str> }

fn Model.new(rules: [Rule], chosen: FileSet) -> Model {
  var files = List<Str>()
  for bit, file in model_files {
    if ((chosen >> bit) & 1) == 1 { files.push(file) }
  }

  Model { rules, files }
}

// Each rule takes 5 lines.
fn Model.release(self) -> Release {
  stanzas = @rules.map(rule => {
    patterns = rule.globs.map(glob => glob.text).join(" ")
    "Files: {patterns}\n{rule.says.lines}\n"
  })

  release_of(@files.reversed().join(" "), stanzas.join("\n"))
}

fn fits(glob: Str, file: Str) -> Bool { glob_matches(glob.char_list(), file.char_list()) }

fn Model.governs(self, at: Int, file: Str) -> Bool {
  @rules.find_last_where(rule => rule.globs.any(glob => fits(glob.text, file))) == at
}

fn Model.idle_globs(self, at: Int) -> List<Glob> {
  @rules[at].globs.filter(glob => {
    not @files.any(file => fits(glob.text, file) and @governs(at, file))
  })
}

fn Model.has_idle(self, glob: Glob, says: Says) -> Bool {
  for at, rule in @rules {
    if rule.says.meaning == says.meaning and @idle_globs(at).has(glob) { return true }
  }

  false
}

fn Model.pointed_at(self, at: Int, glob: Str) -> List<Str> {
  widened = if glob.ends_with("/") { "{glob}*" } else { "{glob}/*" }
  @files.filter(file => not @governs(at, file) and (fits(glob, file) or fits(widened, file)))
}

fn expected_lines(before: Model?, now: Model) -> List<Text> {
  var lines = List<Text>()
  for at, rule in now.rules {
    for glob in now.idle_globs(at) {
      var files = now.pointed_at(at, glob.text), noun = "file"
      if before is some(accepted) and accepted.has_idle(glob, rule.says) {
        files.retain(file => not accepted.files.has(file))
        noun = "new file"
        if files.is_empty() { continue }
      }

      ending = match files {
        [] => Text()
        [only] => " It points at 1 {noun}, {only}"
        [first, ..] => " It points at {files.size} {noun}s, starting with {first}"
      }

      lines.push(
        "  - Stanza at line {5 * at + 1}: the pattern {glob.text} governs no file.{ending}"
      )
    }
  }

  lines
}

test "the patterns that are listed, and the files that they point at, agree with a model" (
  kept: Rules,
  added: Rule?,
  restated: List<Says?>,
  old_files: FileSet,
  files: FileSet,
) {
  var now = Model(if added is some(rule) { kept + [rule] } else { kept }, files)
  for at, change in restated.first_items(kept.size) {
    if change is some(says) { now.rules[at].says = says }
  }

  release = now.release()
  for before in [none, some(Model(kept, old_files))] {
    baseline = before.map(accepted => Baseline.new(accepted.release()))
    result = audit.audit(release, policy.parse("MIT"), baseline)
    report = review_list.render(release, result, baseline)
    listed = report.lines().filter(line => line.contains("governs no file"))
    expect listed.map(line => Text(line)) == expected_lines(before, now)
  }
}
