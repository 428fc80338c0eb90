// The command line, and all reading and writing of files.
import cli
import io
import system
import time { Date }
import ./audit { Release }
import ./changes { Baseline }
import ./document
import ./file_list
import ./file_table
import ./layout
import ./notice
import ./policy
import ./record { Record }
import ./review_list
import ./stanzas { Malformed }
import ./waivable { Place }
import ./waiver_file { Filled, Grant, Waiver, WaiverFile }
import ./waivers { Waivers }

// Only `accept` saves a record, only `waive` saves a waiver, and nothing else is written but the
// reports.
claim never uses files except [files.read, save_reports, save_record, save_waiver]
claim never uses save_record except [accept]
claim never uses save_waiver except [waive]

// Audits a package's copyright document against its file list and the approved licenses.
data Options { command: Command }

type Command =
  | review(Review)  // write the review list, the notice and a table of the files
  | accept(Accept)  // record this release as the one to compare the next with
  | waive(Waive)    // allow the files of one stanza, on their present terms, until a date

data Review {
  files: cli.File,      // the vendor's file list, with a path on each line
  strip_top: Bool,      // drop the first part of each path in that list, such as ledger-2.0/
  copyright: cli.File,  // the vendor's copyright document
  approved: cli.File,   // the approved licenses, with a name on each line
  accepted: cli.File?,  // the record of the last accepted release, if there is one
  waivers: cli.File?,   // the package's waivers, if it has any
  today: Date?,         // the day to judge the waivers on, if not today in UTC
  out: cli.File,        // the folder to write the reports in
}

data Accept {
  files: cli.File,         // the vendor's file list
  strip_top: Bool,         // drop the first part of each path in that list
  copyright: cli.File,     // the vendor's copyright document
  approved: cli.File,      // the approved licenses
  accepted: cli.File,      // the record to create or replace
  waivers: cli.File?,      // the package's waivers, if it has any
  today: Date?,            // the day to judge the waivers on, if not today in UTC
  allow_unapproved: Bool,  // accept it even if some files aren't approved or waived
}

data Waive {
  files: cli.File,      // the vendor's file list
  strip_top: Bool,      // drop the first part of each path in that list
  copyright: cli.File,  // the vendor's copyright document
  approved: cli.File,   // the approved licenses
  waivers: cli.File,    // the package's waivers, to create or add to
  stanza: Place,        // a Files stanza's line, as in review.txt, or the word header
  by: Filled,           // who gives the waiver
  reason: Filled,       // why
  until: Date,          // the last day that it holds
}

Options is cli.Cli { command as "COMMAND" }
Review is cli.Cli { out as "--out FOLDER", today as "--today YYYY-MM-DD" }

Accept is cli.Cli { today as "--today YYYY-MM-DD" }

Waive is cli.Cli {
  stanza as "--stanza LINE", by as "--by NAME", until as "--until YYYY-MM-DD"
}

// Each case holds the message for the user.
type Failure = refused(Text) | bad_input(Text) | write_failed(Text)

data Input { name: Text, text: Text }
data Report { name: Str, text: Text }

fn read_input(path: Path) -> Input {
  text = io.read_text(path) catch e { fail Failure.bad_input("{e}") }
  Input { name: "{path}", text }
}

fn Input.parse<T: Owned>(self, parser: fn(Str) -> T fails Malformed) -> T {
  parser(@text) catch e { fail Failure.bad_input("{@name}:{e.line}: {e.message}") }
}

// The rest of a command sees only this list, so a record holds the rewritten paths too.
fn read_file_list(path: Path, strip_top: Bool) -> Input {
  given = read_input(path)
  Input { name: given.name, text: given.parse(text => file_list.to_plain(text, strip_top)) }
}

fn parse_release(list: Input, copyright: Input) -> Release {
  Release(list.parse(file_list.parse_from_vendor), copyright.parse(document.parse))
}

// A missing record is an error, or a mistyped path would hide every change.
fn read_baseline(path: Path) -> Baseline {
  contents = io.read(path) catch e { fail Failure.bad_input("{e}") }
  Baseline.new(decode_record(path, contents))
}

fn waivers_on(today: Date?, path: Path, release: Release) -> Waivers {
  Waivers(read_waivers(path, release), today else time.date(Clock.now()))
}

// Waivers count exactly if they're asked for, and on the day that's given.
spec fn is_as_asked(waivers: Waivers?, file: cli.File?, today: Date?) -> Bool {
  given = waivers else return file is none
  file is not none and (today is none or today == given.today)
}

fn review(options: Review) -> u8 {
  // The answer is 0 exactly if the audit found nothing to review, and a record that was named is
  // never left out of that audit.
  claim if succeeds {
    last audit.audit(_, _, accepted) returned checked
      and result == (if checked.needs_review() { 1 } else { 0 })
      and (accepted is none) == (options.accepted is none)
  }

  claim before audit.audit(_, _, _, given) { is_as_asked(given, options.waivers, options.today) }

  // The reports that are saved are that audit's.
  claim if succeeds { save_reports returned _ }
  claim before save_reports(_, saved, _) {
    last audit.audit(audited, _, accepted, given) returned checked
      and saved.size == 3
      and saved[0].name == "review.txt"
      and saved[0].text == review_list.render(audited, checked, accepted, given)
      and saved[1].name == "NOTICE.txt"
      and saved[1].text == notice.render(audited, checked)
      and saved[2].name == "files.csv"
      and saved[2].text == file_table.render(audited, checked)
  }

  claim audit.audit.calls.size <= 1
  claim never uses files except [files.read, save_reports]

  list = read_file_list(options.files.path(), options.strip_top)
  release = parse_release(list, read_input(options.copyright.path()))
  approved = read_input(options.approved.path()).parse(policy.parse)
  record_path = options.accepted?.path()
  baseline = record_path.map(path => read_baseline(path))
  waivers_path = options.waivers?.path()
  waivers = waivers_path.map(path => waivers_on(options.today, path, release))
  result = audit.audit(release, approved, baseline, waivers)

  reports = [
    Report { name: "review.txt", text: review_list.render(release, result, baseline, waivers) },
    Report { name: "NOTICE.txt", text: notice.render(release, result) },
    Report { name: "files.csv", text: file_table.render(release, result) },
  ]

  var inputs: List<Path> = [options.files.path(), options.copyright.path(), options.approved.path()]
  if record_path is some(path) { inputs.push(path) }
  if waivers_path is some(path) { inputs.push(path) }
  save_reports(options.out.path(), reports, inputs) catch io.Error(e) {
    fail Failure.write_failed("{e}")
  }

  Console.print(review_list.summary(result))
  if result.needs_review() { 1 } else { 0 }
}

fn save_reports(folder: Path, reports: [Report], inputs: [Path]) {
  claim if succeeds {
    every report in reports {
      any io.save(_, saved, _) returned _ { saved == report.text }
    }
  }

  io.make_folders(folder)
  _lock = io.lock("{folder}/")  // Two runs mustn't leave a mix of their reports.
  for report in reports {
    if inputs.any(input => io.is_same_file(input, "{folder}/{report.name}")) {
      fail Failure.bad_input("{folder}/{report.name} is an input, so choose another --out")
    }
  }

  for report in reports { io.save("{folder}/{report.name}", report.text) }
}

fn accept(options: Accept) -> u8 {
  // A release with anything that's neither approved nor waived is recorded only on request.
  claim before save_record(_, _, recorded) {
    last audit.audit(release: recorded) returned checked
      and (options.allow_unapproved
        or ((checked.package.ruling.verdict is :approved(_) or checked.package.ruling.is_waived())
          and every group in checked.groups {
            group.ruling.verdict is :approved(_) or group.ruling.is_waived()
          }))
  }

  claim before audit.audit(_, _, _, given) { is_as_asked(given, options.waivers, options.today) }

  // What's recorded is the release that was audited, and the next review will read it back as that.
  claim before save_record(_, saved, recorded) {
    if saved.encode() returns written {
      if record.decode_release(written) returns decoded {
        decoded is some(read_back) and identical(read_back, recorded)
      }
    }
  }

  // It succeeds only once that's done, and never holds back a release that may be accepted.
  claim if succeeds { save_record returned _ }
  claim after audit.audit returned checked {
    if options.allow_unapproved or checked.is_usable() { save_record called }
  }

  claim never uses files except [files.read, save_record]

  list = read_file_list(options.files.path(), options.strip_top)
  copyright = read_input(options.copyright.path())
  release = parse_release(list, copyright)
  approved = read_input(options.approved.path()).parse(policy.parse)
  waivers_path = options.waivers?.path()
  waivers = waivers_path.map(path => waivers_on(options.today, path, release))
  result = audit.audit(release, approved, none, waivers)
  if not result.is_usable() and not options.allow_unapproved {
    fail Failure.refused("this release isn't all approved. Review it, or add --allow-unapproved")
  }

  saved = Record { file_list: list.text, copyright: copyright.text }
  save_record(options.accepted.path(), saved, release) catch io.Error(e) {
    fail Failure.write_failed("{e}")
  }

  count = release.paths.size.with_noun("file", "files")
  Console.print(layout.printable("Accepted {release.document.package_title()}, with {count}."))
  0
}

// Replaces only a record of the same package, so that a wrong path destroys nothing.
fn save_record(path: Path, saved: Record, release: Release) {
  io.update(path, existing => {
    claim if succeeds { result == saved.encode() }

    if existing is some(contents) {
      earlier = decode_record(path, contents).document
      if earlier.is_other_package(release.document) {
        fail Failure.bad_input("{path} is the record of another package, {earlier.package_title()}")
      }
    }

    saved.encode().into_bytes()
  })
}

fn decode_record(path: Path, contents: [u8]) -> Release {
  record.decode_release(contents)
    else fail Failure.bad_input("{path} isn't a record of an accepted release, or is damaged")
}

fn waive(options: Waive) -> u8 {
  // It succeeds only once a waiver is saved, and what's saved is what the reviewer gave.
  claim if succeeds { save_waiver returned _ }
  claim before save_waiver(_, given, _, waived) {
    last waivable.scope_of(release: waived) returned allowed
      and given.scope == allowed
      and given.by == options.by
      and given.reason == options.reason
      and given.until == options.until
  }

  claim never uses files except [files.read, save_waiver]

  list = read_file_list(options.files.path(), options.strip_top)
  copyright = read_input(options.copyright.path())
  release = parse_release(list, copyright)
  approved = read_input(options.approved.path()).parse(policy.parse)
  stanza: Size? = match options.stanza {
    :header => none
    :line(line) => release.document.stanza_at(line)
      else fail Failure.bad_input("{copyright.name}:{line}: no Files stanza begins on this line")
  }

  // A file that can't be read as waivers is bad input, even if the stanza would be refused.
  path = options.waivers.path()
  has_file = io.exists(path) catch e { fail Failure.bad_input("{e}") }
  if has_file { _ = read_waivers(path, release) }
  scope = waivable.scope_of(release, approved, stanza) catch refusal {
    fail Failure.refused("this stanza can't be waived, since {refusal.message}")
  }

  grant = Grant { by: options.by, reason: options.reason, until: options.until, scope }
  save_waiver(path, grant, copyright.text, release) catch io.Error(e) {
    fail Failure.write_failed("{e}")
  }

  subject = match grant.scope {
    :header => Text("the header")
    :files(files) => files.paths.size.with_noun("file", "files")
  }

  license = waivable.terms_at(release, stanza).label()
  Console.print(layout.printable("Waived {subject} under {license}, until {grant.until}."))
  0
}

// Adds only to a waivers file of the same package, so that a wrong path destroys nothing.
fn save_waiver(path: Path, grant: Grant, copyright: Text, release: Release) {
  io.update(path, existing => {
    var saved =
      existing.map(contents => decode_waivers(path, contents, release).0) else WaiverFile()
    saved.add(grant, copyright)
    saved.encode().into_bytes()
  })
}

fn read_waivers(path: Path, release: Release) -> List<Waiver> {
  contents = io.read(path) catch e { fail Failure.bad_input("{e}") }
  decode_waivers(path, contents, release).1
}

fn decode_waivers(path: Path, contents: [u8], release: Release) -> (WaiverFile, List<Waiver>) {
  waiver_file.decode(contents, release.document) catch problem {
    fail Failure.bad_input(match problem {
      :damaged => "{path} isn't a waivers file, or is damaged"
      :other_package(title) => "{path} has the waivers of another package, {title}"
    })
  }
}

fn report_error(exit_code: u8, message: Str) -> u8 {
  io.report(exit_code, "license-audit: {system.unquoted_line(message)}")
}

fn run(command: Command) -> u8 {
  claim if command is not :accept(_) { save_record never called }
  claim if command is not :waive(_) { save_waiver never called }

  match command {
    :review(options) => review(options)
    :accept(options) => accept(options)
    :waive(options) => waive(options)
  }
}

fn main() -> u8 {
  // A command's answer is the exit code, and one that fails never exits with 0.
  claim every review returned code { result == code }
  claim every accept returned code { result == code }
  claim every waive returned code { result == code }
  claim if review failed _ or accept failed _ or waive failed _ { result != 0 }

  options = cli.read<Options>("license-audit", reject_repeats: true) catch e {
    return cli.report(e)
  }

  run(options.command) catch failure {
    match failure {
      :refused(message) => report_error(1, message)
      :bad_input(message) => report_error(2, message)
      :write_failed(message) => report_error(3, message)
    }
  }
}
