// Decides what a reviewer may waive in a release.
import ./audit { Release }
import ./policy { Policy }
import ./terms { Terms }
import ./waiver_file { Files, Scope }

// A stanza, as the reviewer names it.
pub type Place = header | line(Int)

pub Place is Shown {
  fn text(self) -> Text {
    if self is :line(number) { "{number}" } else { "header" }
  }
}

pub Place is FromText {
  misfit = "must be a line number, or header"

  fn read(text: Str) -> Place? {
    if text == "header" { :header } else { :line(try Int.of(try text.to_u64())) }
  }
}

pub table Refusal    | message: Str {
  no_license         | "it names no license"
  unreadable_license | "its License field's title can't be read"
  approved           | "its license is already approved"
  governs_nothing    | "it governs no file"
}

// `stanza` is none for the header.
pub fn terms_at(release: Release, stanza: Size?) -> read Terms {
  release.document.terms(stanza) else release.document.header
}

// What a waiver of the stanza would cover. `stanza` is none for the header.
pub fn scope_of(release: Release, policy: Policy, stanza: Size?) -> Scope {
  // Only a readable license that isn't approved is waived, for the header or a stanza in use.
  claim succeeds
    == (terms_at(release, stanza).license is :stated(expression)
      and not policy.allows(expression)
      and (stanza is none
        or any path in release.paths { release.document.governor(path) == stanza }))

  // The waiver names the files that the stanza governs now, and no others.
  claim if succeeds {
    match result {
      :header => stanza is none
      :files(files) => stanza is not none
        and files.stanza_line == terms_at(release, stanza).line
        and every path: Text {
          files.paths.has(path)
            == (release.paths.has(path) and release.document.governor(path) == stanza)
        }
    }
  }

  terms = terms_at(release, stanza)
  match terms.license {
    :unstated => fail Refusal.no_license
    :unreadable => fail Refusal.unreadable_license
    :stated(expression) => if policy.elect(expression) is not none { fail Refusal.approved }
  }

  if stanza is none { return :header }
  paths = release.paths.filter(path => release.document.governor(path) == stanza)
  if paths.is_empty() { fail Refusal.governs_nothing }
  :files(Files { stanza_line: terms.line, paths })
}
