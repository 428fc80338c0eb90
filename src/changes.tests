import ./helpers { compare, release_of }

const accepted = """
  Files: a b
  License: MIT

  Files: unshipped
  License: ISC

  License: MIT
   You may use it.
  """

// The accepted release has the files a and b, and the uncovered file u.
fn change_of(path: Str, copyright: Str) -> Change? {
  compare(release_of("a b u", accepted), release_of(path, copyright)).checked.groups[0].change
}

test "moving a file to another stanza with the same terms changes nothing" {
  expect change_of("a", "Files: x\nLicense: ISC\n\nFiles: *\nLicense: MIT\n You may\n use it.")
    == :unchanged
}

test "changed wording is flagged under the same name" {
  expect change_of("a", accepted.replace("may", "may not")) == :changed(0)
  expect change_of("a", "Files: a\nLicense: MIT") == :changed(0)
}

test "a move from one approved license to another is flagged" {
  expect change_of("a", accepted.replace("unshipped", "a")) == :changed(0)
}

test "gaining or losing a stanza is a change" {
  expect change_of("u", accepted.replace("a b", "*")) == :changed(none)
  expect change_of("a", "") == :changed(0)
  expect change_of("u", accepted) == :unchanged
}

test "a new file needs review unless an accepted file had its terms" {
  covering = accepted.replace("a b", "*")
  expect change_of("renamed", covering) == :added
  expect change_of("renamed", covering.replace("may", "may not")) == :added_on_new_terms
  expect change_of("unshipped", accepted) == :added_on_new_terms
}

test "removed files are found" {
  expect Baseline.new(release_of("a b u", accepted)).removed_paths(release_of("b c", ""))
    == ["a", "u"]
}

test "new terms are explained against the same wording if there is one, or else the same license" {
  stanzas =
    "Files: a\nLicense: ISC\n Two\n\nFiles: b\nLicense: MIT\n One\n\nFiles: c\nLicense: MIT\n Two"
  baseline = Baseline.new(release_of("a b c", stanzas))
  (license, nearest) = each(("MIT\n Two", some(2)), ("MIT\n Three", some(1)), ("Zlib\n Two", none))
  now = release_of("d", "Files: d\nCopyright: Bo\nLicense: {license}").document.stanzas[0]
  expect baseline.nearest_stanza(now) == nearest
}

table Note         | field: Str         | is_origin: Bool {
  format           | "Format"           | true
  source           | "Source"           | true
  source_capitals  | "SOURCE"           | true
  upstream_name    | "Upstream-Name"    | true
  upstream_contact | "Upstream-Contact" | true
  upstream_other   | "Upstream-Terms"   | false
  comment          | "Comment"          | false
  disclaimer       | "Disclaimer"       | false
  made_up          | "X-Source"         | false
}

test "any note in any stanza needs review, except for the package's origin in the first" {
  note = each(Note.all)
  body: List<Text> = ["Files: a\nLicense: MIT", "Files: b\nLicense: MIT", "License: MIT\n Text"]
  stanzas = each(body, [Text("Copyright: Ann")] + body)
  for at in 0..stanzas.size {
    var before = copy stanzas, now = copy stanzas
    before[at].add(each("", "\n{note.field}: Any use"))
    now[at].add("\n{note.field}: No commercial use")
    checked = compare(
      release_of("a b", before.join("\n\n")),
      release_of("a b", now.join("\n\n")),
      "MIT",
    ).checked
    has_changed_terms = checked.package.has_changed_terms
      or checked.groups.any(group => group.change is some(:changed(_)))
    expect (at, has_changed_terms) == (at, at > 0 or not note.is_origin)
  }
}
