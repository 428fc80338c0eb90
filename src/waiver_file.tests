const first = """
  Upstream-Name: ledger
  License: GPL-2

  Files: *
  Copyright: "Zoë" \\ Co
  License: GPL-3

  Files: odd
  License: A or
  """

fn grant_for(scope: Scope) -> Grant {
  until = Date.parse("2027-06-30") else panic("it's a date")
  Grant { by: "Dana", reason: "Never shipped", until, scope }
}

fn files_at(stanza_line: Int) -> Scope { :files(Files { stanza_line, paths: ["a.c"] }) }

fn file_with(grants: [(Scope, Text)]) -> WaiverFile {
  var saved = WaiverFile.new()
  for (scope, copyright) in grants { saved.add(grant_for(scope), copyright) }
  saved
}

test "each waiver reads back in order, with the terms that it was given on" {
  second = first.replace("GPL-3", "Closed")
  saved = file_with([(files_at(4), first), (files_at(4), second), (:header, first)])
  (read_back, waivers) = decode(saved.encode(), document.parse(second))
  expect read_back == saved
  expect waivers.map(waiver => copy waiver.terms.license_title) == ["GPL-3", "Closed", "GPL-2"]
  expect saved.documents == [first, second]
}

test "a file in the first format opens" {
  contents = `
    {"waivers": [{"grant": {"by": "Dana", "reason": "Never shipped", "until": "2027-06-30",
    "scope": {"files": {"stanza_line": 1, "paths": ["a.c"]}}}, "document": 0}],
    "documents": ["Files: *\nLicense: GPL-3"]}
    `
  (_, waivers) = decode(contents, document.parse(first))
  expect waivers.map(waiver => copy waiver.grant) == [grant_for(files_at(1))]
}

test "a damaged file is refused" {
  (whole, damaged) = each(
    ("2027-06-30", "2027-06-31"),
    ("Dana", " "),
    ("Never shipped", ""),
    (`"stanza_line": 4`, `"stanza_line": 5`),
    (`"stanza_line": 4`, `"stanza_line": 8`),
    (`"document": 0`, `"document": 1`),
    ("Files: odd", "Files odd"),
    (`"paths"`, `"path"`),
  )

  contents = file_with([(files_at(4), first)]).encode()
  expect decode(contents.replace(whole, damaged), document.parse(first)) fails :damaged
}

test "a file that's cut short, or isn't a waivers file, is refused" {
  whole = file_with([(files_at(4), first)]).encode().trim().bytes
  current = document.parse(first)
  for size in 0..whole.size { expect decode(whole[..size], current) fails :damaged }
  for other in ["\{}", "[]", "MIT", `{"file_list":"a","copyright":""}`] {
    expect decode(other, current) fails :damaged
  }
}

test "a file is of another package only if both have a name, and they differ in more than case" {
  unnamed = first.replace("Upstream-Name", "Source")
  contents = file_with([(:header, first), (:header, unnamed)]).encode()
  expect decode(contents, document.parse(each(unnamed, first.replace("ledger", "Ledger")))).1.size
    == 2
  expect decode(contents, document.parse(first.replace("ledger", "other"))) fails :other_package(
    "ledger"
  )
}
