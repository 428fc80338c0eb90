# license-audit

Checks a vendor's copyright document against the package's file list and the bank's approved
licenses. It compares each file's terms with the last accepted release, and writes a review list
and a combined notice.

## Running it

`stet build` writes the program to tmp/main. This accepts release 1.0 of the package in demo/, and
then reviews 2.0:

    tmp/main accept --files demo/1.0/files --copyright demo/1.0/copyright \
      --approved demo/approved --accepted tmp/ledgerkit.json
    tmp/main review --files demo/2.0/files --copyright demo/2.0/copyright \
      --approved demo/approved --accepted tmp/ledgerkit.json --out tmp/reports

The review prints:

    7 files: 2 not approved, 3 to review.
    Since the accepted release: 1 changed terms, 3 new, 1 removed.

It also writes three files in the `--out` folder:

| File | What it has |
|-|-|
| review.txt | What needs review and why, with changed words shown as `[-including-]{+excluding+}` |
| NOTICE.txt | The holders and the license of every file, and each license text once |
| files.csv | A row for every file: its stanza's line, its license, its verdict and its change |

For a first release, leave `--accepted` out of `review`. When the review is done, run `accept`,
which signs off the changes and replaces the record. Keep one record for each package. `accept`
refuses a release that isn't all approved, unless you add `--allow-unapproved`.

The exit code is 0 if nothing needs review or the release was accepted, 1 if something needs review
or the release was refused, 2 for bad input, and 3 if a file couldn't be written.

## The inputs

All three are UTF-8 text.

- `--files` has a path on each line, relative to the package's top.
- `--approved` has a license name on each line. `#` begins a comment.
- `--copyright` is in Debian's machine-readable format (DEP-5), as in demo/2.0/copyright. In a
  `Files` field, `*` and `?` match slashes too. `A or B and C` means `A or (B and C)`, and
  `A or B, and C` means `(A or B) and C`. Parentheses work too.

## What needs review

- A file that isn't approved: no stanza covers it, or the list doesn't allow its license.
- A file whose license, wording, copyright holders or stanza notes changed. Refolded lines,
  reordered options and new copyright years aren't changes.
- A new file, unless some file in the accepted release had the same terms.
- A header whose license isn't approved, or whose terms or package name changed.
- A loose end that the accepted release didn't have: a pattern that governs no file, a stanza that
  applies to nothing, or a license with no text.

NOTES.md has the finer rules, and the questions that the spec leaves open.

## What's proved, and what's tested

Proved, for the inputs once they've been read:

- Every listed file is judged, by the last stanza that has a matching pattern.
- A file is approved exactly if a stanza covers it and the list allows that stanza's license: one
  option of a choice, and every part of a combination. So an uncovered file is never approved.
- A covered file's terms count as unchanged only if its license and its collected wordings equal
  those that it had in the accepted release. A new one's count as known only if they equal some
  accepted file's.
- `accept` saves a record only after an audit that approved every file, or with
  `--allow-unapproved`. `review` writes files only through the function that saves the reports.

Only tested: reading the inputs and the record, matching one pattern against one path, collecting
a stanza's wordings, ignoring changes of spelling and folding, changes of holders and notes, the
header, loose ends, and turning the findings into reports and exit codes. The tests include a
separate model of the audit on generated releases, damaged documents, crashes while saving the
record, simultaneous runs, and a package of a million files, which takes a few seconds.
