# license-audit

Checks a vendor's copyright document against the package's file list and the bank's approved
licenses. It compares each file's terms with the last accepted release, and writes a review list
and a combined notice.

## Running it

`stet build` writes the program to tmp/main. This accepts release 1.0 of the package in demo/, and
then reviews 2.0:

    tmp/main accept --files demo/1.0/files --copyright demo/1.0/copyright \
      --approved demo/approved --accepted tmp/ledgerkit.json
    tmp/main review --files demo/2.0/files --copyright demo/2.0/copyright \
      --approved demo/approved --accepted tmp/ledgerkit.json --out tmp/reports

The review prints:

    7 files: 2 not approved, 3 to review.
    Since the accepted release: 1 changed terms, 3 new, 1 removed.
    The copyright document has 1 loose end to review.

It also writes three files in the `--out` folder:

| File | What it has |
|-|-|
| review.txt | What needs review and why, with changed words shown as `[-including-]{+excluding+}` |
| NOTICE.txt | The holders and the license of every file, and each license text once |
| files.csv | A row for every file: its stanza's line, its license, its verdict and its change |

For a first release, leave `--accepted` out of `review`. When the review is done, run `accept`,
which signs off the changes and replaces the record. Keep one record for each package. `accept`
refuses a release that isn't all approved or waived, unless you add `--allow-unapproved`.

The exit code is 0 if nothing needs review, the release was accepted or the waiver was saved. It's 1
if something needs review or the command refused, 2 for bad input, and 3 if a file couldn't be
written. Giving an option twice is bad input if it takes a value, even the same one.

## A tarball's listing

If the file list comes from `tar -tf`, add `--strip-top` to `review`, `accept` or `waive`. It drops
the first part of every path, whatever its name, so `ledgerkit-2.0/src/a.c` is `src/a.c`. This gives
the same review as above:

    sed 's|^|ledgerkit-2.0/|' demo/2.0/files > tmp/listing
    tmp/main review --files tmp/listing --strip-top --copyright demo/2.0/copyright \
      --approved demo/approved --accepted tmp/ledgerkit.json --out tmp/reports

- The short paths are the ones that are matched, shown and saved. So the next release may have
  another top folder, or be a plain list that's given without the option.
- It doesn't apply to the document's patterns, or to paths already in a record or a waivers file.
- A list is bad input where tar would lose a file: if it has one that's in no folder, or if files
  in two top folders would get the same path.

## Waiving

A waiver allows named files on their present terms, without approving their license for everybody.
This waives the files of the stanza that review.txt puts at line 12, and reviews 2.0 again:

    tmp/main waive --files demo/2.0/files --copyright demo/2.0/copyright \
      --approved demo/approved --waivers tmp/ledgerkit-waivers.json \
      --stanza 12 --by Dana --reason "For in-house use only" --until 2027-06-30
    tmp/main review --files demo/2.0/files --copyright demo/2.0/copyright \
      --approved demo/approved --accepted tmp/ledgerkit.json --out tmp/reports \
      --waivers tmp/ledgerkit-waivers.json --today 2027-03-01

They print:

    Waived 1 file under MIT and GPL-3+, until 2027-06-30.
    7 files: 1 not approved, 1 waived, 3 to review.
    Since the accepted release: 1 changed terms, 3 new, 1 removed.
    The copyright document has 1 loose end to review.

The waived file is still one of the three, since it's new and so are its terms. What's waived needs
review just where it would if it were approved.

- `--stanza header` waives the header's license. `waive` refuses a license that's missing,
  unreadable or already approved, and a stanza that governs no file.
- `review` and `accept` use waivers only with `--waivers`. `--today` defaults to the date in UTC.
- A file that isn't approved is waived if the latest waiver for its path has the terms that the file
  has now, and today isn't after its date. Terms are compared as between releases. A new file under
  the same stanza isn't waived.
- To withdraw a waiver, give another with a past date. Both stay in the file. A withdrawal names
  only the files that its stanza governs in the list that's given. So a waived file that's missing
  from that list is still waived if it comes back on the same terms. To withdraw that one, run
  `waive` with the list and the document that had it.
- files.csv says `waived` in its `approved` column. review.txt lists the waivers in use, and says why
  one no longer holds. The notice and the record have nothing of a waiver in them.
- Keep one waivers file for each package. It's JSON, with a copy of each copyright document that a
  waiver was given on. It isn't signed, so an edit by hand that leaves it well formed isn't noticed.

## The inputs

All three are UTF-8 text.

- `--files` has a path on each line, relative to the package's top. A list that has a backslash and
  no slash anywhere is taken for a Windows list, and refused. In any other list a backslash is a
  part of a name, so `./b\c.txt` works, but one slash is enough to let `vendor\x.c` miss `vendor/*`.
- Before any of that, `\200` to `\377` in the list are read as octal bytes of UTF-8, so tar's
  `caf\303\251` is `café`. It's bad input if they aren't UTF-8. No other escape is read: tar's `\\`,
  `\t` and `\177` stay as they're written, so a name that has one can miss its stanza. And a name
  that really has a backslash before such digits can't be listed.
- `--approved` has a license name on each line. `#` begins a comment.
- `--copyright` is in Debian's machine-readable format (DEP-5), as in demo/2.0/copyright. In a
  `Files` field, `*` and `?` match slashes too. `A or B and C` means `A or (B and C)`, and
  `A or B, and C` means `(A or B) and C`. Parentheses work too. `and/or`, in any case, is read as
  `and`, so it needs both licenses, and a line of the approved list can't have it.

A License field's title may be folded. But in a Files stanza or the header, if an "or" that offers a
choice is below the field's first line, a ` .` line has to come between the title and any wording.
Without it the license is unreadable, and isn't approved, though other stanzas can still borrow its
text. Other folded titles are taken at their word: `GPL-3 or` / `MIT` / `if you pay us` is approved
as MIT, and so is `GPL-3` / `or MIT` with nothing under it, or with a condition after a ` .` line.

## What needs review

- A file that isn't approved or waived: no stanza covers it, or the list doesn't allow its license.
- A file whose license, wording, copyright holders or stanza notes changed. Refolded lines,
  reordered options and new copyright years aren't changes.
- A new file, unless some file in the accepted release had the same terms.
- A header whose license isn't approved or waived, or whose terms or package name changed.
- A loose end that the accepted release didn't have: a pattern that governs no file, a stanza that
  applies to nothing, or a license with no text, in the header or a stanza that governs a file.
- An accepted pattern that governs no file, if its stanza's terms changed, as they would for a file,
  or if it points at a file that the accepted release didn't have. It counts as one loose end,
  however many files there are, and review.txt shows what changed.

A pattern that governs no file *points at* each file that its stanza doesn't govern, if it matches
that file or would with `/*` added. So `vendor` and `vendor/` point at vendor/x.c, and so does a
`vendor/*` that a later stanza overrides. review.txt says how many files such a pattern points at,
and names the first in path order. For a pattern that was accepted on the same terms, those are just
the new files.

Whatever else changed, review.txt says when a file or the header has a text that it didn't have. It
shows the changed words against the text that this one replaces, or the whole text if no earlier one
is like it. Each change is shown once, however many stanzas it affects.

NOTES.md has the finer rules, and the questions that the spec leaves open.

## What's proved, and what's tested

The proofs cover the runs that finish, and don't rule out a crash. They rely on these jobs, which
are only tested:

- **Reading the inputs.** That's opening the file that each option names, splitting it into paths,
  stanzas, patterns, license names, texts, holders and notes, and telling the header from a license's
  text. It includes tar's escapes, "and/or", and giving each path and name its one spelling.
- **Matching one pattern against one path.**
- **What the reports say** about a file, and in which section. That includes the reasons, the changed
  words, the notice's holders and texts, replacing control characters, and all of files.csv.
- **Saving.** Each report gets its own name. Whatever fails, the record and the waivers are left
  whole, either old or new.

Each rule below is proved, apart from what it calls tested.

### Approval

- The last stanza with a matching pattern governs a file.
- A file is approved exactly if a stanza covers it and the list allows that stanza's license. A
  choice needs one approved option, and a combination needs them all. The header's license is held
  to the same list.
- The line under a license's title isn't mistaken for wording if its first word is "and", "or",
  "and/or", "with" or a comma. How the title is then joined up and read is only tested.
- Each listed file gets exactly one verdict, and its path is in the notice.

### Review

- A file is spared review exactly if it's approved or waived, and its terms are as they were in the
  accepted release, if one is given. Its terms are its license, wording, holders and notes. A new
  file needs the terms of some accepted file. Every file that isn't spared is in review.txt.
- The header is compared in the same way. Finding a renamed package or removed files is only tested.
- A stanza's wording is all the texts that NOTES.md gives it, and no others.
- Terms never count as the same if the words of those texts differ, or if any approved list could
  allow one license and not the other. Noticing that two licenses have swapped texts is only tested.
  So is ignoring a change of spelling, order or years.
- When two stanzas' wordings are compared for review.txt, no new text is left out of the changes.
  Choosing the stanza and the text to compare with, and printing each change once, are only tested.
- If a pattern governs nothing, there's always something to review, unless the accepted release had
  it, idle, on the same terms, and it points at no new file. That it's then left off the list is only
  tested. So are adding `/*` to the pattern, the other loose ends, and how they're all listed.

### Waivers

- A file is waived exactly if it's covered by a license that's readable and unapproved, and the
  latest waiver for its path has its present terms and hasn't expired. The same goes for the header.
  A waiver approves nothing.
- Waivers count exactly if `--waivers` is given, and are judged on the day in `--today`. The default
  day is only tested.
- `waive` allows only a readable license that isn't approved, for the header or a stanza that governs
  a file. Finding the stanza from its line is only tested.
- The waiver names exactly the files that the stanza governs, and has the name, reason and date that
  were given. No other command saves a waiver.
- It's only tested that a waiver is saved and read back with its stanza's terms, that the earlier
  waivers are kept even if two runs overlap, and that the notice has no waiver's name, reason or date.

### Commands

- `--strip-top` drops no line of a list that it takes, and never gives files from two top folders the
  same path. The rest is only tested: finding a line's first part, which lists are refused, that
  only the option strips a list, and that the answers are then the plain list's.
- A `review` that saves its reports exits with 0 exactly if it found nothing to review, and all three
  reports come from that one audit. With `--accepted`, it compares with a record or fails.
- Only `accept` saves a record. It tries to exactly if every file and the header are approved or
  waived, or `--allow-unapproved` is given. The record reads back as the release that was audited.
- A command that fails never exits with 0. Whether it's 1, 2 or 3 is only tested, and so is refusing
  an option that's given twice.

### Checked on every run

These aren't proved. A report never overwrites an input. `accept` replaces only a record, and `waive`
adds only to a waivers file. Both refuse another package's file, but they can tell only if both
documents have an Upstream-Name.

### Tests and speed

The tests compare the program with separate models of the whole audit, a history of waivers, the
grammar of expressions, the wordings, the patterns and the files that they point at, on generated
inputs. They read review.txt back for each new text, and compare lists that have escapes with lists
that don't. They also try damaged documents, crashes while saving the record or the waivers,
simultaneous runs, a package of a million files, and 20,000 stanzas in several shapes, each of which
takes a few seconds.

Two shapes are slow. Thousands of patterns such as `*name*` or `src/*/name.*`, which differ neither
in their start nor in a whole name, can take minutes. And thousands of different stand-alone texts
for one license make a very large notice.

REVIEWS.md lists the known bugs and gaps.
