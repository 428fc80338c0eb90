# license-audit

This command helps a bank's reviewers decide whether the bank may use a release of a vendor's
software. It finds the license of every file, and checks it against the bank's approved list. It
also shows what changed since the last release that the bank accepted, so that a reviewer has to
read only what's new.

The vendor supplies a list of the package's files and a copyright document. The document is made of
paragraphs, called *stanzas*, such as this one:

    Files: third_party/hash/*
    Copyright: 2019 Ann Okafor
    License: GPL-3+ or MIT

The last stanza with a pattern that matches a file *governs* that file. The file is *approved* if
the bank's list allows that stanza's license. A choice such as `A or B` needs one approved option,
and a combination such as `A and B` needs them all. A file that no stanza covers is never approved.
The document may begin with a *header*, which is a stanza about the package as a whole.

## Running a review

These commands build the program, accept release 1.0 of the package in demo/, and review release 2.0
against it. Run them from this folder.

    stet build
    tmp/main accept --files demo/1.0/files --copyright demo/1.0/copyright \
      --approved demo/approved --accepted tmp/ledgerkit.json
    tmp/main review --files demo/2.0/files --copyright demo/2.0/copyright \
      --approved demo/approved --accepted tmp/ledgerkit.json --out tmp/reports

The last two print:

    Accepted ledgerkit, with 5 files.
    7 files: 2 not approved, 3 to review.
    Since the accepted release: 1 changed terms, 3 new, 1 removed.
    The copyright document has 1 loose end to review.

A file's *terms* are its license, that license's wording, its copyright holders and its notes, which
are its stanza's other fields. Here, one file's license has kept its name but now excludes
commercial use. A *loose end* is a part of the document that doesn't do what it seems meant to.
Here, a pattern governs no file.

The review writes three reports in the `--out` folder. Start with review.txt.

| Report | What it has |
|-|-|
| review.txt | What needs review and why, with changed words shown as `[-including-]{+excluding+}` |
| NOTICE.txt | The holders and the license of every file, and each license text once |
| files.csv | A row for every file: its stanza's line, its license, its verdict and its change |

When the review is done, run `accept` on the new release. That signs off its changes and its loose
ends, and replaces the *record* that `--accepted` names. Keep one record for each package, and leave
`--accepted` out when you review a package's first release. `accept` refuses a release that isn't
all approved or waived (see [Waiving](#waiving)), unless you add `--allow-unapproved`.

| Exit code | What it means |
|-|-|
| 0 | Nothing needs review, the release was accepted, or the waiver was saved. |
| 1 | Something needs review, or the command refused. |
| 2 | An input or an option is bad. |
| 3 | A file couldn't be written. |

Before you rely on a 0, read [what a review can miss](#what-a-review-can-miss).

## What needs review

- A file needs review if it's neither approved nor waived.
- It also does if its terms changed. Refolded lines, reordered options and most new copyright years
  aren't changes.
- A new file needs review, unless some file in the accepted release had the same terms.
- The header needs review if its license is neither approved nor waived, or if its terms or the
  package's name changed.
- A loose end needs review if the accepted release didn't have it. There are three kinds: a pattern
  that governs no file, a stanza that applies to nothing, and a license that's in use but has no
  text.
- An accepted pattern that governs no file comes up again if its stanza's terms change, or if it
  *points at* a new file. That's a file that its stanza doesn't govern, though the pattern matches
  it or would with `/*` added. So `vendor` points at vendor/x.c, which it was probably meant for.

## The inputs

All three inputs are UTF-8 text, and demo/ has an example of each.

- `--files` has a path on each line, relative to the package's top, with slashes between folders.
- `--copyright` is in Debian's machine-readable format 1.0 (DEP-5). In a pattern, `*` and `?` match
  slashes too. `A or B and C` means `A or (B and C)`, and `A or B, and C` means `(A or B) and C`.
  Parentheses work too, and `and/or` is read as `and`.
- `--approved` has a license name on each line. `#` begins a comment.

If the file list comes from `tar -tf`, add `--strip-top` to `review`, `accept` or `waive`. It drops
the first part of every path, whatever its name, so `ledgerkit-2.0/src/a.c` becomes `src/a.c`. The
short paths are the ones that are matched, shown and saved, so the next release may have another top
folder, or none. This gives the same review as above:

    sed 's|^|ledgerkit-2.0/|' demo/2.0/files > tmp/listing
    tmp/main review --files tmp/listing --strip-top --copyright demo/2.0/copyright \
      --approved demo/approved --accepted tmp/ledgerkit.json --out tmp/reports

NOTES.md has the finer rules for reading and comparing the inputs.

## Waiving

A *waiver* allows named files on their present terms until a date, without approving their license
for everybody. These commands waive the files of the stanza that review.txt puts at line 12, and
review 2.0 again:

    tmp/main waive --files demo/2.0/files --copyright demo/2.0/copyright \
      --approved demo/approved --waivers tmp/ledgerkit-waivers.json \
      --stanza 12 --by Dana --reason "For in-house use only" --until 2027-06-30
    tmp/main review --files demo/2.0/files --copyright demo/2.0/copyright \
      --approved demo/approved --accepted tmp/ledgerkit.json --out tmp/reports \
      --waivers tmp/ledgerkit-waivers.json --today 2027-03-01

They print:

    Waived 1 file under MIT and GPL-3+, until 2027-06-30.
    7 files: 1 not approved, 1 waived, 3 to review.
    Since the accepted release: 1 changed terms, 3 new, 1 removed.
    The copyright document has 1 loose end to review.

A waived file needs review just where an approved one would. This one is still among the three,
since it's new and so are its terms.

- `review` and `accept` use waivers only with `--waivers`. Keep one waivers file for each package.
- A waiver holds through its last day, so long as the file's terms don't change. `--today` defaults
  to the date in UTC. A new file under the same stanza isn't waived.
- `--stanza header` waives the header's license.
- To withdraw a waiver, give another with a past date. Both stay in the file, and the one that was
  added last counts.
- review.txt lists the waivers in use, and says why one no longer holds. files.csv says `waived` in
  its `approved` column. The notice and the record have nothing of a waiver in them.

## Limits

### What a review can miss

In each of these cases, a review can exit with 0 though the bank shouldn't use a file. In the
examples, only MIT is approved, and `⏎` is a line break.

**A file can miss its own stanza,** and be approved under a wider one such as `Files: *`.
- Once a loose end is accepted, a new file brings it up again only if the pattern points at that
  file. So a new vendor/x.c passes despite `Files: vendor/*, x/*`, `Files: vendor/*.[ch]`, a
  misspelled `File: vendor/*`, or a no-break space after `vendor/*`.
- A path may be spelled differently from its pattern. That goes for `vendor\x.c` in a list that has
  a slash elsewhere, an accent that's written as a separate character, and tar's escapes `\\`, `\t`
  and `\177`, which aren't read.
- A folder's line with no final slash, as `find` prints it, is taken for a file. `Files: vendor`
  then governs that "file" and is no loose end, so once that's waived, vendor/x.c passes.
- `--strip-top` takes a plain list if every file is in a folder, and turns vendor/x.c into x.c.
  `review` shows the loose end that this leaves, but `accept` gives no warning.
- With `--strip-top`, a doubled slash after the top folder lets an odd path through: `top// a.c`
  keeps its space, and `top//vendor\x.c` isn't taken for a Windows path.

**A condition can go unseen.**
- A first review goes by names alone, and review.txt shows no texts. It approves
  `MIT ⏎ plus Commons Clause`, `GPL-3 or ⏎ MIT ⏎ if you pay us` and
  `MIT or GPL-3 ⏎ With a paid subscription only.` It also misses the rest of a title that's folded
  inside a name such as `Public Domain`.
- Only the one word `and/or` is read as `and`. So `GPL-3 and / or MIT` is a choice, and is approved.
  `or/and` is a part of a name, which gets neither license's text.
- A new restriction isn't flagged if it's on a line that begins with `#`, or under the header's
  Source field.
- A text under `License: GPL-2` isn't the wording of `GPL-2+`. A change to it may come up elsewhere,
  but it flags no `GPL-2+` file and ends no such file's waiver. The notice doesn't cite it for them.

**A waiver can hold when it shouldn't.**
- A withdrawal names only the files that its stanza governs in the list that's given. A waived file
  that's missing from that list is still waived if it comes back on the same terms. To withdraw that
  one, run `waive` with the list and the document that had it.
- A waiver can't be withdrawn while its license is approved, so it holds again if the license leaves
  the list.
- The waivers file isn't signed, so an edit by hand that leaves it well formed isn't noticed.

### Other limits

- Some years count as holders, so a new one changes the terms and ends a waiver. That goes for
  `2019-2020;`, `[2020]`, full dates, and a year beside a no-break space. In a stand-alone License
  stanza, the Copyright field counts as wording, years and all.
- Some changes of spelling count too. Case is ignored only in ASCII, in the names of both licenses
  and packages. `GPL-2.0-only` isn't `GPL-2-only`, a no-break space in a text is a change, and so is
  `Ann—Bob` for `Ann, Bob`. An accepted license with no text comes up again if its name is
  respelled.
- The notice doesn't say which option of the header's choice is used.
- A release with no Upstream-Name replaces any package's record, with no warning.

Three shapes of document are costly:
- Thousands of patterns such as `*name*` or `src/*/name.*`, which differ neither in their start nor
  in a whole name, can take minutes.
- Different stand-alone texts for one license all apply to every stanza that names it. A change to
  one flags all of those files, and 4,000 such texts make a notice of over 100 MB.
- Splitting a stanza of 2,000 holders makes a review.txt of about 180 MB, even if its patterns
  govern nothing. Merging such stanzas is as costly.

## What's proved, and what's only tested

`stet prove` proves the rules below for every input, and `stet test --scripts` runs the tests. The
proofs cover the runs that finish, and don't rule out a crash. They rely on four jobs that are only
tested:

- **Reading the inputs.** That's opening the file that each option names, splitting it into paths,
  stanzas, patterns, license names, texts, holders and notes, and telling the header from a
  license's text. It includes tar's escapes, "and/or", and giving each path and name its one
  spelling.
- **Matching one pattern against one path.**
- **What the reports say** about a file, and in which section. That includes the reasons, the
  changed words, the notice's holders and texts, replacing control characters, and all of files.csv.
- **Saving.** Each report gets its own name. Whatever fails, the record and the waivers are left
  whole, either old or new.

Each rule below is proved, apart from what it calls tested.

### Approval

- The last stanza with a matching pattern governs a file.
- A file is approved exactly if a stanza covers it and the list allows that stanza's license. A
  choice needs one approved option, and a combination needs them all. The header's license is held
  to the same list.
- The line under a license's title isn't mistaken for wording if its first word is "and", "or",
  "and/or", "with" or a comma. How the title is then joined up and read is only tested.
- Each listed file gets exactly one verdict, and its path is in the notice.

### Review

- A file is spared review exactly if it's approved or waived, and its terms are as they were in the
  accepted release, if one is given. A new file needs the terms of some accepted file. Every file
  that isn't spared is in review.txt.
- The header is compared in the same way. Finding a renamed package or removed files is only tested.
- A stanza's wording is all the texts that NOTES.md gives it, and no others.
- Terms never count as the same if the words of those texts differ, or if any approved list could
  allow one license and not the other. Noticing that two licenses have swapped texts is only tested.
  So is ignoring a change of spelling, order or years.
- When two stanzas' wordings are compared for review.txt, no new text is left out of the changes.
  Choosing the stanza and the text to compare with, and printing each change once, are only tested.
- If a pattern governs nothing, there's always something to review, unless it also governed nothing
  in the accepted release, has the same terms, and points at no new file. That it's then left off
  the list is only tested. So are adding `/*` to the pattern, counting the files that it points at,
  the other loose ends, and how they're all listed.

### Waivers

- A file is waived exactly if it's covered by a license that's readable and unapproved, and the
  latest waiver for its path has its present terms and hasn't expired. The same goes for the header.
  A waiver approves nothing.
- Waivers count exactly if `--waivers` is given, and are judged on the day in `--today`. The default
  day is only tested.
- `waive` allows only a readable license that isn't approved, for the header or a stanza that
  governs a file. Finding the stanza from its line is only tested.
- The waiver names exactly the files that the stanza governs, and has the name, reason and date that
  were given. No other command saves a waiver.
- It's only tested that a waiver is saved and read back with its stanza's terms, that the earlier
  waivers are kept even if two runs overlap, and that the notice has no waiver's name, reason or
  date.

### Commands

- `--strip-top` drops no line of a list that it takes, and never gives files from two top folders
  the same path. The rest is only tested: finding a line's first part, which lists are refused, that
  only the option strips a list, and that the answers are then the plain list's.
- A `review` that saves its reports exits with 0 exactly if it found nothing to review, and all
  three reports come from that one audit. With `--accepted`, it compares with a record or fails.
- Only `accept` saves a record. It tries to exactly if every file and the header are approved or
  waived, or `--allow-unapproved` is given. The record reads back as the release that was audited.
- A command that fails never exits with 0. Whether it's 1, 2 or 3 is only tested, and so is refusing
  an option that's given twice.

### Checked on every run

These rules aren't proved, but the program checks them as it runs. A report never overwrites an
input. `accept` replaces only a record, and `waive` adds only to a waivers file. Both refuse another
package's file, but they can tell only if both documents have an Upstream-Name.

### Tests

The tests compare the program with separate models of the whole audit, a history of waivers, the
grammar of expressions, the wordings, the patterns and the files that they point at, on generated
inputs. They read review.txt back for each new text, and compare lists that have escapes with lists
that don't. They also try damaged documents, crashes while saving the record or the waivers,
simultaneous runs, a package of a million files, and 20,000 stanzas in several shapes, each of which
takes a few seconds.
