# Reviews

## 2027-01-09, at d80a4c9

Tried on the built program:
- Real `tar -tf` listings in two locales, pipes, CR LF and byte-order marks, and 6,000 generated
  lists with and without `--strip-top`, against odd documents. Nothing panicked.
- 276 real Debian copyright documents, before and after a change of every year.
- Folded titles, texts that move or trade places, and one document inside another.
- Records and waivers that are empty, cut short, swapped or reached through a link, the last day of
  a waiver, and 30 runs of `waive` at once. Nothing was lost.
- 2.5 million files, very long texts and holder lists, and several shapes of pattern.

Below, the approved list is `MIT`, and ` / ` is a line break in a document.

### Bugs, worst first

The first two have since been fixed.

1. **A name that tar escapes misses its stanza, and a GPL file passes with exit 0.** In the C locale,
   which is usual in CI, `tar -tf` prints `l-1/café/x.c` as `l-1/caf\303\251/x.c`.
   - Input: `Files: *` under MIT, then `Files: café/*` under GPL-3, each with a text. Accept a
     release that has only `a.c`. Add `café/x.c`, list the tarball with `LC_ALL=C tar -tf`, and
     review it with `--strip-top --accepted`.
   - Right: the file isn't approved, or the list is refused, as git's quoted form of that name is.
     The ticket is to take this listing as it comes, and the GPL-3 stanza is the last that matches.
   - Got: exit 0, and `caf\303\251/x.c,1,MIT,yes,new file,no`. With `--quoting-style=literal`, the
     same tarball gets exit 1 and "1 not approved". A first review has no warning either if the
     pattern governs another file: `docs/?/*` takes `docs/e/x`, and leaves `docs/é/x` approved.
   - The owner may have to relax a "Must hold" of the ticket, since a plain list is read this way too.
2. **review.txt doesn't mention changed wording if the stanza's license changed as well.**
   - Input: accept `Files: * / License: MIT or GPL-3` with the text "You may use it." under it. Then
     review `Files: * / License: MIT` with "You may use it, but not in a bank." under it.
   - Right: the new words are shown. README.md says that review.txt has what needs review and why,
     with the changed words, and the bank uses the file under MIT in both releases. They are shown
     if the text is in a stand-alone `License: MIT` stanza.
   - Got: exit 1, but the only reason is "The license was MIT or GPL-3." That looks harmless, and
     accepting it signs off the restriction.
3. **Patterns that share their start take minutes.**
   - Input: 200,000 files `src/m{i % 20000}/f{i}.c`, and `Files: *` followed by 2,000 stanzas
     `Files: src/*/f{i}.*`, all under MIT. Accept it, and review it against that record.
   - Right: seconds. README.md said that only patterns which spell out neither a path's start nor a
     whole name are slow (it now names these too). With `src/*/f{i}.c` the review takes 0.5 s.
   - Got: 38 s to accept, and 122 s to review.
4. **With `--strip-top`, a doubled slash after the top folder changes the answer.**
   - Input: `Files: *` under MIT, then `Files: a.c vendor/*` under GPL-3, and a list of one line.
   - Right: `top//vendor\x.c` is refused, as `top/vendor\x.c` is, and `top// a.c` is `a.c` under
     GPL-3, as `top/ a.c` is. The ticket says that a doubled slash is ignored first.
   - Got: both lists are taken, and `vendor\x.c` and ` a.c` are approved as MIT.
5. **Some new copyright years count as changed terms.**
   - Input: 2020 becomes 2021 in `Copyright: 2019-2020; Ann`, `Ann [2020]` or `2020-08-05 Ann`, or in
     `2020 Ann` with a no-break space. Moving every year on flagged 6 of the 276 real documents.
   - Right: no change. NOTES.md says that a year in the Copyright field isn't a term.
   - Got: exit 1, and "1 changed terms".
6. **Package names ignore case only in ASCII.**
   - Input: accept or waive with `Upstream-Name: Éclair`, and go on with `Upstream-Name: éclair`.
   - Right: it's the same package. NOTES.md says that package names ignore case.
   - Got: `review` calls it another package, `accept` exits with 2, and so does `review --waivers`.

### Gaps for the owner to decide

Each of these was seen, and follows the rules as they're written.

- **Once a loose end is accepted, new restricted files can pass with exit 0.** That happens if the
  pattern misses them for any reason but a missing `/*`. A new `vendor/x.c` was approved under
  `Files: *` despite `Files: vendor/*, x/*`, `Files: vendor/*.[ch]` and a misspelled `File: vendor/*`.
  So was `vendor\\x.c` in a list that has a slash elsewhere, and `café/x.c` with its accent as a
  separate character, as macOS may write it. Should such a loose end come up whenever files are new?
- **A folder's line with no final slash, as `find` prints it, hides a loose end.** `Files: vendor`
  then governs the "file" `vendor`. Once that's waived, the review exits with 0, and `vendor/x.c` is
  approved under `Files: *`. Should a path that has others under it count as a folder?
- **A first review can approve a license that has a condition under it.** All of these exit with 0:
  `MIT / plus Commons Clause`, `GPL-3 or / MIT / if you pay us`, and
  `MIT or GPL-3 / With a paid subscription only.` In the last, the condition is taken as a part of
  the option that the bank doesn't use. Should a first review show each text to the reviewer?
- **A new restriction isn't flagged** if it's on a line that begins with `#`, or under the header's
  Source field. Both exit with 0.
- **`--strip-top` on a plain list is taken if every file is in a folder.** `vendor/x.c` becomes `x.c`,
  and is approved under `Files: *`. `review` shows a loose end, but `accept` takes the release with no
  warning. Should a list with several top folders be refused?
- **A release with no Upstream-Name replaces any package's record,** with no warning.
- **A waiver can't be withdrawn while its license is approved.** `waive` refuses, so the waiver would
  hold again if the license left the list.
- **A hand edit of the waivers file isn't noticed.** A date that was moved to 2099 held.
- **Many different texts under one name all apply to every stanza that names it.** That's the case
  when each component has its own stand-alone `License: MIT` with its holder's line. A change to one
  flags every file. With 4,000 components, a review takes 40 s and the notice is 114 MB.

## 2027-01-09, a second look, at f753ba5

The code is the same, so the bugs and gaps above still stand. Tried on the built program:
- 877 edits of one word in the texts, holders and notes of 276 real Debian documents. Then each
  document refolded, with CR LF, and with its license names in the other case.
- The ways to tie a name to a stand-alone text, and waivers and loose ends across a change of wording.
- Stanzas that split or merge between releases, 20,000 shuffled holders, and huge or deep expressions.
- Odd dates, stanza lines and reasons, repeated options, time zones, and links in the `--out` folder.
- 20 packages accepted into one new record at once, where one won, and 200 overlapping runs of
  `accept` and `review`. Nothing panicked, and nothing was lost.

As above, the approved list is `MIT`, and ` / ` is a line break.

### Bugs, worst first

The first has since been fixed.

1. **A stanza under `A and/or B` gets neither license's text, so changed wording passes with exit 0.**
   - Input: the list `a.c`, and four stanzas: `Files: * / License: MIT and/or GPL-3`,
     `Files: debian/* / License: GPL-3`, `License: MIT` with a text, and `License: GPL-3` with "You may
     freely use it." Waive line 1, and accept with the waiver. Change "freely" to "not", and review
     with `--accepted` and `--waivers`.
   - Right: changed terms, and the waiver no longer holds, as happens with `MIT and GPL-3`. NOTES.md
     treats "and/or" as a joining word, and says that a stanza's wording includes every stand-alone
     stanza for a license that it names. The spec says that changed wording is flagged.
   - Got: exit 0, the file is `waived` and `unchanged`, and `accept` takes the release. The notice has
     neither text, isn't a DRAFT, and says "The vendor gives no text for MIT and/or GPL-3."
   - Without the `debian/*` stanza the review exits with 1, but only for a loose end that doesn't
     show the new words. The waiver still holds, and `accept` still takes the release.
   - Debian's document for findutils has `ISC and/or LGPL-2.1+`. With that stanza's file as the list,
     an edit of the LGPL-2.1+ text passed with exit 0 too.
2. **Splitting or merging a stanza with many holders makes a review.txt too large to read.**
   - Input: 4,000 files `m{i}/a.c`. Accept `Files: *` under MIT with 4,000 holders, one on each line
     (160 KB). Then review a document that has a stanza `Files: m{i}/*` for each holder.
   - Right: a review list that a person can open. The change takes about as much to show as the two
     documents, and README.md doesn't name this shape as slow or large.
   - Got: review.txt is 670 MB, and the review takes 1.3 GB of memory. Merging the stanzas gives a
     file as large. With 500 holders it's 10 MB. With 8,000 it's 2.7 GB, and takes 31 s and 5 GB.
3. **A new year in a stand-alone License stanza's Copyright field changes the terms, and ends a waiver.**
   - Input: `Files: * / License: Closed`, then `License: Closed` with a text and `Copyright: 2020 Ann`.
     Waive and accept it. Change 2020 to 2021, and review.
   - Right: no change. README.md says that new copyright years aren't changes, and NOTES.md that a
     year in the Copyright field isn't a term. Unlike the earlier bug 5, this is a plain year.
   - Got: exit 1, with "1 not approved, 0 waived" and "1 changed terms". `accept` refuses.
4. **Some changes of spelling or spacing that NOTES.md says to ignore need review.** Each of these
   should exit with 0 against the accepted release, and exits with 1.
   - `Apache-2.0` becomes `Apache-2`, with `Apache-2.0` on the list and no text in either release. The
     accepted loose end comes up as new. A change of case did the same in 5 of the real documents.
   - `GPL-2.0-only` becomes `GPL-2-only`, or `BSD-3-Viagénie` (a real name) becomes `BSD-3-VIAGÉNIE`,
     with the first on the list. The file has changed terms, and is no longer approved.
   - A space in a license's text becomes a no-break space. The change is shown as `may[- -]{+ +}use`.
   - `Copyright: Ann, Bob` becomes `Copyright: Ann—Bob`.
5. **The notice doesn't say which option of the header's choice is used.**
   - Input: a header with `License: GPL-3 or MIT`.
   - Right: "Used under: MIT", as for a Files stanza. NOTES.md says that from a choice, the notice
     uses the first approved option.
   - Got: only "License: GPL-3 or MIT" under "The package as a whole".

### Gaps for the owner to decide

Each of these was seen, and broke no written rule. The second and the third have since been closed.

- **A text under `License: GPL-2` isn't the wording of `GPL-2+`.** With `GPL-2+` approved and the loose
  ends accepted, "may use" became "may not use" with exit 0, where a stanza that governs no file named
  `GPL-2`. With no such stanza it's a loose end, but the new words aren't shown, and the notice leaves
  the text out. Should a name with `+` take in the plain name's text, as one with an exception does?
- **The wording of an accepted loose end can change unseen.** `Files: vendor / License: MIT` points at
  the accepted `vendor/x.c`. Its text went from "may use" to "may not use", and the review exited
  with 0. Should the loose end come up again when its stanza's terms change?
- **An option that's given twice loses its first value, with no warning.** A withdrawal with
  `--stanza 5 --stanza 9` exits with 0, and line 5's files are still waived. `--files one --files two`
  audits only `two`, and exited with 0 though `one` had an uncovered file. Should a repeat be refused?
- **A no-break space after a pattern is a part of it,** though it's ignored after a path. The loose end
  reads as "the pattern v/* governs no file", and points at nothing. Once it was accepted, a new GPL
  file `v/x` was approved under `Files: *` with exit 0. It's one more way into the first gap above.
