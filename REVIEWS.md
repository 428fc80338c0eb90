# Reviews

## 2027-01-09, at d80a4c9

Tried on the built program:
- Real `tar -tf` listings in two locales, pipes, CR LF and byte-order marks, and 6,000 generated
  lists with and without `--strip-top`, against odd documents. Nothing panicked.
- 276 real Debian copyright documents, before and after a change of every year.
- Folded titles, texts that move or trade places, and one document inside another.
- Records and waivers that are empty, cut short, swapped or reached through a link, the last day of
  a waiver, and 30 runs of `waive` at once. Nothing was lost.
- 2.5 million files, very long texts and holder lists, and several shapes of pattern.

Below, the approved list is `MIT`, and ` / ` is a line break in a document.

### Bugs, worst first

1. **A name that tar escapes misses its stanza, and a GPL file passes with exit 0.** In the C locale,
   which is usual in CI, `tar -tf` prints `l-1/café/x.c` as `l-1/caf\303\251/x.c`.
   - Input: `Files: *` under MIT, then `Files: café/*` under GPL-3, each with a text. Accept a
     release that has only `a.c`. Add `café/x.c`, list the tarball with `LC_ALL=C tar -tf`, and
     review it with `--strip-top --accepted`.
   - Right: the file isn't approved, or the list is refused, as git's quoted form of that name is.
     The ticket is to take this listing as it comes, and the GPL-3 stanza is the last that matches.
   - Got: exit 0, and `caf\303\251/x.c,1,MIT,yes,new file,no`. With `--quoting-style=literal`, the
     same tarball gets exit 1 and "1 not approved". A first review has no warning either if the
     pattern governs another file: `docs/?/*` takes `docs/e/x`, and leaves `docs/é/x` approved.
   - The owner may have to relax a "Must hold" of the ticket, since a plain list is read this way too.
2. **review.txt doesn't mention changed wording if the stanza's license changed as well.**
   - Input: accept `Files: * / License: MIT or GPL-3` with the text "You may use it." under it. Then
     review `Files: * / License: MIT` with "You may use it, but not in a bank." under it.
   - Right: the new words are shown. README.md says that review.txt has what needs review and why,
     with the changed words, and the bank uses the file under MIT in both releases. They are shown
     if the text is in a stand-alone `License: MIT` stanza.
   - Got: exit 1, but the only reason is "The license was MIT or GPL-3." That looks harmless, and
     accepting it signs off the restriction.
3. **Patterns that share their start take minutes.**
   - Input: 200,000 files `src/m{i % 20000}/f{i}.c`, and `Files: *` followed by 2,000 stanzas
     `Files: src/*/f{i}.*`, all under MIT. Accept it, and review it against that record.
   - Right: seconds. README.md said that only patterns which spell out neither a path's start nor a
     whole name are slow (it now names these too). With `src/*/f{i}.c` the review takes 0.5 s.
   - Got: 38 s to accept, and 122 s to review.
4. **With `--strip-top`, a doubled slash after the top folder changes the answer.**
   - Input: `Files: *` under MIT, then `Files: a.c vendor/*` under GPL-3, and a list of one line.
   - Right: `top//vendor\x.c` is refused, as `top/vendor\x.c` is, and `top// a.c` is `a.c` under
     GPL-3, as `top/ a.c` is. The ticket says that a doubled slash is ignored first.
   - Got: both lists are taken, and `vendor\x.c` and ` a.c` are approved as MIT.
5. **Some new copyright years count as changed terms.**
   - Input: 2020 becomes 2021 in `Copyright: 2019-2020; Ann`, `Ann [2020]` or `2020-08-05 Ann`, or in
     `2020 Ann` with a no-break space. Moving every year on flagged 6 of the 276 real documents.
   - Right: no change. NOTES.md says that a year in the Copyright field isn't a term.
   - Got: exit 1, and "1 changed terms".
6. **Package names ignore case only in ASCII.**
   - Input: accept or waive with `Upstream-Name: Éclair`, and go on with `Upstream-Name: éclair`.
   - Right: it's the same package. NOTES.md says that package names ignore case.
   - Got: `review` calls it another package, `accept` exits with 2, and so does `review --waivers`.

### Gaps for the owner to decide

Each of these was seen, and follows the rules as they're written.

- **Once a loose end is accepted, new restricted files can pass with exit 0.** That happens if the
  pattern misses them for any reason but a missing `/*`. A new `vendor/x.c` was approved under
  `Files: *` despite `Files: vendor/*, x/*`, `Files: vendor/*.[ch]` and a misspelled `File: vendor/*`.
  So was `vendor\\x.c` in a list that has a slash elsewhere, and `café/x.c` with its accent as a
  separate character, as macOS may write it. Should such a loose end come up whenever files are new?
- **A folder's line with no final slash, as `find` prints it, hides a loose end.** `Files: vendor`
  then governs the "file" `vendor`. Once that's waived, the review exits with 0, and `vendor/x.c` is
  approved under `Files: *`. Should a path that has others under it count as a folder?
- **A first review can approve a license that has a condition under it.** All of these exit with 0:
  `MIT / plus Commons Clause`, `GPL-3 or / MIT / if you pay us`, and
  `MIT or GPL-3 / With a paid subscription only.` In the last, the condition is taken as a part of
  the option that the bank doesn't use. Should a first review show each text to the reviewer?
- **A new restriction isn't flagged** if it's on a line that begins with `#`, or under the header's
  Source field. Both exit with 0.
- **`--strip-top` on a plain list is taken if every file is in a folder.** `vendor/x.c` becomes `x.c`,
  and is approved under `Files: *`. `review` shows a loose end, but `accept` takes the release with no
  warning. Should a list with several top folders be refused?
- **A release with no Upstream-Name replaces any package's record,** with no warning.
- **A waiver can't be withdrawn while its license is approved.** `waive` refuses, so the waiver would
  hold again if the license left the list.
- **A hand edit of the waivers file isn't noticed.** A date that was moved to 2099 held.
- **Many different texts under one name all apply to every stanza that names it.** That's the case
  when each component has its own stand-alone `License: MIT` with its holder's line. A change to one
  flags every file. With 4,000 components, a review takes 40 s and the notice is 114 MB.
