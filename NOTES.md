# Notes

## Rules that must always hold
1. The last stanza that matches a file governs it.
2. A file that no stanza covers is never approved.
3. A choice of licenses needs one approved option, and a combination needs them all. No file is
   ever approved under a license that isn't on the bank's list.
4. A file whose license or license wording changed since the accepted release is flagged, even if
   the license's name is the same. Whatever else changed, review.txt shows the new words.
5. No file drops out: each listed file gets one verdict, and is in the notice.
6. The accepted release changes only when a reviewer accepts another, and one with files that are
   neither approved nor waived is never accepted by accident.
7. A review never exits with 0 while a pattern that governs nothing points at a new file, or has
   terms that it wasn't accepted on.
8. A record or a waivers file that opens today opens in later versions too, even one made from a
   Windows list, and whatever escapes it holds.
9. A file is waived only if a reviewer waived that very path, on the terms that it has now, and the
   waiver hasn't expired. Only the latest waiver for a path counts. The same goes for the header.
10. A waiver approves nothing, and an uncovered file is never waived. Nor does a waiver hide changed
    terms, new terms or a loose end.
11. Only `waive` changes the waivers, and it never touches the accepted release.
12. The notice never has a waiver's name, reason or date.
13. A list gets the same answers and reports with tar's octal escapes as with its letters written out.

## Other rules
- A name is approved only as it's listed. `GPL-3` approves neither `GPL-2+` nor `GPL-3 with Bison
  exception`.
- A file's terms are its license, the wording of each license that it names, its copyright holders
  and its stanza's other fields. A year in the Copyright field isn't one, even in "until 2030".
- Unapproved files that are accepted on request stay unapproved, and come up at every review unless
  they're waived.
- A first review goes by names alone. So it misses a condition under `License: MIT` that doesn't
  begin with a joining word, such as "plus Commons Clause", and the rest of a title that's folded
  inside a name such as `Public Domain`.
- License names ignore case and a version's final ".0", so `apache-2` is `Apache-2.0`.
- `GPL-2 or later` is one name, which the list has to have. So is a name that goes on with "or" and
  "newer", "higher", "greater", "above" or "any".
- Only the one word "and/or" is read as "and". So `GPL-3 and / or MIT` is a choice, and `or/and` is
  a part of a name.
- If an expression mixes ", and" with ", or", the ", or" binds tighter, which asks for more licenses.
- An expression goes on to the next line if the break is beside "and", "or", "and/or", "with" or a
  comma, in any case, or inside `with … exception`. So a text that begins with "With" needs a " ."
  line above it, or it's joined to the title. If the folded lines have prose before an "or", which
  is two plain words in a row outside an exception's name, the license is unreadable.
- The "or" of "or later" and of "and/or" offers no choice, so it may be folded with wording right
  under it. So may any "or" in a stanza that's neither a Files stanza nor the header.
- A stanza whose license is missing or unreadable still governs its files, and they aren't approved.
  Parentheses that nest about 200 deep are unreadable.
- A stanza's wording is its own text, and every stand-alone License stanza for a license that it
  names. If there's neither, it's the first text that another Files stanza, or else the header,
  gives under that name, or failing that under the same whole expression. Only that first one is
  lent, so a change to a later one flags just its own stanza's files.
- A stanza that's unreadable only because wording follows its folded choice still lends its text,
  under that choice. No other unreadable stanza lends one.
- `A with X exception` also takes in the texts of `A`, `X exception` and `X`, in both of those ways.
- Any change of wording counts, apart from spacing. So does one in an option that the bank doesn't use.
- A new text is shown against the one that it replaces under the same license, where a stanza's own
  text replaces only its own. Failing that, it's shown against the most alike of the other texts
  that the file has lost, if half of the shorter one's opening words are in both. Or else it's whole.
- If the license changed, a text that went with it isn't shown. Nor is one that has only moved to
  another title, unless the file had a text under that title already.
- New files under a license that no accepted file had get all of their texts shown whole.
- The fields Format, Source, Upstream-Name and Upstream-Contact aren't terms in the document's first
  stanza, even if that's a Files stanza. In any other they're notes.
- Package names ignore case, and differ only if both releases give one.
- Years, or ranges of years, that are joined by slashes are years, with or without spaces. So
  `2019/2021-2022` is left out of the holders, but `2019/21` isn't.
- Commas and dashes between the holders don't count, but their order does.
- From a choice, the notice uses the first approved option, and prints the texts of all the options.
- The notice is marked DRAFT unless every file and the header are approved or waived. It gives a
  stanza's waived files an entry apart from its unapproved ones, and doesn't say that they're waived.
- The copyright document is in Debian's machine-readable format 1.0 (DEP-5).
- The header is optional. Its license covers no file.
- A stanza with no Files field is just a license's text only if its fields are License, Comment and
  the likes of License-Reference. Any other is the header if it comes first, or else a loose end.
- A document is refused if it has a line that's no field, a repeated field other than Comment, an
  empty Files field, a carriage return inside a line, or a backslash in a pattern before anything
  but `*`, `?` or a backslash. A line that begins with `#` is a comment, and isn't compared.
- Paths and patterns are case-sensitive. A leading `./` or `/`, a doubled slash and the spaces
  around a path are ignored. Brackets are literal, and a folder's name doesn't cover its files.
- Lines of the file list that end in `/` are folders, and are skipped. A list is refused if it names
  no file, or has a path with `..`, in quotes, or with a NUL, a carriage return or a byte-order
  mark inside it.
- A release is saved with its list's escapes read. Paths that were saved with escapes keep them, and
  so don't match the same names in a new list, which count as new files and aren't waived.
- `--strip-top` refuses a top folder's own line if it has no final slash, as `find` prints it, since
  that's a file in no folder. It takes a list with several top folders so long as no two files meet.
- With `--strip-top`, a list has to pass those checks both as it's given and without its top folder.
  What's left of a line is read like a line of a plain list. So `top/ a.c` is `a.c`, `top/.` is
  skipped, and `top/vendor\x.c` makes a Windows list if no slash is left on any line.
- A release that's accepted or waived with `--strip-top` is saved with its short paths. Paths that
  were saved with their top folder keep it, and so don't match the short ones.
- Around a path and in a license's title, any character that looks blank counts as a space.
- A loose end that points at files changes no file's stanza or verdict, and doesn't stop `accept`.
- If several accepted stanzas had an idle pattern, those whose terms are gone are paired off in order
  with those whose terms are new, to show what changed. Any more are compared with the first.
- A removed file is listed, and needs no review.
- `accept` replaces only a record, and not one with another Upstream-Name. After a package is
  renamed, accept it into a new file.
- A waivers file is of another package if any of its waivers, even a withdrawn one, was given under
  another Upstream-Name. `waive` calls that, or damage, bad input even if it would also refuse.
- The latest waiver is the one that was added last, whatever its date.
- A withdrawal names only the files that its stanza governs in the list that's given. So a waived
  file that's missing from that list is still waived if it comes back on the same terms.
- A waiver for something that's now approved isn't in use, and isn't mentioned. A file that has lost
  its stanza, or whose license can no longer be read, has changed terms since its waiver. That
  includes a title such as `GPL-2 and/or later`, which earlier versions could read and waive.
- `--today` does nothing without `--waivers`.
- A report never overwrites an input. Each is replaced whole, but a run that's killed may leave some
  from the run before. Bad input leaves them all as they were.
- In the reports, control characters and marks that change the direction of text become U+FFFD.
