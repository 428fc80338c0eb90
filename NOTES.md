# Notes

## Rules that must always hold
1. The last stanza that matches a file governs it.
2. A file that no stanza covers is never approved or waived.
3. A choice of licenses needs one approved option, and a combination needs them all. No file is
   ever approved under a license that isn't on the bank's list.
4. A file whose license or license wording changed since the accepted release is flagged, even if
   the license's name is the same. Whatever else changed, review.txt shows the new words.
5. No file drops out: each listed file gets one verdict, and is in the notice.
6. Only `accept` changes the accepted release, and only `waive` changes the waivers. A release with
   files that are neither approved nor waived is never accepted by accident.
7. A review never exits with 0 while a pattern that governs nothing points at a new file, or has
   terms that it wasn't accepted on.
8. A record or a waivers file that opens today opens in later versions too, even one made from a
   Windows list, and whatever escapes it holds.
9. A file is waived only if a reviewer waived that very path, on the terms that it has now, and the
   waiver hasn't expired. Only the latest waiver for a path counts. The same goes for the header.
10. A waiver approves nothing, and doesn't hide changed terms, new terms or a loose end.
11. The notice never has a waiver's name, reason or date.
12. A list gets the same answers and reports with tar's octal escapes as with its letters written
    out.

## Other rules

### File lists and patterns
- Before anything else, `\200` to `\377` in a list are read as octal bytes, so tar's `caf\303\251`
  is `café`. It's bad input if they aren't UTF-8. A name that really has a backslash before such
  digits can't be listed.
- Lines that end in `/` are folders, and are skipped. A list is refused if it names no file, or has
  a path with `..`, in quotes, or with a NUL, a carriage return or a byte-order mark inside it.
- A list with a backslash and no slash anywhere is taken for a Windows list, and refused. In any
  other, a backslash is a part of a name, so `./b\c.txt` works.
- Paths and patterns are case-sensitive. A leading `./` or `/`, a doubled slash and any
  blank-looking characters around a path are ignored. Brackets are literal, and a folder's name
  doesn't cover its files.
- With `--strip-top`, a list has to pass those checks both as it's given and without its top folder.
  What's left of a line is read like a line of a plain list. So `top/ a.c` is `a.c`, `top/.` is
  skipped, and `top/vendor\x.c` makes a Windows list if no slash is left on any line.
- `--strip-top` refuses a list that would lose a file: one that's in no folder, such as a top
  folder's own line with no final slash, or two from different top folders that would get the same
  path.
- Escapes and `--strip-top` apply only to the list that's given, which is saved as it's then read.
  They don't apply to patterns, or to saved paths. So a path that was saved with its escapes or its
  top folder doesn't match that file in a new list, where it counts as new and isn't waived.

### The copyright document
- A document is refused if it has a line that's no field, a repeated field other than Comment, an
  empty Files field, a carriage return inside a line, or a backslash in a pattern before anything
  but `*`, `?` or a backslash. A line that begins with `#` is a comment.
- A stanza with no Files field is just a license's text only if its fields are License, Comment and
  the likes of License-Reference. Any other is the header if it comes first, or else a loose end.
  The header's license covers no file.
- The fields Format, Source, Upstream-Name and Upstream-Contact aren't terms in the document's first
  stanza, even if that's a Files stanza. In any other they're notes.
- A stanza whose license is missing or unreadable still governs its files, and they aren't approved.

### License titles
- A name is approved only as it's listed. `GPL-3` approves neither `GPL-2+` nor `GPL-3 with Bison
  exception`.
- Names ignore ASCII case, and a ".0" that ends a word or comes before its final "+". So `apache-2`
  is `Apache-2.0`. In a title, any character that looks blank counts as a space.
- `GPL-2 or later` is one name, which the list has to have. So is a name that goes on with "or" and
  "newer", "higher", "greater", "above" or "any".
- "and/or" is "and" in any case, so the approved list can't have it, and `GPL-2 and/or later` is
  unreadable.
- If an expression mixes ", and" with ", or", the ", or" binds tighter, which asks for more
  licenses. Parentheses that nest about 200 deep are unreadable.
- A title goes on to the next line if the break is beside "and", "or", "and/or", "with" or a comma,
  in any case, or inside `with … exception`. So a text that begins with "With" needs a " ." line
  above it, or it's joined to the title. If the folded lines have prose before an "or", which is two
  plain words in a row outside an exception's name, the license is unreadable.
- In a Files stanza or the header, if an "or" that offers a choice is below the field's first line,
  a " ." line has to come between the title and any wording, or the license is unreadable. The "or"
  of "or later" and of "and/or" offers no choice. Other folded titles are taken at their word, so
  `GPL-3` with `or MIT` under it is a choice, even if a condition follows a " ." line.

### Wording and holders
- A stanza's wording is its own text, and every stand-alone License stanza for a license that it
  names. If there's neither, it borrows the first text that another Files stanza, or else the
  header, gives under that name, or failing that under the same whole expression. A change to a
  later such text flags just its own stanza's files.
- `A with X exception` also takes in the texts of `A`, `X exception` and `X`, in both of those ways.
- A stanza that's unreadable only because wording follows its folded choice still lends its text,
  under that choice. No other unreadable stanza lends one.
- Any change of wording counts, apart from ASCII spaces and line breaks. So does one in an option
  that the bank doesn't use.
- In the Copyright field, a year or a range of years that stands as a word of its own isn't a
  holder, even in "until 2030". Nor are several that are joined by slashes, with or without spaces.
  So `2019/2021-2022` is left out of the holders, but `2019/21` isn't.
- Commas between the holders don't count, nor do dashes with spaces around them. Their order does.

### Loose ends
- A license with no text is a loose end only in the header, or in a stanza that governs a file.
- A pattern that governs nothing is one loose end, however many files it points at. review.txt says
  how many those are, and names the first in path order. If it was accepted on the same terms,
  they're just the new files. If its terms changed, review.txt shows how.
- If several accepted stanzas had such a pattern, those whose terms are gone are paired off in order
  with those whose terms are new, to show what changed. Any more are compared with the first.

### Records and waivers
- Unapproved files that are accepted on request stay unapproved, and come up at every review unless
  they're waived.
- Package names ignore ASCII case, and differ only if both releases give one. After a package is
  renamed, accept it into a new file.
- A waivers file is of another package if any of its waivers, even a withdrawn one, was given under
  another Upstream-Name. `waive` calls that, or damage, bad input even if it would also refuse.
- A waivers file is JSON, with a copy of each copyright document that a waiver was given on. The
  latest waiver is the one that was added last, whatever its date.
- A waiver for something that's now approved isn't in use, and isn't mentioned. A file that has lost
  its stanza, or whose license can no longer be read, has changed terms since its waiver.
- `--today` does nothing without `--waivers`.
- An option that takes a value can't be given twice, even with the same value. A flag can.

### The reports
- review.txt shows each text that a file or the header gains, and each change once, however many
  stanzas it affects. A new text is shown against the one that it replaces under the same license,
  where a stanza's own text replaces only its own. Failing that, it's shown against the most alike
  of the other texts that the file has lost, if half of the shorter one's opening words are in both.
  Otherwise it's shown whole, as are all the texts of new files under a license that no accepted
  file had.
- If the license changed, a text that went with it isn't shown. Nor is one that has only moved to
  another title, unless the file had a text under that title already.
- A removed file is listed, and needs no review.
- From a Files stanza's choice, the notice uses the first approved option, and prints the texts of
  all the options.
- The notice is marked DRAFT unless every file and the header are approved or waived. It gives a
  stanza's waived files an entry apart from its unapproved ones, and doesn't say that they're
  waived.
- Each report is replaced whole, but a run that's killed may leave some from the run before. Bad
  input leaves them all as they were.
- In the reports, control characters and marks that change the direction of text become U+FFFD.
