# Notes

## Open questions about the spec
- **Which format is the copyright document in?** SPEC.md doesn't name one. It describes Debian's
  machine-readable copyright format 1.0 (DEP-5), so the program reads that.
- **Does approving `GPL-3` approve `GPL-2+`, or `GPL-3 with Bison exception`?** Taken as no. The
  approved list has to name each, since that's a legal judgment and the bank's to make.
- **What counts as a file's terms?** Taken as its license, the wording of each license that it
  names, its copyright holders and its stanza's other fields, since a vendor can put a restriction
  in any of them. Copyright years don't count.
- **May a release be accepted with unapproved files?** Taken as only if the reviewer says so. The
  files stay unapproved, and come up again at every review.

## Rules that must always hold
1. The last stanza that matches a file governs it.
2. A file that no stanza covers is never approved.
3. A choice of licenses needs one approved option, and a combination needs them all. No file is
   ever approved under a license that isn't on the bank's list.
4. A file whose license or license wording changed since the accepted release is flagged, even if
   the license's name is the same.
5. No file drops out: each listed file gets one verdict, and is in the notice.
6. The accepted release changes only when a reviewer accepts another, and one with unapproved files
   is never accepted by accident.

## Other rules
