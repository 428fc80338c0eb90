#!/bin/sh
# Strips the top folder from a million files, and compares the reports with the plain list's.
set -eu

awk 'BEGIN {
  for (i = 0; i < 1000000; i++) printf "%s/m%d/f%d.c\n", i % 2 ? "tools" : "lib", i % 40000, i
}' > plain
sed 's|^|ledger-1.0/|' plain > tar-1
sed 's|^|./l\\303\\251dger-2.0/|' plain > tar-2  # Every line has escapes.
printf 'Files: tools/*\nLicense: GPL-3\n Share it.\n\nFiles: lib/*\nLicense: MIT\n Use it.\n' > copyright
printf 'MIT\n' > approved
inputs='--copyright copyright --approved approved --waivers waivers'
saved='--today 2027-03-01 --accepted record'

"$PROGRAM" waive --files tar-1 --strip-top $inputs --stanza 1 --by Dana --reason Tools \
  --until 2027-06-30
"$PROGRAM" accept --files tar-1 --strip-top $inputs $saved
"$PROGRAM" review --files tar-2 --strip-top $inputs $saved --out stripped
"$PROGRAM" review --files plain $inputs $saved --out unstripped

[ "$(grep -c '^tools/.*,GPL-3,waived,unchanged,no$' stripped/files.csv)" = 500000 ]
[ "$(grep -c '^lib/.*,MIT,yes,unchanged,no$' stripped/files.csv)" = 500000 ]
for report in review.txt NOTICE.txt files.csv; do cmp stripped/$report unstripped/$report; done
