#!/bin/sh
# Audits a package of a million files and 20,000 stanzas, whose long license changes by one word.
set -eu

awk 'BEGIN { for (i = 0; i < 1000000; i++) printf "vendor/m%d/src/f%d.c\n", i % 20000, i }' > files
awk 'BEGIN {
  for (i = 0; i < 20000; i++)
    printf "Files: vendor/m%d/*\nCopyright: Holder %d\nLicense: %s\n\n", i, i, i % 2 ? "MIT" : "ISC"
  print "License: ISC\n Use it freely.\n\nLicense: MIT"
  for (i = 0; i < 500; i++) printf " Clause %d says that you may use the software in this way.\n", i
}' > before
sed 's/Clause 250 says that you may/& not/' before > after
printf 'MIT\nISC\n' > approved

"$PROGRAM" accept --files files --copyright before --approved approved --accepted record
code=0
"$PROGRAM" review --files files --copyright after --approved approved --accepted record \
  --out reports || code=$?

[ "$code" = 1 ]
[ "$(grep -c ',MIT,yes,changed,yes$' reports/files.csv)" = 500000 ]
[ "$(grep -c ',ISC,yes,unchanged,no$' reports/files.csv)" = 500000 ]
[ "$(grep -c '^    vendor/' reports/review.txt)" = 500000 ]
[ "$(grep -cF '{+not +}' reports/review.txt)" = 1 ]
[ "$(grep -c '^    vendor/' reports/NOTICE.txt)" = 1000000 ]
