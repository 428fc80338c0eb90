#!/bin/sh
# Waives half of a million files, three times over, in a package of 20,000 stanzas.
set -eu

awk 'BEGIN {
  for (i = 0; i < 1000000; i++) printf "%s/m%d/f%d.c\n", i % 2 ? "tools" : "lib", i % 40000, i
}' > files
printf 'MIT\n' > approved
inputs='--files files --copyright copyright --approved approved --waivers waivers'

# Writes the document of the year $1. With $2 set, each folder of tools has a stanza of its own.
write_copyright() {
  awk -v year="$1" -v is_split="${2-}" 'BEGIN {
    print "Files: tools/*\nCopyright: " year " Bo\nLicense: GPL-3\n"
    for (i = 0; i < 40000; i += 2) printf "Files: lib/m%d/*\nLicense: MIT\n\n", i
    for (i = 3; is_split && i < 40000; i += 2)
      printf "Files: tools/m%d/*\nCopyright: Bo\nLicense: GPL-3\n\n", i
    print "License: MIT\n Use it freely.\n\nLicense: GPL-3"
    for (i = 0; i < 500; i++) printf " Clause %d says that you must share it in this way.\n", i
  }' > copyright
}

for year in 2025 2026 2027; do
  write_copyright $year
  "$PROGRAM" waive $inputs --stanza 1 --by Dana --reason Tools --until $year-12-31 > out
  [ "$(cat out)" = "Waived 500,000 files under GPL-3, until $year-12-31." ]
done

"$PROGRAM" accept $inputs --today 2027-12-31 --accepted record
write_copyright 2028 split
"$PROGRAM" review $inputs --today 2027-12-31 --accepted record --out reports
[ "$(grep -c ',GPL-3,waived,unchanged,no$' reports/files.csv)" = 500000 ]
[ "$(grep -c '^    tools/' reports/review.txt)" = 500000 ]
[ "$(grep -c 'Waived by Dana' reports/review.txt)" = 1 ]
