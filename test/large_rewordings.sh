#!/bin/sh
# Changes a long text that 20,000 stanzas share, and checks that review.txt shows it once.
set -eu

# Each run takes a second or two. One that tries every pair of stanzas takes minutes.
ulimit -t 20

printf 'MIT\n' > approved
inputs='--files files --copyright copyright --approved approved --accepted record'

# Each stanza has the same idle pattern and a holder of its own.
printf 'a.c\n' > files
awk 'BEGIN {
  print "Files: *\nLicense: MIT\n Text"
  for (i = 0; i < 20000; i++) printf "\nFiles: vendor\nCopyright: Holder %d\nLicense: ISC\n", i
  print "\nLicense: ISC"
  for (i = 0; i < 500; i++) printf " Clause %d says that you may use it.\n", i
}' > next
cp next copyright
"$PROGRAM" accept $inputs > out
sed 's/Clause 250 says that you may/& not/' next > copyright
code=0
"$PROGRAM" review $inputs --out reports > out || code=$?
[ "$code" = 1 ]
[ "$(grep -c 'The wording of ISC changed' reports/review.txt)" = 20000 ]
[ "$(grep -c '{+' reports/review.txt)" = 1 ]

# Each stanza gives up a text of its own for another license's long one, which they all share.
awk 'BEGIN { for (i = 0; i < 20000; i++) printf "m%d/a.c\n", i }' > files
awk 'BEGIN {
  for (i = 0; i < 20000; i++) printf "Files: m%d/*\nLicense: MIT\n Holder %d allows use.\n\n", i, i
}' > copyright
"$PROGRAM" accept $inputs > out
awk 'BEGIN {
  for (i = 0; i < 20000; i++) printf "Files: m%d/*\nLicense: ISC\n\n", i
  print "License: ISC"
  for (i = 0; i < 500; i++) printf " Clause %d says that you may use it.\n", i
}' > copyright
code=0
"$PROGRAM" review $inputs --out reports > out || code=$?
[ "$code" = 1 ]
[ "$(grep -c 'The wording of ISC is new' reports/review.txt)" = 20000 ]
[ "$(grep -c '{+' reports/review.txt)" = 1 ]
