#!/bin/sh
# Audits large packages in the shapes that could make the work grow faster than the input.
set -eu

# Each run takes a second or two. One that tries every pair of something takes minutes.
ulimit -t 20

printf 'MIT\n' > approved

# Writes the file list and the document of a package whose modules are in the folder $1, and whose
# license says $2. $pattern is a stanza's pattern, and $texts says where the license's text is.
write_release() {
  awk -v top="$1" -v modules="$modules" 'BEGIN {
    for (i = 0; i < 10 * modules; i++) printf "%s/m%d/src/f%d.c\n", top, i % modules, i
  }' > files
  awk -v top="$1" -v verb="$2" -v modules="$modules" -v pattern="$pattern" -v texts="$texts" 'BEGIN {
    for (i = 0; i < (texts == "once" ? 500 : 40); i++) text = text " Clause " i " is about use.\n"
    text = text " You " verb " use it.\n"
    sub("TOP", top, pattern)
    for (i = 0; i < modules; i++) {
      printf "Files: " pattern "\nCopyright: Acme\nLicense: MIT\n", i
      if (texts != "once") printf "\nLicense: MIT\n%s", text
      if (texts == "distinct") printf " Copyright holder %d\n", i
      print ""
    }
    if (texts == "once") printf "License: MIT\n%s", text
  }' > copyright
}

# Accepts a release, and reviews the next, which has moved to the folder $1 and is reworded.
check() {
  echo "$modules modules, pattern $pattern, texts $texts, now in $1"
  inputs='--files files --copyright copyright --approved approved --accepted record'
  write_release old can
  "$PROGRAM" accept $inputs > out
  write_release "$1" may
  code=0
  "$PROGRAM" review $inputs --out reports > out || code=$?
  [ "$code" = 1 ]
  [ "$(grep -c ',MIT,yes,.*,yes$' reports/files.csv)" = $((10 * modules)) ]
  if grep -q 'Loose ends' reports/review.txt; then exit 1; fi
}

for pattern in 'TOP/m%d/*' '*/m%d/src/*.c'; do
  for texts in once repeated distinct; do
    # Every stanza takes in all of the distinct texts, so there the notice itself grows faster.
    if [ "$texts" = distinct ]; then modules=1000; else modules=20000; fi
    check old
    check new
  done
done

# One stanza has all of the patterns.
awk 'BEGIN { for (i = 0; i < 200000; i++) printf "lib/m%d/f%d.c\n", i % 20000, i }' > files
awk 'BEGIN {
  print "Files:"
  for (i = 0; i < 20000; i++) printf " */m%d/*\n", i
  print "License: MIT\n Text"
}' > copyright
"$PROGRAM" review --files files --copyright copyright --approved approved --out reports

# Each stanza's pattern governs nothing, and points at ten accepted files and ten new ones.
inputs='--files files --copyright copyright --approved approved --accepted record'
for pattern in 'lib/m%d' '*/m%d/'; do
  awk -v pattern="$pattern" 'BEGIN {
    print "Files: *\nLicense: MIT\n Text"
    for (i = 0; i < 20000; i++) printf "\nFiles: " pattern "\nLicense: Closed\n", i
  }' > copyright
  awk 'BEGIN { for (i = 0; i < 400000; i++) printf "lib/m%d/f%d.c\n", i % 20000, i }' > next
  head -n 200000 next > files
  "$PROGRAM" accept $inputs > out
  mv next files
  code=0
  "$PROGRAM" review $inputs --out reports > out || code=$?
  [ "$code" = 1 ]
  [ "$(grep -c 'points at 10 new files' reports/review.txt)" = 20000 ]
done
