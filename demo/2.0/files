README
src/ledger.c
src/report.c
third_party/chart/plot.c
third_party/hash/hash.c
third_party/zip/inflate.c
tools/deploy.sh
