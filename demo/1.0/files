README
src/ledger.c
src/legacy.c
third_party/hash/hash.c
third_party/zip/inflate.c
