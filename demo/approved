# One license on each line.
MIT
Apache-2.0
Zlib
