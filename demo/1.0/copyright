Format: https://www.debian.org/doc/packaging-manuals/copyright-format/1.0/
Upstream-Name: ledgerkit

Files: README src/* third_party/*
Copyright: 2024-2026 Ledgerkit Ltd
License: MIT

Files: third_party/hash/*
Copyright: 2019 Ann Okafor
License: GPL-3+ or MIT

Files: third_party/zip/*
Copyright: 2011 Bo Lindqvist
License: Zlib
 Permission is granted to anyone to use this software for any purpose,
 including commercial applications. (Shortened for this demo.)

License: MIT
 Permission is hereby granted, free of charge, to any person obtaining a
 copy of this software, to deal in the software without restriction.
 .
 (Shortened for this demo.)

License: GPL-3+
 You can redistribute this under the terms of the GNU General Public
 License, version 3 or any later version. (Shortened for this demo.)
