#!/bin/sh
# The number of cores makes no difference to a listing or an archive.
set -eu

"$PROGRAM" generate links.txt --links 1000000
STET_CORES=1 "$PROGRAM" generate - --links 1000000 | cmp - links.txt

"$PROGRAM" pack links.txt many.pack
STET_CORES=1 "$PROGRAM" pack links.txt one.pack
cmp many.pack one.pack
