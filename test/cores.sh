#!/bin/sh
# The number of cores makes no difference to a listing or an archive, and nor does reading the
# listing from a pipe.
set -eu

"$PROGRAM" generate links.txt --links 2000000
STET_CORES=1 "$PROGRAM" generate - --links 2000000 | cmp - links.txt

"$PROGRAM" pack links.txt many.pack
STET_CORES=1 "$PROGRAM" pack links.txt one.pack
cmp many.pack one.pack

cat links.txt | "$PROGRAM" pack - piped.pack
cmp many.pack piped.pack
