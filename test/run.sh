#!/bin/sh
# Runs the built program, $PROGRAM, on a million links.
set -eu

"$PROGRAM" generate links.txt --links 1000000
[ $(($(wc -w < links.txt) - $(wc -l < links.txt))) = 1000000 ]

# The number of cores makes no difference.
STET_CORES=1 "$PROGRAM" generate - --links 1000000 | cmp - links.txt

"$PROGRAM" pack links.txt links.pack
"$PROGRAM" unpack links.pack - | cmp - links.txt

sed -n '1p; 778p; 40001p' links.txt > expected
"$PROGRAM" links links.pack 0 777 40000 | cmp - expected
