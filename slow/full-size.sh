#!/bin/sh
# Takes the full hundred million links through each command of the built program, $PROGRAM. Run it
# in an empty folder. It takes about ten seconds on four cores, and 1 GB of disk.
set -eu

"$PROGRAM" generate links.txt --links 100000000
[ "$(cksum < links.txt)" = "1535821928 817363749" ]  # as in every earlier release
"$PROGRAM" pack links.txt links.pack > report
awk '$1 == "total" { ok = $2 <= 19.42 && $3 <= 9.23 } END { exit !ok }' report  # as in the first release
"$PROGRAM" unpack links.pack - | cmp - links.txt

awk 'NR % 1000 == 1' links.txt > expected
"$PROGRAM" links links.pack $(cut -d: -f1 expected) | cmp - expected
echo passed
