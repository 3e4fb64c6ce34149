#!/bin/sh
# Takes the full hundred million links through each command of the built program, $PROGRAM. Run it
# in an empty folder. It takes about a minute on four cores, and 2 GB of disk.
set -eu

"$PROGRAM" generate links.txt --links 100000000
[ "$(cksum < links.txt)" = "1535821928 817363749" ]  # as in every earlier release
"$PROGRAM" pack links.txt links.pack > report
awk '$1 == "total" { ok = $2 <= 19.42 && $3 <= 9.23 } END { exit !ok }' report  # as in the first release
"$PROGRAM" unpack links.pack - | cmp - links.txt

awk 'NR % 1000 == 1' links.txt > expected
"$PROGRAM" links links.pack $(cut -d: -f1 expected) | cmp - expected
cut -d: -f1 links.txt | "$PROGRAM" links links.pack - | cmp - links.txt

"$PROGRAM" unpack links.pack reversed.txt --reversed
"$PROGRAM" pack reversed.txt reversed.pack > /dev/null
"$PROGRAM" unpack reversed.pack - --reversed | cmp - links.txt

awk 'NR % 1000 == 1' reversed.txt > expected
"$PROGRAM" backlinks links.pack $(cut -d: -f1 expected) | cmp - expected
cut -d: -f1 links.txt | "$PROGRAM" backlinks links.pack - | cmp - reversed.txt

awk '{ n = 0; for (i = 2; i <= NF; i++) n += ($i != NR - 1); print NR - 1, n }' reversed.txt > counts
awk '$2 == 0 { print $1 }' counts > expected
"$PROGRAM" orphans links.pack | cmp - expected
awk '$2 > 0' counts | sort -k2,2nr -k1,1n > expected
"$PROGRAM" popular links.pack --top 4294967295 | cmp - expected
echo passed
