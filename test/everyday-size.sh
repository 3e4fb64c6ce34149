#!/bin/sh
# Takes the everyday ten million links through each command of the built program, $PROGRAM.
set -eu
. "$(dirname "$0")/helpers.sh"

"$PROGRAM" generate links.txt
[ $(($(wc -w < links.txt) - $(wc -l < links.txt))) = 10000000 ]
[ "$(cksum < links.txt)" = "2073015949 71289044" ]  # as in every earlier release

"$PROGRAM" pack links.txt links.pack > report
"$PROGRAM" unpack links.pack - | cmp - links.txt

awk 'NR % 1000 == 1' links.txt > expected
"$PROGRAM" links links.pack $(cut -d: -f1 expected) | cmp - expected

[ "$("$PROGRAM" orphans links.pack | wc -l)" -eq 1479 ]
[ "$("$PROGRAM" popular links.pack --top 2)" = "$(printf '390291 2013\n47107 1830')" ]
[ "$("$PROGRAM" backlinks links.pack 7)" = '7: 32779 36440 116889 130531 222787 276712' ]
"$PROGRAM" unpack links.pack - --reversed | "$PROGRAM" pack - reversed.pack > /dev/null
"$PROGRAM" unpack reversed.pack - --reversed | cmp - links.txt

# Renumbering takes it from over 15 bits a link to about 8, and neither is more than in the first
# release. The file has the size reported.
awk '$1 == "total" { ok = $2 > 15 && $2 <= 15.23 && $3 <= 8.37 } END { exit !ok }' report
[ "$(awk '$1 == "bytes" { print $3 }' report | tr -d ,)" -eq "$(wc -c < links.pack)" ]

head -c 5000000 links.pack > short.pack
refuses 1 'cut short' unpack short.pack -
