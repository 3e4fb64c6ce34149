#!/bin/sh
# An archive from a pipe is opened whole, and gives the same answers as its file does: a line for
# each article named, in the order named, repeats included.
set -eu

printf '0: 1 2\n1:\n2: 0\n' | "$PROGRAM" pack - a > /dev/null
printf '2: 0\n0: 1 2\n2: 0\n' > expected
cat a | "$PROGRAM" links /dev/stdin 2 0 2 | cmp - expected

# This one is renumbered, and is more than a pipe holds at once.
"$PROGRAM" generate links.txt --links 200000
"$PROGRAM" pack links.txt links.pack | grep -q 'is renumbered'
cat links.pack | "$PROGRAM" unpack /dev/stdin - | cmp - links.txt

{ sort -rn links.txt; awk 'NR % 7 == 1 { print; print }' links.txt; } > expected
cat links.pack | "$PROGRAM" links /dev/stdin $(cut -d: -f1 expected) | cmp - expected

# A header that comes in parts isn't taken for a file that's cut short.
{ head -c 3 links.pack; sleep 0.2; tail -c +4 links.pack; } |
  "$PROGRAM" unpack /dev/stdin - | cmp - links.txt
