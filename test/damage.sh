#!/bin/sh
# A renumbered archive of several segments is read in pieces. It gives every article's links, and
# each command refuses it if it's cut or has a changed byte in any of its parts.
set -eu
. "$(dirname "$0")/helpers.sh"

"$PROGRAM" generate links.txt --links 1000000
"$PROGRAM" pack links.txt links.pack | grep -q 'is renumbered'
[ "$(wc -l < links.txt)" -gt 32768 ]

# The last article is asked for first, so that no answer comes in the archive's own order.
sort -rn links.txt > backward.txt
"$PROGRAM" links links.pack $(cut -d: -f1 backward.txt) | cmp - backward.txt

# Expects each command to refuse an archive, with these words.
all_refuse() {
  refuses 1 "$2" unpack "$1" -
  refuses 1 "$2" links "$1" 0
  refuses 1 "$2" unpack "$1" - --reversed
  refuses 1 "$2" backlinks "$1" 0
  refuses 1 "$2" orphans "$1"
  refuses 1 "$2" popular "$1"
}

size=$(wc -c < links.pack)
for at in 16 20 28 29 $(seq 1000 $((size / 40)) $((size - 1))) $((size - 9)) $((size - 1)); do
  bad=bad-at-$at.pack
  head -c "$at" links.pack > "$bad"
  all_refuse "$bad" 'cut short'

  byte=$(od -An -tu1 -j "$at" -N1 links.pack)
  printf "\\$(printf %o $((byte ^ 1)))" >> "$bad"
  tail -c +$((at + 2)) links.pack >> "$bad"
  all_refuse "$bad" "checksum doesn't match"
  rm "$bad"
done
