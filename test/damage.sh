#!/bin/sh
# A renumbered archive of several segments is read in pieces. It gives every article's links, and
# each command refuses it if it's cut or has a changed byte in any of its parts.
set -eu

"$PROGRAM" generate links.txt --links 1000000
"$PROGRAM" pack links.txt links.pack | grep -q 'is renumbered'
[ "$(wc -l < links.txt)" -gt 32768 ]

# The last article is asked for first, so that no answer comes in the archive's own order.
sort -rn links.txt > backward.txt
"$PROGRAM" links links.pack $(cut -d: -f1 backward.txt) | cmp - backward.txt

refuses() {
  code=0
  "$PROGRAM" "$@" > out 2> err || code=$?
  [ "$code" = 1 ] && [ ! -s out ] && grep -q "$message" err || {
    echo "at byte $at, '$*' exited with $code: $(cat err)"
    exit 1
  }
}

all_refuse() {
  refuses unpack bad.pack -
  refuses links bad.pack 0
  refuses unpack bad.pack - --reversed
  refuses backlinks bad.pack 0
  refuses orphans bad.pack
  refuses popular bad.pack
}

size=$(wc -c < links.pack)
for at in 16 20 28 29 $(seq 1000 $((size / 40)) $((size - 1))) $((size - 9)) $((size - 1)); do
  head -c "$at" links.pack > bad.pack
  message='cut short'
  all_refuse

  byte=$(od -An -tu1 -j "$at" -N1 links.pack)
  printf "\\$(printf %o $((byte ^ 1)))" >> bad.pack
  tail -c +$((at + 2)) links.pack >> bad.pack
  message="checksum doesn't match"
  all_refuse
done
