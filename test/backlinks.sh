#!/bin/sh
# backlinks, unpack --reversed, orphans and popular all agree with what awk and sort make of the
# listing, from a file and from a pipe.
set -eu

compare() {
  "$PROGRAM" pack links.txt links.pack > report
  awk '{ for (i = 2; i <= NF; i++) print $i, NR - 1; print NR - 1, -1 }' links.txt |
    LC_ALL=C sort -k1,1n -k2,2n > pairs
  awk '$2 < 0 { printf "%s%d:", (NR > 1 ? "\n" : ""), $1; next } { printf " %d", $2 }
    END { print "" }' pairs > reversed
  awk '{ n = 0; for (i = 2; i <= NF; i++) n += ($i != NR - 1); print NR - 1, n }' reversed > counts
  awk '$2 == 0 { print $1 }' counts > orphans
  awk '$2 > 0' counts | sort -k2,2nr -k1,1n > popular
  { awk 'NR % 3 == 0' reversed | sort -rn; awk 'NR % 70 == 1 { print; print }' reversed; } > named

  for from in links.pack /dev/stdin; do
    gives reversed unpack "$from" - --reversed
    gives named backlinks "$from" $(cut -d: -f1 named)
    gives orphans orphans "$from"
    gives popular popular "$from" --top 4294967295
  done
}

# Runs a command line with the archive piped to it, and expects it to print the first argument.
gives() {
  expected=$1
  shift
  cat links.pack | "$PROGRAM" "$@" > out
  cmp out "$expected"
}

# It's renumbered, and has more segments than a sweep has shares.
"$PROGRAM" generate links.txt --links 2000000
compare
grep -q 'is renumbered' report
[ "$(wc -l < links.txt)" -gt 81920 ]
"$PROGRAM" pack reversed reversed.pack > /dev/null
gives links.txt unpack reversed.pack - --reversed

# Its one segment has too many links to hold, and its lines are too long for whole chunks.
awk 'BEGIN {
  for (a = 0; a < 1200; a++) {
    printf "%d:", a
    for (t = 1; t < 1200; t++) if (t != a % 50) printf " %d", t
    printf "\n"
  }
}' > links.txt
compare
