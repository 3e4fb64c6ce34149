#!/bin/sh
# A few articles link to all the others. Packing once took time in proportion to their size for each
# list near them, which came to over half a minute here. It should take about a second.
set -eu

awk 'BEGIN {
  n = 400000
  for (a = 0; a < n; a++) {
    printf "%d:", a
    if (a % 40000 == 0) { for (t = 0; t < n; t++) printf " %d", t }
    else { printf " %d %d", (a * 7919) % (n / 2), n / 2 + (a * 4999) % (n / 2) }
    printf "\n"
  }
}' > links.txt

# The limit is on processor time, so a busy machine doesn't trip it.
(ulimit -t 30; "$PROGRAM" pack links.txt links.pack)
"$PROGRAM" unpack links.pack - | cmp - links.txt
