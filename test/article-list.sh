#!/bin/sh
# links and backlinks read their articles from a real pipe or a redirected file.
set -eu
. "$(dirname "$0")/helpers.sh"

"$PROGRAM" generate links.txt --links 2000000
"$PROGRAM" pack links.txt a > /dev/null
"$PROGRAM" unpack a backlinks.txt --reversed

for command in links backlinks; do
  # This has every article, backward, and then some of them twice more.
  { sort -rn "$command.txt"; awk 'NR % 7 == 1 { print; print }' "$command.txt"; } > expected
  cut -d: -f1 expected > list
  "$PROGRAM" "$command" a - < list | cmp - expected
  cat list | "$PROGRAM" "$command" a - | cmp - expected
  cat a | "$PROGRAM" "$command" /dev/fd/3 - 3<&0 < list | cmp - expected
  { cat list; echo 7:; } | refuses 1 "line $(($(wc -l < list) + 1)):" "$command" a -
  { cat list; echo 9999999; } | refuses 1 'no article 9999999' "$command" a -

  # A file is read from where it stands.
  tail -n +2 expected > rest
  { read -r _; "$PROGRAM" "$command" a -; } < list | cmp - rest

  "$PROGRAM" "$command" a $("$PROGRAM" orphans a) > expected
  "$PROGRAM" orphans a | "$PROGRAM" "$command" a - | cmp - expected

  # A byte-order mark, a number and a line's end may each come in parts.
  "$PROGRAM" "$command" a 12 3 > expected
  for part in '\357' '\273\2771' '2\r' '\n3'; do printf "$part"; sleep 0.1; done |
    "$PROGRAM" "$command" a - | cmp - expected

  cat a | refuses 2 'since the articles do' "$command" /dev/stdin -
  refuses 2 'since the articles do' "$command" /dev/fd/0 - < a

  # Input that can't be read isn't taken for an empty list.
  refuses 2 'standard input' "$command" a - < .
done
