#!/bin/sh
# An unpack that fails gives pack no articles, and that never costs an archive, however it's named.
set -eu
. "$(dirname "$0")/helpers.sh"

printf '0: 1\n1: 0\n' | "$PROGRAM" pack - a > /dev/null
{ cat a; echo; } > damaged
ln -s a soft
ln a hard

for route in 'typo a' 'typo soft' 'typo hard' 'damaged damaged'; do
  set -- $route
  cp "$2" before
  "$PROGRAM" unpack "$1" - 2> /dev/null | refuses 1 'no articles' pack - "$2"
  cmp "$2" before
done

# Nothing is lost in a device, or where a link leads nowhere. An article with no links still counts.
"$PROGRAM" pack - /dev/null < /dev/null > out
ln -s new dangling
"$PROGRAM" pack - dangling < /dev/null > out
[ -s new ]
echo 0: | "$PROGRAM" pack - a > out
[ "$("$PROGRAM" unpack a -)" = 0: ]
