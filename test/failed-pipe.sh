#!/bin/sh
# An unpack that fails gives pack no articles, and that never costs an archive, however it's named.
set -eu

printf '0: 1\n1: 0\n' | "$PROGRAM" pack - a > /dev/null
{ cat a; echo; } > damaged
ln -s a soft
ln a hard

for route in 'typo a' 'typo soft' 'typo hard' 'damaged damaged'; do
  set -- $route
  cp "$2" before
  code=0
  "$PROGRAM" unpack "$1" - 2> /dev/null | "$PROGRAM" pack - "$2" > out 2> err || code=$?
  [ "$code" = 1 ] && [ ! -s out ] && grep -q 'no articles' err && cmp "$2" before || {
    echo "from $1 to $2, pack exited with $code: $(cat err)"
    exit 1
  }
done

# Nothing is lost in a device, or where a link leads nowhere. An article with no links still counts.
"$PROGRAM" pack - /dev/null < /dev/null > out
ln -s new dangling
"$PROGRAM" pack - dangling < /dev/null > out
[ -s new ]
echo 0: | "$PROGRAM" pack - a > out
[ "$("$PROGRAM" unpack a -)" = 0: ]
