#!/bin/sh
# A command that can't deliver its output says so, and exits with 2.
set -eu

echo '0: 0' > listing
code=0
"$PROGRAM" pack listing /dev/stdout > out || code=$?
[ "$code" = 2 ] || "$PROGRAM" unpack out -
