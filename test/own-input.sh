#!/bin/sh
# No command writes to the file that it reads.
set -eu

echo '0: 0' > listing
cp listing in
code=0
"$PROGRAM" pack - in < in > /dev/null || code=$?
cmp in listing
[ "$code" = 2 ]
