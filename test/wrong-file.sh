#!/bin/sh
# A wrong file is refused without being read whole. These files have a terabyte, nearly all of it a
# hole that takes no disk, so no machine could hold one.
set -eu
. "$(dirname "$0")/helpers.sh"

"$PROGRAM" generate links.txt --links 100000
"$PROGRAM" pack links.txt links.pack > /dev/null

cp links.txt listing
cp links.pack padded
{ printf 'LNKPACK1\0\0\0\0\0\2\0\0'; tail -c +17 links.pack; } > short  # It should have 2 TB.
truncate -s 1T listing padded short

for command in 'links 0' 'unpack -' 'unpack - --reversed' 'backlinks 0' orphans popular; do
  set -- $command
  name=$1
  shift
  refuses 1 "isn't an archive" "$name" listing "$@"
  refuses 1 'extra bytes' "$name" padded "$@"
  refuses 1 'cut short' "$name" short "$@"
  refuses 1 'extra bytes' "$name" /dev/stdin "$@" < padded

  # The writer only gets to its end if the pipe is drained.
  { head -c 10000000 listing && fail "'$command' drained a pipe"; } 2> /dev/null |
    refuses 1 "isn't an archive" "$name" /dev/stdin "$@"
done

rm listing padded short
