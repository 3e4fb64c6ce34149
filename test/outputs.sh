#!/bin/sh
# A command that can't deliver its output says so, and exits with 2.
set -eu
. "$(dirname "$0")/helpers.sh"

printf '0: 0 1\n1:\n' > listing
"$PROGRAM" pack listing archive > /dev/null

# The archive never shares a file or a pipe with the report.
ln -s /dev/stdout soft
for to in /dev/stdout /dev/fd/1 soft; do
  complains 2 'the report' pack listing "$to" >> out
  complains 2 'the report' pack listing "$to" | cat >> out
done
complains 2 'the report' pack listing out >> out
[ ! -s out ] || fail 'pack wrote to its standard output'
"$PROGRAM" pack listing /dev/null > /dev/null

for command in 'demo --links 9' 'generate - --links 9' 'pack listing other' 'unpack archive -' \
    'links archive 0' 'unpack archive - --reversed' 'backlinks archive 0' 'orphans archive' \
    'popular archive'; do
  complains 2 'disk is full' $command > /dev/full
done
