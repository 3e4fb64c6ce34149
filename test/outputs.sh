#!/bin/sh
# A command that can't deliver its output says so, and exits with 2.
set -eu

printf '0: 0 1\n1:\n' > listing
"$PROGRAM" pack listing archive > /dev/null

# Runs a command line, and expects the first argument in its message.
cannot() {
  message=$1
  shift
  code=0
  "$PROGRAM" "$@" 2> err || code=$?
  [ "$code" = 2 ] && grep -q "$message" err || echo "'$*' exited with $code" >> failures
}

# The archive never shares a file or a pipe with the report.
ln -s /dev/stdout soft
for to in /dev/stdout /dev/fd/1 soft; do
  cannot 'the report' pack listing "$to" >> out
  cannot 'the report' pack listing "$to" | cat >> out
done
cannot 'the report' pack listing out >> out
[ ! -s out ] || echo 'pack wrote to its standard output' >> failures
"$PROGRAM" pack listing /dev/null > /dev/null

for command in 'demo --links 9' 'generate - --links 9' 'pack listing other' 'unpack archive -' \
    'links archive 0' 'unpack archive - --reversed' 'backlinks archive 0' 'orphans archive' \
    'popular archive'; do
  cannot 'disk is full' $command > /dev/full
done

[ ! -e failures ] || { cat failures; exit 1; }
