#!/bin/sh
# A wrong file is refused as a listing or a list without being read whole, though it has no line
# ends. Each is piped in, and its writer only gets to the end if the pipe is drained.
set -eu
. "$(dirname "$0")/helpers.sh"

"$PROGRAM" generate listing --links 100000
"$PROGRAM" pack listing a > /dev/null
cut -d: -f1 listing > list
cp a before
printf '\0\n' > bad-line

# How far pack reads ahead depends on the cores.
export STET_CORES=4

# Pipes in a file and then 100 MB of one byte, and expects a command line to refuse this line.
stops_at_line() {
  start=$1 byte=$2 line=$3
  shift 3
  {
    cat "$start"
    head -c 100000000 /dev/zero | tr '\0' "$byte" && fail "'$*' drained a pipe"
  } 2> /dev/null | refuses 1 "line $line:" "$@"
}

for command in 'pack - a' 'pack /dev/stdin a' 'links a -' 'backlinks a -'; do
  case $command in pack*) good=listing ;; *) good=list ;; esac
  stops_at_line /dev/null '\0' 1 $command
  stops_at_line "$good" '\0' $(($(wc -l < "$good") + 1)) $command

  # Nor is the next line held, though there's nothing wrong with its bytes.
  stops_at_line bad-line ' ' 1 $command
done

cmp a before
