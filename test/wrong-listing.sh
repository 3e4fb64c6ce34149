#!/bin/sh
# A wrong file is refused as a listing or a list without being read whole, though it has no line
# ends. Each is piped in, and its writer only gets to the end if the pipe is drained.
set -eu

"$PROGRAM" generate listing --links 100000
"$PROGRAM" pack listing a > /dev/null
cut -d: -f1 listing > list
cp a before
printf '\0\n' > bad-line

# How far pack reads ahead depends on the cores.
export STET_CORES=4

# Pipes in a file and then 100 MB of one byte, and expects a command line to refuse this line.
refuses() {
  start=$1 byte=$2 line=$3
  shift 3
  code=0
  {
    cat "$start"
    head -c 100000000 /dev/zero | tr '\0' "$byte" && echo "'$*' drained a pipe" >> failures
  } 2> /dev/null | "$PROGRAM" "$@" > out 2> err || code=$?
  [ "$code" = 1 ] && [ ! -s out ] && grep -q "line $line:" err ||
    echo "'$*' exited with $code: $(cat err)" >> failures
}

for command in 'pack - a' 'pack /dev/stdin a' 'links a -' 'backlinks a -'; do
  case $command in pack*) good=listing ;; *) good=list ;; esac
  refuses /dev/null '\0' 1 $command
  refuses "$good" '\0' $(($(wc -l < "$good") + 1)) $command

  # Nor is the next line held, though there's nothing wrong with its bytes.
  refuses bad-line ' ' 1 $command
done

cmp a before
[ ! -e failures ] || { cat failures; exit 1; }
