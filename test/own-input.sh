#!/bin/sh
# No command writes to the file that it reads, however the two are named or redirected.
set -eu
. "$(dirname "$0")/helpers.sh"

echo '0: 0' > listing
"$PROGRAM" pack listing archive > /dev/null
ln -s in soft

# Runs a command line, which may have redirections, with a copy of the first argument as the file
# "in". It has to be refused, and to leave that file as it was.
leaves_alone() {
  rm -f in hard
  cp "$1" in
  ln in hard
  eval "complains 2 'would overwrite the input' $2" > /dev/null || fail "'$2' wasn't refused"
  cmp -s in "$1" || fail "'$2' changed its input"
}

for from in 'in' '- < in' '- <> in' '/dev/stdin < in'; do
  for to in 'in' 'hard' 'soft' 'other >> in' 'other 1<> in'; do
    leaves_alone listing "pack $from $to"
  done
done

for from in 'in' '/dev/stdin < in'; do
  for to in 'in' 'hard' 'soft' '- >> in' '- 1<> in' '/dev/stdout >> in'; do
    leaves_alone archive "unpack $from $to"
    leaves_alone archive "unpack --reversed $from $to"
  done
  for command in "links $from 0" "backlinks $from 0" "orphans $from" "popular $from"; do
    for to in '>> in' '1<> in'; do leaves_alone archive "$command $to"; done
  done
done

echo 0 > list
for command in links backlinks; do
  for to in '>> in' '1<> in' '>> hard'; do leaves_alone list "$command archive - < in $to"; done
  leaves_alone archive "$command in - < list >> in"
done

# A device such as a terminal can be both standard streams, and other files can be redirected.
"$PROGRAM" pack - other < /dev/null > /dev/null
"$PROGRAM" links archive - < /dev/null > /dev/null
"$PROGRAM" pack - other < listing > report
cmp other archive
