#!/bin/sh
# No command writes to the file that it reads, however the two are named or redirected.
set -eu

echo '0: 0' > listing
"$PROGRAM" pack listing archive > /dev/null
ln -s in soft
failed=0

# Runs a command line, with a copy of the first argument as the file "in".
refuses() {
  rm -f in hard
  cp "$1" in
  ln in hard
  code=0
  eval "\"\$PROGRAM\" $2" > /dev/null 2> err || code=$?
  [ "$code" = 2 ] && cmp -s in "$1" && grep -q 'would overwrite the input' err || {
    echo "'$2' wasn't refused, and exited with $code"
    failed=1
  }
}

for from in 'in' '- < in' '- <> in' '/dev/stdin < in'; do
  for to in 'in' 'hard' 'soft' 'other >> in' 'other 1<> in'; do
    refuses listing "pack $from $to"
  done
done

for from in 'in' '/dev/stdin < in'; do
  for to in 'in' 'hard' 'soft' '- >> in' '- 1<> in' '/dev/stdout >> in'; do
    refuses archive "unpack $from $to"
    refuses archive "unpack --reversed $from $to"
  done
  for command in "links $from 0" "backlinks $from 0" "orphans $from" "popular $from"; do
    for to in '>> in' '1<> in'; do refuses archive "$command $to"; done
  done
done

echo 0 > list
for command in links backlinks; do
  for to in '>> in' '1<> in' '>> hard'; do refuses list "$command archive - < in $to"; done
  refuses archive "$command in - < list >> in"
done

# A device such as a terminal can be both standard streams, and other files can be redirected.
"$PROGRAM" pack - other < /dev/null > /dev/null
"$PROGRAM" links archive - < /dev/null > /dev/null
"$PROGRAM" pack - other < listing > report
cmp other archive
exit "$failed"
