#!/bin/sh
# Blank lines and spacing make no difference to a large listing's archive or report, from a file or
# a pipe, and a message's line number counts them.
set -eu
. "$(dirname "$0")/helpers.sh"

"$PROGRAM" generate links.txt --links 2000000
"$PROGRAM" pack links.txt links.pack > report

# Some chunks have only blank lines, some have a few, and the rest are left as they were.
blanks() { head -c 1000000 /dev/zero | tr '\0' '\n'; }
{
  blanks
  awk 'NR % 5000 == 0 { sub(/:/, "\t :"); printf "\n \t\r\n  " } { print }' links.txt
  blanks
} > spaced.txt

"$PROGRAM" pack spaced.txt file.pack | cmp - report
cmp file.pack links.pack
cat spaced.txt | "$PROGRAM" pack - piped.pack | cmp - report
cmp piped.pack links.pack

echo '0:' >> spaced.txt
message="line $(($(wc -l < spaced.txt))):"
refuses 1 "$message" pack spaced.txt bad.pack
cat spaced.txt | refuses 1 "$message" pack - bad.pack

# A file may be nearly all blank lines, so no memory is set aside by its size. A hole stands in for
# a terabyte of them, and a mistake stops the command well before it gets there.
{ echo x; for _ in 1 2 3 4 5 6 7 8; do blanks; done; } > huge.txt
truncate -s 1T huge.txt
export STET_CORES=1
refuses 1 'line 1:' pack huge.txt bad.pack
rm huge.txt
