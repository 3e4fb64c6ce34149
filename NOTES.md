# Notes

## Open questions about the spec
There are none.

## Rules that must always hold
1. Unpacking gives me exactly the links that I packed, under my own article numbers.
2. Looking up one article gives me the same links as unpacking everything.
3. An archive that's cut short or damaged is refused. It never gives me wrong links or a crash.
4. A lookup is quick, because it never follows more than three copies.
5. The bits per link that I'm told are those of a real archive, with nothing left out.
6. Ten million links take seconds, and a hundred million fit in an ordinary computer's memory.
7. Naming a file that isn't an archive gets me a refusal, never a crash.
8. Blank lines and spacing make no difference to my archive or its report, whatever the listing's
   size, and whether it comes from a file or a pipe.
9. A listing without such spacing pays nothing for it: it packs as fast, and into the same bytes.
10. A is among B's backlinks exactly when B is among A's links. None is missed, invented or given
    twice.
11. The reversed listing, the orphans and the popular articles always agree with `backlinks`.
12. An archive that's cut short or damaged gets me no answer from any of those four: not a line is
    printed, and no file is saved.
13. Articles from standard input get exactly the lines that they get on the command line.
14. Naming articles on the command line pays nothing for that in time, and about 3% at most in
    memory.
15. A `pack` that's given no articles never destroys what I had.
16. Naming a wrong file as a listing or a list gets me a refusal, as it does for an archive.

## Other rules
- An article's links are a set. They may be given in any order, and come back in ascending order. A
  listing that repeats one is refused.
- Bits per link count the whole archive, including the index and the table of original numbers.
- `pack` saves the smaller of the two archives. If renumbering doesn't pay for its table, the
  original numbers are kept, and the report says so.
- An article may link to itself, or to nothing. A link to an article that has no line is refused.
- Article numbers have 32 bits, so there can be at most 4,294,967,295 articles. `--links` has the
  same limit.
- A listing may have extra spaces and tabs anywhere but inside a number, CR LF line ends and a
  byte-order mark. `unpack` writes single spaces and LF.
- Among a line's links, a lone CR or a form feed counts as a space.
- A line that's empty, or has only spaces and tabs, is skipped. It never stands for an article, so a
  listing of nothing else, with or without a byte-order mark, has no articles.
- A message's line number is the one that an editor shows, so it counts blank lines.
- The same listing always gives the same archive from one release, and the same options give the
  same made-up listing in every release. Every release opens the archives of those before it.
- A later release may make a different archive, in the same format. The encyclopaedia's archives
  of ten and a hundred million links have to be no larger than the first release's.
- Renumbering needn't gain anything if most articles have no links of their own.
- A file is replaced whole or not at all, and a command refuses to overwrite its own input. That
  includes one that's redirected, as in `pack - in < in`, `unpack in - >> in` or
  `links a - < in >> in`.
- `pack` looks at the file that a listing of no articles would replace just before it saves, and
  follows links to it. It takes no lock, so it can miss a file that's saved in that moment.
- `pack` refuses to send the archive to its own standard output, since the report goes there.
- `links` prints a line for each article named, in the order named, repeats included.
- `links` prints nothing unless it can answer for every article that was named, though it has to
  hold its answers for that.
- The check before saving needs no lookup, and `unpack` may trade memory for speed, within the
  limits that README.md gives. Past those it may be as slow as from a pipe.
- Unclustered links may take the extra time and memory that README.md gives.
- Archives come from people whom the owner trusts, so a forged one needn't be detected.
- In a forged archive, whose checksum is right, a list that makes no sense is only refused when it's
  reached. So a plain `unpack` may already have printed some lines, though it saves no file.
  `backlinks`, `orphans`, `popular` and `unpack --reversed` read every list before they print, so
  they refuse whatever `unpack` does, whichever articles are named.
- `backlinks` prints a line for each article named, in the order named, repeats included, and its
  numbers ascend. It prints nothing if one of the articles isn't there.
- An article's link to itself shows in `backlinks` and `--reversed`. It counts for nothing in
  `orphans` and `popular`. Having nothing to print is a success.
- In a tie, `popular` puts the lower number first, at the cut too. It leaves out orphans. A `--top`
  that isn't from 1 to 4,294,967,295 is a wrong command line.
- Those four commands store nothing in or beside the archive.
- Only `--reversed` may hold all the links at once. The other three hold none but their answers and
  those being read. An archive's own compressed bytes don't count as links, so one from a pipe is
  held whole, as it is for `links`.
- `links ARCHIVE -` and `backlinks ARCHIVE -` read their whole list before the archive. So a bad line
  anywhere in it means that nothing is printed, and it's reported ahead of any fault in the archive
  or any article that isn't there.
- The list is spaced as a listing may be, and a number may have any number of leading zeros. A sign
  is refused there, though `+7` is accepted on the command line. So is a CR with no LF after it,
  even at the very end.
- A number of 2^63 or more in the list is refused by its line's number, with exit code 1. On the
  command line, it's a wrong command line.
- An empty list still needs a sound archive, and is refused without one (rules 3, 7 and 12).
- The archive and the list can't both be standard input, as in `links /dev/stdin -`. That's a wrong
  command line.
