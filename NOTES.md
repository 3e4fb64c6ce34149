# Notes

## Open questions about the spec
There are none.

## Rules that must always hold
1. Unpacking gives me exactly the links that I packed, under my own article numbers.
2. Looking up one article gives me the same links as unpacking everything.
3. An archive that's cut short or damaged is refused, and so is a wrong file that I name as an
   archive, a listing or a list. I never get wrong links or a crash from one. No line is printed,
   and no file is saved.
4. A lookup is quick, because it never follows more than three copies.
5. The bits per link that I'm told are those of a real archive, with nothing left out.
6. Ten million links take seconds, and a hundred million fit in an ordinary computer's memory.
7. Blank lines and spacing make no difference to my archive or its report, whatever the listing's
   size, and whether it comes from a file or a pipe.
8. A is among B's backlinks exactly when B is among A's links. None is missed, invented or given
   twice, and the reversed listing, the orphans and the popular articles always agree with that.
9. Articles from standard input get exactly the lines that they get on the command line.
10. A `pack` that's given no articles never destroys what I had.

## Other rules

### Listings
- There can be at most 4,294,967,295 articles, and `--links` has the same limit.
- A listing may have CR LF line ends and a byte-order mark, but no spacing inside a number. Among a
  line's links, a lone CR or a form feed counts as a space. `unpack` writes single spaces and LF.
- A blank line never stands for an article, so a listing of nothing else has no articles. It does
  count in a message's line number, which is the one that an editor shows.

### Archives
- `pack` saves the smaller of the two archives. If renumbering doesn't pay for its table, the
  original numbers are kept, and the report says so. Renumbering needn't gain anything if most
  articles have no links of their own.
- The same listing always gives the same archive from one release, and the same options give the
  same made-up listing in every release.
- A later release may make a different archive, in the same format, and opens those of every release
  before it. The encyclopaedia's archives of ten and a hundred million links have to be no larger
  than the first release's.
- Archives come from people whom the owner trusts, so a forged one, whose checksum is right, needn't
  be detected. A list in it that makes no sense is only refused when it's reached, so a plain
  `unpack` may already have printed some lines, though it saves no file.

### Files
- A file is replaced whole or not at all, and a command refuses to overwrite its own input. That
  includes one that's redirected, as in `pack - in < in`, `unpack in - >> in` or
  `links a - < in >> in`.
- `pack` follows symbolic links when it looks at the file that a listing of no articles would
  replace.
- `pack` refuses to send the archive to its own standard output, since the report goes there.

### Asking about articles
- `links` and `backlinks` print nothing unless they can answer for every article that was named.
- They read a list before the archive. So a bad line in it is reported ahead of any fault in the
  archive, or any article that isn't there. An empty list still needs a sound archive.
- A number in a list may have any number of leading zeros. A sign is refused there, though `+7` is
  accepted on the command line. So is a CR with no LF after it, even at the very end.
- A number of 2^63 or more in a list is refused by its line's number, with exit code 1.
- These are wrong command lines: an article of 2^63 or more, a `--top` that isn't from 1 to
  4,294,967,295, and standard input as both the archive and the list, as in `links /dev/stdin -`.
- It's a success if `orphans` or `popular` has nothing to print.
