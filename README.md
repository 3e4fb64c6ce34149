# linkpack

Shrinks an encyclopaedia's cross-references into an archive that's small enough to hold in memory,
and in which one article's links can still be looked up in a microsecond or two.

It renumbers the articles by recursive bisection, so that those with similar links end up close.
Each list is then stored as runs copied from a similar earlier one, and its leftovers as
Huffman-coded gaps. You only ever see your own article numbers.

## Running it

    stet release -o out/linkpack
    out/linkpack demo

The demo makes up ten million links, clustered by topic and shuffled, packs them in memory and
reports. `--links 100000000` gives the full set, and `--seed N` another encyclopaedia.

    469,286 articles, 10,000,000 links

    bits per link         as numbered     renumbered
      link lists                14.75           7.05
      index                      0.48           0.43
      original numbers           0.00           0.89
      codes and header           0.00           0.00
      total                     15.23           8.37
    bytes                  19,038,175     10,466,735

The other commands work on files:

    out/linkpack generate links.txt         # takes the same options as demo
    out/linkpack pack links.txt links.pack  # prints the same table
    out/linkpack links links.pack 7 4000    # prints just these articles' lines
    out/linkpack unpack links.pack - | cmp - links.txt

A listing has a line for each article, in order from 0, such as `7: 2 40 41`. In place of its name,
`-` means standard input or output. The exit code is 1 if a listing, an archive or an article's
number is refused, and 2 for a wrong command line or a file that can't be used.

On four cores:

| Links | Bits per link | Archive | Packing | Its peak memory | Unpacking | Memory for lookups |
|-|-|-|-|-|-|-|
| 10 million | 15.23, or 8.37 renumbered | 10 MB | 3 s | 130 MB | 0.3 s | 15 MB |
| 100 million | 19.42, or 9.23 renumbered | 115 MB | 36 s | 1 GB | 3 s | 140 MB |

An open archive takes its own size and about four bytes more for each article. Opening reads and
checks all of it, which takes 0.05 s for the full set.

## How sure it is

**Proved**
- An archive that's cut short anywhere, or has any one byte changed, is refused when it's opened.
- No bytes can crash the opening of an archive, or the decoding of one list.
- A lookup's answer is worked out from at most four lists: its own, and three that it copies from.
- Splitting a number into a Huffman token and raw bits loses nothing.

**Checked on every run**
- Before an archive is saved, every article is looked up in it and compared with the links that were
  read. The new numbers are checked to be one-to-one, and that check is proved. If either check
  fails, the program stops and saves nothing.
- Wider damage is caught by a CRC-64. That stops accidents, but not a forger.

**Only tested**
- That packing always passes those checks, and that listings are read and written correctly.
- That a lookup agrees with unpacking. Both run the same code, and they're compared with a slow,
  separate reader that goes from start to end.
- That a forged archive can't crash the rest of a lookup, such as finding where a list begins.
- That the reported size is the archive's, that renumbering helps, and that the number of cores
  makes no difference to the result.

Time and memory were measured by hand. slow/full-size.sh takes the full set through the commands.

## The code

| In src/ | |
|-|-|
| main, demo, report, listing | the commands, and their text |
| invent, graph, rows | making up a graph, and holding one |
| bisection, halves, numbering | renumbering |
| compressor, packing, sources | making an archive, and choosing what each list copies from |
| archive | the format, which is described at its top, and lookups |
| envelope, lists, codes, offsets, bits | the parts of the format |
