# linkpack

Shrinks an encyclopaedia's cross-references into an archive that's small enough to hold in memory,
and in which one article's links can still be looked up in a few microseconds.

It renumbers the articles by recursive bisection, so that those with similar links end up close.
The upper splits swap whole groups of related articles between halves, and the lower ones swap
single articles. Each list is then stored as runs copied from a similar earlier one, and its
leftovers as Huffman-coded gaps. You only ever see your own article numbers.

## Running it

    stet release -o out/linkpack
    out/linkpack demo

The demo makes up ten million links, clustered by topic and shuffled, packs them in memory and
reports. `--links 100000000` gives the full set, and `--seed N` another encyclopaedia.

    469,286 articles, 10,000,000 links

    bits per link         as numbered     renumbered
      link lists                14.56           6.69
      index                      0.48           0.43
      original numbers           0.00           0.89
      codes and header           0.00           0.00
      total                     15.04           8.01
    bytes                  18,797,100     10,010,947

The other commands work on files:

    out/linkpack generate links.txt         # takes the same options as demo
    out/linkpack pack links.txt links.pack  # prints the same table
    out/linkpack links links.pack 7 4000    # prints just these articles' lines
    out/linkpack unpack links.pack - | cmp - links.txt

A listing has a line for each article, in order from 0, such as `7: 2 40 41`. In place of its name,
`-` means standard input or output. The exit code is 1 if a listing, an archive or an article's
number is refused, and 2 for a wrong command line or a file that can't be used.

On four cores, with the best time of a few runs and the peak memory:

| | 10 million links | 100 million |
|-|-|-|
| Bits per link | 15.04, or 8.01 renumbered | 19.38, or 8.51 renumbered |
| Archive | 10 MB | 106 MB |
| `demo` | 0.33 s, 89 MB | 2.8 s, 630 MB |
| `pack` | 0.23 s, 89 MB | 2.2 s, 630 MB |
| `unpack` to a file | 0.13 s, 60 MB | 1.3 s, 420 MB |
| `links`, one article | 5 ms, 7 MB | 28 ms, 27 MB |
| `links`, 100,000 articles | 0.14 s, 51 MB | 0.24 s, 56 MB |

`unpack` holds all the links before it prints any, since that's three times as fast as looking each
article up. `links` reads and checks the whole file each time, but keeps little of it. A graph
whose articles don't fall into groups is bisected article by article, and packs about ten times
more slowly than the table says.

## How sure it is

**Proved**
- An archive that's cut short anywhere, or has any one byte changed, is refused when it's opened
  whole. `unpack` and `links` usually check it in pieces instead, which is only tested.
- No bytes can crash the opening of a whole archive, or the decoding of one list.
- A lookup's answer is worked out from at most four lists: its own, and three that it copies from.
- Splitting a number into a Huffman token and raw bits loses nothing. The table that joins them
  again as a list is read is only tested.

**Checked on every run**
- Before an archive is saved, it's opened and unpacked, and every article's links are compared with
  those that were read. The new numbers are checked to be one-to-one, and that check is proved. If
  either check fails, the program stops and saves nothing.
- Wider damage is caught by a CRC-64. That stops accidents, but not a forger.

**Only tested**
- That packing always passes those checks, and that listings are read and written correctly. The
  fast parser, printer, generator and comparison of lists are each compared with a plain version.
- That checking a file in pieces refuses whatever opening it whole would.
- That a lookup agrees with unpacking. They share the code that decodes one list, and both are
  compared with a slow, separate reader that goes from start to end.
- That a forged archive can't crash the rest of a lookup or of unpacking, such as finding where a
  list begins.
- That the reported size is the archive's, that renumbering helps, that the number of cores makes
  no difference to the result, and that an archive from the first release still opens.

slow/times.py measures time and memory. slow/full-size.sh takes the full set through the commands.

## The code

| In src/ | |
|-|-|
| main, demo, report | the commands |
| listing, listing_file, scanner, printer | reading and writing listings |
| invent, graph, rows | making up a graph, and holding one |
| bisection, groups, numbering | renumbering |
| sketches; parts, halves | the quick way to split a group, and the thorough one |
| compressor, packing, sources | making an archive, and choosing what each list copies from |
| archive | the format, which is described at its top, lookups and unpacking |
| archive_file, shelves | reading an archive's file in pieces, and holding what was found |
| envelope, lists, codes, offsets, bits | the parts of the format |
| picks, ranked_set | telling which lists are alike, and a set of articles |
