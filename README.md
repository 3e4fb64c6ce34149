# linkpack

Shrinks an encyclopaedia's cross-references into an archive that's small enough to hold in memory,
and in which one article's links can still be looked up in a few microseconds.

It renumbers the articles by recursive bisection, so that those with similar links end up close.
The upper splits swap whole groups of related articles between halves, and the lower ones swap
single articles. Each list is then stored as runs copied from a similar earlier one, and its
leftovers as Huffman-coded gaps. You only ever see your own article numbers.

## Running it

    stet release -o out/linkpack
    out/linkpack demo

The demo makes up ten million links, clustered by topic and shuffled, packs them in memory and
reports. `--links 100000000` gives the full set, and `--seed N` another encyclopaedia.

    469,286 articles, 10,000,000 links

    bits per link         as numbered     renumbered
      link lists                14.56           6.69
      index                      0.48           0.43
      original numbers           0.00           0.89
      codes and header           0.00           0.00
      total                     15.04           8.01
    bytes                  18,797,100     10,010,947

The other commands work on files:

    out/linkpack generate links.txt         # takes the same options as demo
    out/linkpack pack links.txt links.pack  # prints the same table
    out/linkpack links links.pack 7 4000    # prints just these articles' lines
    out/linkpack unpack links.pack - | cmp - links.txt

A listing has a line for each article, in order from 0, such as `7: 2 40 41`. Blank lines, and extra
spaces and tabs, are ignored. In place of a listing's name, `-` means standard input or output. The
exit code is 1 if a listing, an archive or an article's number is refused, and 2 for a wrong command
line or a file that can't be used.

A listing with no articles, as from a pipe whose writer failed, never replaces a regular file that
has anything in it, even an empty archive. It's refused, and the file is left alone. But the last
line needn't end, so **a listing or a list that's cut short can pass for a whole one**.

Ctrl-C during a save leaves the old file as it was, but may leave a hidden one beside it, until the
next save under that name.

These say what links to an article:

    out/linkpack backlinks links.pack 7 4000            # 7: 2 40 means that 2 and 40 link to 7
    out/linkpack unpack links.pack back.txt --reversed  # that line for every article, as a listing
    out/linkpack orphans links.pack                     # the articles that no other links to
    out/linkpack popular links.pack --top 20            # 7 250 means that 250 others link to 7

`popular` prints the ten articles that the most others link to, unless you give `--top`. In a tie
the lower number comes first, and orphans are left out. An article's link to itself shows in
`backlinks` and `--reversed`, and counts for nothing in `orphans` and `popular`.

Given a lone `-` in place of the articles, `links` and `backlinks` read them from standard input:

    out/linkpack backlinks links.pack - < review.txt
    out/linkpack orphans links.pack | out/linkpack links links.pack -

The list has one article's number to a line, in digits, and may be empty. Each gets its usual line,
in the list's order, repeats included. Blank lines, spaces and tabs around a number, CR LF line ends
and a byte-order mark are ignored. If a line has anything else, or an article isn't there, nothing
is printed and the exit code is 1. The message gives that line's number, or that article's.

On four cores, with the best time of a few runs and the peak memory:

| | 10 million links | 100 million |
|-|-|-|
| Bits per link | 15.04, or 8.01 renumbered | 19.38, or 8.51 renumbered |
| Archive | 10 MB | 106 MB |
| `demo` | 0.56 s, 86 MB | 4.4 s, 630 MB |
| `pack` | 0.42 s, 92 MB | 3.4 s, 640 MB |
| `unpack` to a file | 0.21 s, 61 MB | 1.9 s, 420 MB |
| `links`, one article | 8 ms, 6 MB | 35 ms, 27 MB |
| `links`, 100,000 articles | 0.19 s, 49 MB | 0.26 s, 56 MB |
| `links -`, 400,000 articles | 0.18 s, 51 MB | 0.25 s, 74 MB |
| `links -`, every article | 0.21 s, 58 MB | 2.6 s, 480 MB |
| `backlinks`, 1,000 articles | 0.09 s, 24 MB | 0.87 s, 54 MB |
| `backlinks`, 100,000 articles | 0.28 s, 73 MB | 1.1 s, 100 MB |
| `backlinks -`, 400,000 articles | 0.40 s, 140 MB | 1.2 s, 170 MB |
| `backlinks -`, every article | 0.44 s, 170 MB | 6.1 s, 1.4 GB |
| `unpack --reversed` to a file | 0.48 s, 96 MB | 5.9 s, 550 MB |
| `orphans` | 0.11 s, 31 MB | 0.91 s, 120 MB |
| `popular` | 0.10 s, 31 MB | 0.99 s, 130 MB |

`unpack` holds all the links before it prints any, since that's up to three times as fast as looking
each article up. But past the first million it holds at most four links for each byte of the
archive, and it takes in at most about four million from any 16,384 lists in a row. Where the links
are denser than that, or far denser in one part, it holds the archive and looks them up in turn.

`links` reads and checks the whole file each time, and keeps its answers and the parts that it's
reading. Those are usually small, but if the long lines come together, one lookup may take as much
memory as the whole archive. Both commands hold the whole archive if it comes from a pipe, and then
`links` takes 11 s and 680 MB for every article of the full set. Naming an article again doesn't
cost its line's memory again, in `links` or `backlinks`, though a few copies of a line may be on
their way out at once. A list from standard input is always held whole, at about 16 bytes an
article.

`backlinks`, `orphans` and `popular` read every list once, on up to four cores, each of which holds
about a million links at most, or a few lists if those are longer. `backlinks` keeps only its
answers, at eight bytes a link, and the other two keep only counts, at 20 bytes an article. From a
pipe they hold the compressed archive too. `--reversed` always does, and goes through it three
times, for a third of the articles each time. So it takes more memory if most links go to one third:
about 950 MB if a hundred million all do.

All of these take about 3 MB to refuse a file or a pipe that doesn't begin as an archive does, or a
regular file that's shorter or longer than its archive should be, however large it is. Anything else
may be read whole before it's refused, such as a damaged archive, a piped one of the wrong length,
or one that lacks an article that you named.

A listing or a list is refused soon after a byte that it can't have, as in a file of zeros, and that
takes a few MB beyond what came before. A long line of only allowed bytes, such as digits and
spaces, may still be held whole.

A graph whose articles don't fall into groups is bisected article by article, which is much slower.
Ten million random links take about 3 s and 130 MB to pack, and a hundred million 43 s and 1.1 GB.

## How sure it is

**Proved**

These proofs start once the command line, and any listing or list of articles, have been read. They
end once the archive is saved or the answers are found, so gathering and printing those is only
tested. They suppose that an archive doesn't change while it's read, and that memory doesn't run
out.

Of `pack`, `unpack` and `links`:
- An archive that's cut short anywhere, or has any one byte changed, gives no links.
- `pack` only saves an archive that has passed its check, which is described below. It only succeeds
  once that's saved, under the name that you gave.
- `pack` only saves an archive of no articles if its last look at that name found no regular file
  with anything in it. A file that another program saves just after that look can still be lost.
- Every article of such an archive can be looked up. A lookup and unpacking can only give the links
  that were packed, under your own numbers.
- For any archive, a lookup and unpacking never give different links for an article. Even a forged
  one can't give a link twice, or a link to an article that isn't there.
- `links` finds the links of just the articles that you named, in that order, repeats included.
- When `unpack` holds all the links, there are at most 2^20 and four for each byte of the archive,
  and fewer than five million came from any one segment of 16,384 lists.
- No bytes can crash opening an archive, a lookup or unpacking.
- A lookup and unpacking never follow a chain of more than three copies. They refuse a longer one.

Of `backlinks`, `--reversed`, `orphans` and `popular`:
- A is among B's backlinks exactly when a lookup of A gives B. For an archive that `pack` saved,
  that's exactly when you packed that link. Backlinks ascend, and none is given twice.
- `backlinks` finds them for the articles that you named, in that order. `--reversed` finds the same
  ones, but that it covers every article is only tested.
- The orphans are just the articles that no other links to, in ascending order.
- `popular` gives the top N articles and no orphan, each with the true number of others that link to
  it. The highest count comes first, and in a tie the lower number. It gives fewer only if all the
  rest are orphans.
- None of them begins its output if the archive is cut short or has any one byte changed.
- None of them answers unless every article's links can be looked up. A forged archive can still
  pass that test, and give wrong answers.
- No bytes can crash going through the lists, or the sorting and ranking after it.
- They write no file but the listing that you name for `--reversed`.

Two steps in reading the articles that you name are proved too:
- A line of a list gives just the number that its digits spell, and is skipped only if it's blank.
  It's refused just when it has anything but one number and the spacing around it, or its number is
  2^63 or more. No line can crash that.
- Once a command line's numbers have been parsed, they keep their values and their order, and a `-`
  among them is refused.

So is one step in printing links: no call spells more than 65,536, unless they're all on one line.

And each of these parts of the format reads back as it was written:
- A number, through its token, its Huffman code and the stored table of codes.
- A list's links, through the comparison with its source, its runs and its gaps.
- Where each list begins and ends, through the index.
- The table of original numbers, which leads both ways.

**Checked on every run**
- Before an archive is saved, it's opened and unpacked, and every article's links are compared with
  those that were read. That's `pack`'s check. It runs no lookup, since a lookup is proved to give
  the same. The new numbers are checked to be one-to-one, and that check is proved too. If either
  check fails, the program stops and saves nothing.
- Wider damage is caught by a CRC-64. That stops accidents, but not a forger.

**Only tested**
- That packing always passes those checks. The parts above aren't joined into one proof, so that
  leaves out fitting the codes, choosing sources, and putting the lists and the parts together.
- That listings are read and written correctly. The fast parser, printer and generator are each
  compared with a plain version.
- That each command prints all the answers that it found, in order, under the right article's number
  and without a crash. So it's only tested that `unpack` and `--reversed` write every article's line
  once. The whole outputs of `backlinks`, `--reversed`, `orphans` and `popular` are compared with a
  plain search, and with awk and sort.
- That blank lines and spacing change neither the archive nor the report, and that a message's line
  number counts them.
- That articles from standard input get the same lines as on the command line, however the list is
  spaced. That includes splitting it into lines, stopping at a bad one and giving its line number.
- That little is read past a byte that a listing or a list can't have, and that the refusal is the
  one that the whole line would get.
- That `links` holds one answer for an article that's named many times.
- That an ordinary archive's file is read in pieces, which saves time and memory. Where that gives
  up, the file is opened whole. The proofs cover both ways, so they'd allow it always to give up.
- That a byte which is misread, or changes between two reads, gives no wrong links.
- The message and the exit code that a refusal gets, and that no command writes to its own input.
- That a file with the wrong start or the wrong size is refused after only its first bytes are read,
  and that an archive from a pipe gives the same answers as its file.
- That the format is the one described in the code's comments. A slow, separate reader follows those
  from start to end, and an archive from the first release still opens.
- That the reported size is the archive's, that renumbering helps, and that the number of cores
  makes no difference to the result.

The proofs take the claims of Stet's own libraries as given, such as those of the CRC and the sort.

Time and memory are only measured, by slow/times.py. slow/memory.py checks that `backlinks`,
`orphans` and `popular` don't hold a dense archive's links, and it checks the memory of
repeated articles, wrong files and dense archives. slow/full-size.sh takes the full set through the
commands.

## The code

| In src/ | |
|-|-|
| main, demo, report | the commands |
| listing, listing_file, scanner, printer | reading and writing listings |
| line_reader | taking a listing's or a list's lines from a stream |
| article_list | the articles asked about, from the command line or standard input |
| invent, graph, rows | making up a graph, and holding one |
| bisection, groups, numbering | renumbering |
| sketches; parts, halves | the quick way to split a group, and the thorough one |
| compressor, packing, sources | making an archive, and choosing what each list copies from |
| archive | the format, which is described at its top, lookups and unpacking |
| archive_file, pieces, shelves | answering from an archive's file in pieces, and holding what was found |
| sweep; backlinks, popularity | going through every list, and keeping some links or counting them all |
| envelope, checksums, lists, codes, offsets, bits | the parts of the format |
| the files named _spec | what an archive's bits mean and what a sweep hands over, which the claims are stated in |
| the files named _proofs | lemmas, and the terms that they need |
| picks, ranked_set | telling which lists are alike, and a set of articles |
