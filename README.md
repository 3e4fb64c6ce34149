# linkpack

linkpack compresses an encyclopaedia's cross-references. A hundred million links fit in an archive
of about 106 MB, and you can still look up one article's links without unpacking the rest. It can
also tell you what links to an article.

It saves space by renumbering the articles so that those with similar links end up close together.
Each list of links is then stored as runs copied from a similar earlier list, plus what's left over.
You only ever see your own article numbers.

## Packing your own links

Build the program, which puts it in out/.

    stet release -o out/linkpack

Write your links as a *listing*. That's a text file with a line for each article, in order from 0.
The line `1: 2 5` says that article 1 links to articles 2 and 5.

    printf '%s\n' '0: 1 2 5' '1: 2 5' '2: 0 2' '3: 2 3' '4:' '5: 1 5' '6: 2' > links.txt

Pack the listing into an archive.

    out/linkpack pack links.txt links.pack

That prints a report of the archive's size, with and without renumbering. An archive this small is
nearly all header.

    7 articles, 12 links

    bits per link         as numbered     renumbered
      link lists                 2.67           2.67
      index                      2.67           2.67
      original numbers           0.00           2.00
      codes and header          72.67          72.67
      total                     78.00          80.00
    bytes                         117            120

    The archive keeps the original numbers, since renumbering saves nothing.

Look up some articles.

    out/linkpack links links.pack 5 0

That prints their lines, in the order that you named them.

    5: 1 5
    0: 1 2 5

Unpack everything. The new listing is the same as yours, so `cmp` prints nothing.

    out/linkpack unpack links.pack unpacked.txt
    cmp unpacked.txt links.txt

## The other commands

These say what links to an article.

    out/linkpack backlinks links.pack 5                 # prints "5: 0 1 5", as those link to 5
    out/linkpack unpack links.pack back.txt --reversed  # writes such a line for every article
    out/linkpack orphans links.pack                     # prints 3, 4 and 6, which no other links to
    out/linkpack popular links.pack --top 1             # prints "2 4", as four others link to 2

`popular` prints the ten articles that the most others link to, unless you give `--top`. In a tie
the lower number comes first, and orphans are left out. An article's link to itself shows in
`backlinks` and `--reversed`, and counts for nothing in `orphans` and `popular`.

If you give `-` in place of the articles, `links` and `backlinks` read a *list* of them from
standard input. In place of a listing's name, `-` means standard input or output.

    out/linkpack orphans links.pack | out/linkpack links links.pack -

To try a large encyclopaedia, have the program make one up, with its articles clustered by topic and
then shuffled. Both commands make ten million links. `--links 100000000` gives the full set, and
`--seed N` gives another encyclopaedia.

    out/linkpack generate made-up.txt  # writes its listing
    out/linkpack demo                  # packs it in memory, reports, and times some lookups

## Input and exit codes

In a listing, blank lines and extra spaces and tabs are ignored. An article's links may be in any
order, and come back in ascending order. The listing is refused if it repeats a link, or has a link
to an article that has no line.

A list has one article's number to a line, in digits, and may be empty. Blank lines, spaces and tabs
around a number, CR LF line ends and a byte-order mark are ignored. Each article gets its usual
line, in the list's order, repeats included. If a line has anything else, or an article isn't there,
nothing is printed. The message gives that line's number, or that article's.

The exit code is 1 if a listing, a list, an archive or an article's number is refused. It's 2 for a
wrong command line, or a file that can't be used.

## Warnings

- **A listing or a list that's cut short can pass for a whole one,** since its last line needn't
  end.
- A pipe whose writer failed can look like a listing with no articles. So `pack` refuses to let such
  a listing replace a regular file that has anything in it, even an empty archive. But it takes no
  lock, so a file that another program saves just after `pack` has looked can still be lost.
- Ctrl-C during a save leaves the old file as it was, but may leave a hidden one beside it, until
  the next save under that name.
- An archive's checksum catches accidents, but not a forger. A forged archive can give wrong links.

## Time and memory

These were measured on four cores. Each has the best time of a few runs, and the peak memory. Once
an archive is open, one lookup takes a few microseconds.

| | 10 million links | 100 million |
|-|-|-|
| Bits per link | 15.04, or 8.01 renumbered | 19.38, or 8.51 renumbered |
| Archive | 10 MB | 106 MB |
| `demo` | 0.56 s, 86 MB | 4.4 s, 630 MB |
| `pack` | 0.42 s, 92 MB | 3.4 s, 640 MB |
| `unpack` to a file | 0.21 s, 61 MB | 1.9 s, 420 MB |
| `links`, one article | 8 ms, 6 MB | 35 ms, 27 MB |
| `links`, 100,000 articles | 0.19 s, 49 MB | 0.26 s, 56 MB |
| `links -`, 400,000 articles | 0.18 s, 51 MB | 0.25 s, 74 MB |
| `links -`, every article | 0.21 s, 58 MB | 2.6 s, 480 MB |
| `backlinks`, 1,000 articles | 0.09 s, 24 MB | 0.87 s, 54 MB |
| `backlinks`, 100,000 articles | 0.28 s, 73 MB | 1.1 s, 100 MB |
| `backlinks -`, 400,000 articles | 0.40 s, 140 MB | 1.2 s, 170 MB |
| `backlinks -`, every article | 0.44 s, 170 MB | 6.1 s, 1.4 GB |
| `unpack --reversed` to a file | 0.48 s, 96 MB | 5.9 s, 550 MB |
| `orphans` | 0.11 s, 31 MB | 0.91 s, 120 MB |
| `popular` | 0.10 s, 31 MB | 0.99 s, 130 MB |

### What each command holds

**`pack`** is much slower if the articles don't fall into groups, since it then has to move them one
by one. Ten million random links take about 3 s and 130 MB, and a hundred million take 43 s and
1.1 GB.

**`unpack`** holds all the links before it prints any, since that's up to three times as fast as
looking each article up. But past the first million it holds at most four links for each byte of the
archive, and it takes in at most about four million from any one *segment*, which is 16,384 articles
that are stored together. Where the links are denser than that, or far denser in one part, it holds
the archive and looks them up in turn.

**`links`** reads and checks the whole file each time, and keeps its answers and the segments that
it's reading. Those are usually small, but if the long lines come together, one lookup may take as
much memory as the whole archive.

**`backlinks`, `orphans` and `popular`** go through all the links once, on up to four cores. Each
core holds about a million links at most, or a few articles' if those are more. `backlinks` keeps
only its answers, at eight bytes a link, and the other two keep only counts, at 20 bytes an article.

**`unpack --reversed`** holds the archive and goes through it three times, for a third of the
articles each time. So it takes more memory if most links go to one third, and about 950 MB if a
hundred million all do.

### What the input changes

- An archive from a pipe is held whole. `links` then takes 11 s and 680 MB for every article of the
  full set.
- A list from standard input is held whole, at about 16 bytes an article. Naming an article again
  doesn't cost its line's memory again, though a few copies of a line may be on their way out.
- It takes about 3 MB to refuse a file or a pipe that doesn't begin as an archive does, or a regular
  file that's shorter or longer than its archive should be, however large it is. Anything else may
  be read whole before it's refused, such as a damaged archive, a piped one of the wrong length, or
  one that lacks an article that you named.
- A listing or a list is refused soon after a byte that it can't have, as in a file of zeros, and
  that takes a few MB beyond what came before. A long line of only allowed bytes, such as digits and
  spaces, may still be held whole.

## What is proved

The proofs start once the command line, and any listing or list, have been read. They end once the
archive is saved or the answers are found, so gathering and printing those is only tested. They
suppose that an archive doesn't change while it's read, and that memory doesn't run out. They take
the claims of Stet's own libraries as given, such as those of the checksum and the sort.

These are proved of `pack`, `unpack` and `links`:
- `pack` only saves an archive that has passed its check, which the next section describes. It only
  succeeds once that's saved, under the name that you gave.
- Every article of an archive that `pack` saved can be looked up. A lookup and unpacking can only
  give the links that were packed, under your own numbers.
- `pack` only saves an archive of no articles if its last look at that name found no regular file
  with anything in it.
- An archive that's cut short anywhere, or has any one byte changed, gives no links.
- For any archive, a lookup and unpacking never give different links for an article. Even a forged
  one can't give a link twice, or a link to an article that isn't there.
- `links` finds the links of just the articles that you named, in that order, repeats included.
- No bytes can crash opening an archive, a lookup or unpacking.
- One article's links may be copied from another's, and those from a third's. A lookup and unpacking
  never follow a chain of more than three such copies, and they refuse a longer one.
- When `unpack` holds all the links, there are at most 2^20 plus four for each byte of the archive,
  and fewer than five million came from any one segment of 16,384 articles.

These are proved of `backlinks`, `--reversed`, `orphans` and `popular`:
- A is among B's backlinks exactly when a lookup of A gives B. For an archive that `pack` saved,
  that's exactly when you packed that link. Backlinks ascend, and none is given twice.
- `backlinks` finds them for the articles that you named, in that order. `--reversed` finds the same
  ones, but that it covers every article is only tested.
- The orphans are just the articles that no other links to, in ascending order.
- `popular` gives the top N articles and no orphan, each with the true number of others that link to
  it. The highest count comes first, and in a tie the lower number. It gives fewer only if all the
  rest are orphans.
- None of them begins its output if the archive is cut short or has any one byte changed.
- None of them answers unless every article's links can be looked up. A forged archive can still
  pass that test, and give wrong answers.
- No bytes can crash going through the links, or the sorting and ranking after it.
- They write no file but the listing that you name for `--reversed`.

Three steps in reading and printing text are proved too:
- A line of a list gives just the number that its digits spell, and is skipped only if it's blank.
  It's refused just when it has anything but one number and the spacing around it, or its number is
  2^63 or more. No line can crash that.
- Once a command line's numbers have been parsed, they keep their values and their order, and a `-`
  among them is refused.
- Links are turned into text in chunks of at most 65,536, unless a chunk is a single line.

Each of these parts of an archive is proved to read back as it was written:
- A number does, through its Huffman code and the stored table of those codes.
- An article's links do, through the runs that are copied and the gaps between those left over.
- The index does, which says where each article's links begin and end.
- The table of original numbers does, in both directions.

## What is checked on every run

- Before `pack` saves an archive, it opens and unpacks it, and compares every article's links with
  those that it read. It runs no lookup, since a lookup is proved to give the same. It also checks
  that no two articles have the same new number. Both checks are proved, and if either fails, the
  program stops and saves nothing.
- Damage to more than one byte of an archive is caught by a checksum, which is a CRC-64.

## What is only tested

- Packing always passes those checks. The proofs of the parts aren't joined into one, so they leave
  out fitting the codes, choosing what to copy from, and putting the archive together.
- Listings are read and written correctly. The fast parser, printer and generator are each compared
  with a plain version.
- Each command prints all the answers that it found, in order, under the right article's number and
  without a crash. That includes `unpack` and `--reversed` writing every article's line once. The
  whole outputs of `backlinks`, `--reversed`, `orphans` and `popular` are compared with a plain
  search, and with awk and sort.
- Blank lines and spacing change neither the archive nor the report, and a message's line number
  counts them.
- Articles from standard input get the same lines as on the command line, however the list is
  spaced. That includes splitting it into lines, stopping at a bad one and giving its line number.
- Little is read past a byte that a listing or a list can't have, and the refusal is the one that
  the whole line would get.
- `links` holds one answer for an article that's named many times.
- An ordinary archive's file is read a segment at a time, which saves time and memory. Where that
  gives up, the file is opened whole. The proofs cover both ways, so they'd allow it always to give
  up.
- A byte that's misread, or changes between two reads, gives no wrong links.
- Each refusal gets the right message and exit code, and no command writes to its own input.
- A file with the wrong start or the wrong size is refused after only its first bytes are read, and
  an archive from a pipe gives the same answers as its file.
- The format is the one described in the code's comments. A slow, separate reader follows those from
  start to end, and an archive from the first release still opens.
- The reported size is the archive's, renumbering helps, and the number of cores makes no difference
  to the result.

Time and memory are only measured.

## Working on the code

A change has to pass `stet prove --thorough` and `stet test --thorough --scripts`, which also runs
the scripts in test/. Those in slow/ are run by hand: times.py measures the table above, memory.py
checks the memory of repeated articles, wrong files and dense archives, and full-size.sh takes the
full set through the commands. NOTES.md has the rules that must always hold, and the finer points of
what's accepted.

| In src/ | |
|-|-|
| main, demo, report | the commands |
| listing, listing_file, scanner | reading listings |
| listing_writer, printer | writing listings |
| article_list | the articles asked about, from the command line or standard input |
| line_reader | taking a listing's or a list's lines from a stream |
| invent, graph, rows | making up a graph, and holding one |
| bisection, groups, numbering | renumbering by recursive bisection, of whole groups and then single articles |
| sketches; parts, halves | the quick way to split a group, and the thorough one |
| compressor, packing, sources | making an archive, and choosing what each list copies from |
| archive | the format, which is described at its top |
| archive_lookup, archive_segment, archive_check | looking up a list, unpacking a segment, and `pack`'s check |
| envelope, checksums, lists, codes, offsets, bits | the parts of the format |
| archive_file, finder | reading an archive's file whole, and looking up articles in it |
| shortcut and its parts, pieces, shelves | answering from a file a segment at a time, and holding what was found |
| unpack_limits | when `unpack` gives up that shortcut |
| sweep; backlinks, popularity | going through every list, and keeping some links or counting them all |
| picks, ranked_set | telling which lists are alike, and a set of articles |
| the files named _spec | what an archive's bits mean and what a sweep hands over, which the claims are stated in |
| the files named _proofs | lemmas, and the terms that they need |
| samples.tests, and those named plain_ | the tests' shared helpers, and slow versions to compare with |
