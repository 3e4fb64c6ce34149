# Reviews

## 2027-01-07, at 6e7bbac

I found one bug, which costs memory. No sound archive gave a wrong answer, and nothing panicked.

### Bug: `links` holds gigabytes of output when a long line is asked for many times

    { echo "0:" $(seq 1 100000); seq 1 100000 | sed 's/$/: 0/'; } > star.txt
    linkpack pack star.txt star.pack                            # 289 KB
    yes 0 | head -10000 | linkpack links star.pack - | cksum
    yes 0 | head -10000 | linkpack backlinks star.pack - | cksum

**What's right.** There's one answer, of 589 KB, to be printed 10,000 times, so `links` should take
little memory. README.md says that it "keeps little besides its answers", and that holding "all of
its output too, repeats included" is what happens if the archive comes from a pipe. This one is a
regular file.

**What it did.** The lines are right, but `links` peaks at 6.3 GB, which is more than all of its
output. `backlinks` prints the same bytes in the same time, in 92 MB. Naming the articles on the
command line takes 6.3 GB too. A list of 400,000 articles, of which every twentieth is article 0,
takes 1.2 GB, against 107 MB for `backlinks`.

### For the owner to decide

1. **A failed `unpack` in a pipe can empty an archive.** `unpack typo.pack - | pack - links.pack`
   prints `unpack`'s complaint, but replaces links.pack with an archive of no articles, and `pack`
   exits with 0. Repacking in place, by `unpack a - | pack - a`, does the same if one byte of `a` is
   damaged: 2.9 MB became 102 bytes. An empty listing is allowed, so this breaks no rule. Should
   `pack` refuse to replace an archive with an empty one?
2. **Text that's cut within its last line is accepted,** since that line needn't end. A listing of
   100,000 links, less its last 12 bytes, packs as 99,998. A list whose `123456` is cut to `123`
   gets article 123's line. Both exit with 0. Should a last line with no end get a warning?
3. **A forged archive can give wrong links,** as README.md warns. I changed one bit and mended the
   checksum 500 times, and 115 of those gave wrong backlinks with exit code 0. `links` also answers
   from many forgeries that the other commands refuse, as NOTES.md allows. Will archives ever come
   from people you don't trust?
4. **Ctrl-C during `unpack` leaves a hidden file** beside the output, of 323 MB when I tried it on
   the full set. The old output is intact, and the next save under that name removes the file.
5. **With the archive in a pipe, `links` holds all its output,** as README.md says. So a mend of the
   bug above may leave that case as it is. Is that all right?

### What I tried

- About 1,700 graphs of 12 shapes, at sizes around the code's thresholds, against a separate model.
  Each went through `pack` and every command that reads an archive, from a file and a pipe, with odd
  spacing, bad lines, missing articles, cuts and changed bytes. The reported size was the file's.
- 17 large graphs, most of ten million links: chains, trees, stars, cliques, a grid and index pages.
  Each came back exactly, and so did its reverse. No command took over 12 s.
- The full set, with lists of 400,000 and of every article, 101 million articles, and a demo of a
  billion links (39 s, 5.9 GB).
- Lists with stray CRs, byte-order marks, signs, UTF-16, numbers around 2^32 and 2^63, and 300
  million digits. Lists from a terminal, a socket, a slow pipe and a closed input.
- Archives that were renamed over, rewritten or cut during 720 runs. Each run gave one version's
  whole answer, or was refused with nothing printed. Listings that were cut or replaced during `pack`.
- 2,000 forged archives, symbolic links, named pipes, a full disk, and commands piped into each other.

## 2027-01-07, at 6cb98bc

A second look at the same code. I found two small bugs, both in `unpack`'s memory. No answer was
wrong, and no data was lost. The bug in `links` above is still there, and is worse than either.

### Bug: `unpack` takes more than its whole output in memory when the long lines come together

    awk 'BEGIN { for (a = 0; a < 5000000; a++) { printf "%d:", a
      if (a < 32000) for (t = a % 1666; t < 5000000; t += 1 + int(rand() * 3332)) printf " %d", t
      print "" } }' > front.txt                   # 96 million links, 791 MB
    linkpack pack front.txt front.pack            # 148 MB, in about 50 s
    linkpack unpack front.pack - | cmp - front.txt
    cat front.pack | linkpack unpack /dev/stdin - | cmp - front.txt

**What's right.** README.md says that `unpack` holds the links, which comes to 420 MB for the full
set. This graph has fewer. NOTES.md lets `unpack` trade memory for speed, but here it gains none.

**What it did.** The listing is right, but it peaks at 1.1 GB. From the pipe it takes 233 MB, and is
no slower.

### Bug: `unpack` holds all the links of an archive that's tiny beside them

    seq 0 1599999 | sed "s/$/: $(seq -s ' ' 0 59)/" | linkpack pack - nav.pack    # 4.4 MB
    linkpack unpack nav.pack - | cksum
    cat nav.pack | linkpack unpack /dev/stdin - | cksum

**What's right.** README.md says of the links, "If they'd take far more memory than the archive, it
does look them up in turn". From the pipe, it takes 49 MB and 0.7 s.

**What it did.** It peaks at 370 MB, over 80 times the archive, in 0.4 s. With four times the
articles, an archive of 18 MB takes 1.35 GB, against 87 MB from a pipe. This does buy some speed, as
NOTES.md allows, so it may be README.md that should change.

### For the owner to decide

1. **A wrong file with no line ends is read whole as a listing or a list.** A 2 GB file of zeros
   takes 3.1 GB for `pack` to refuse, 4.2 GB for `pack -` and 2.1 GB for `links ARCHIVE -`. Under
   `ulimit -v 600000`, `pack` and `links` end with "stopped: Memory" and exit code 102. In an
   archive's place, it's refused in 3 MB. Should rule 7 cover listings and lists too?
2. **Small encyclopaedias pack larger than in the first release** (e38c6b2), though NOTES.md says
   that they "have to be no larger". `generate --links 200000 --seed 6` packs to 191,439 bytes,
   against 184,520. Up to 300,000 links, most that I tried are 1 to 3% larger. From a million on,
   all are smaller. Is that rule just for the everyday and full sizes? I took it to be.
3. **Naming articles on the command line takes a little more memory than before the last ticket.**
   `links` for 100,000 articles of the full set takes 55.8 MB, against 54.0 MB at 2586223, as the
   median of 21 runs. It's no slower. Rule 14 says that it "pays nothing". Is 3% close enough?
4. **Renumbering gains nothing if most articles have no links of their own.** In a graph of topics
   of 500, where every tenth article has about 50 links within its topic, the true order takes 6.25
   bits a link, or 10.71 with a table of numbers. Once it's shuffled, renumbering gives 21.05, so
   `pack` keeps the shuffled order, at 18.62. The first release did the same, and the report is
   true. Will real listings have that many stubs?
5. **One lookup can take as much memory as the whole archive.** `links front.pack 4999999` takes 150
   MB to print a line with no links, where README.md says that it "keeps little besides its
   answers". The spec expects an archive to fit in memory, so is that all right?

### What I tried

- Builds of earlier releases, on 136 encyclopaedias of 0 to ten million links. The listings were the
  same, and this release and the first opened each other's archives. The first release's archive of
  the full set gave the same answers to every command.
- Six dense or lopsided graphs of about a hundred million links, the full set with a page that every
  article links to, and ten shuffled graphs of about ten million. Each came back exactly.
- 1,200 listings with an odd byte or a run of spacing at the edge of a piece, the start or the end,
  from a file and a pipe, against a model, line numbers included. Within a listing's links, a lone
  CR or a form feed counts as a space, though a list refuses a lone CR.
- 407 archives with zeroed, swapped or spliced blocks, a changed header, or extra bytes. Every
  command refused each, and printed nothing.
- 420 runs that were signalled, killed, or stopped and continued, and four `pack`s saving to one
  name at once. A saved file was always the old one or a whole new one.
- Pipes that stall for over two minutes, non-blocking pipes and sockets, deleted files as standard
  streams, limits on file size and open files, one to four cores, and odd names and arguments. These
  are refused, with a message: `pack` into a pipe, `/dev/stdin` when it's a socket,
  `pack /dev/stdin` after a file's first line has been read (`pack -` works), and a standard stream
  whose file's path is over 4,096 bytes.
