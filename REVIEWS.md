# Reviews

## 2027-01-07, at 6e7bbac

I found one bug, which costs memory. No sound archive gave a wrong answer, and nothing panicked.

### Bug: `links` holds gigabytes of output when a long line is asked for many times

    { echo "0:" $(seq 1 100000); seq 1 100000 | sed 's/$/: 0/'; } > star.txt
    linkpack pack star.txt star.pack                            # 289 KB
    yes 0 | head -10000 | linkpack links star.pack - | cksum
    yes 0 | head -10000 | linkpack backlinks star.pack - | cksum

**What's right.** There's one answer, of 589 KB, to be printed 10,000 times, so `links` should take
little memory. README.md says that it "keeps little besides its answers", and that holding "all of
its output too, repeats included" is what happens if the archive comes from a pipe. This one is a
regular file.

**What it did.** The lines are right, but `links` peaks at 6.3 GB, which is more than all of its
output. `backlinks` prints the same bytes in the same time, in 92 MB. Naming the articles on the
command line takes 6.3 GB too. A list of 400,000 articles, of which every twentieth is article 0,
takes 1.2 GB, against 107 MB for `backlinks`.

### For the owner to decide

1. **A failed `unpack` in a pipe can empty an archive.** `unpack typo.pack - | pack - links.pack`
   prints `unpack`'s complaint, but replaces links.pack with an archive of no articles, and `pack`
   exits with 0. Repacking in place, by `unpack a - | pack - a`, does the same if one byte of `a` is
   damaged: 2.9 MB became 102 bytes. An empty listing is allowed, so this breaks no rule. Should
   `pack` refuse to replace an archive with an empty one?
2. **Text that's cut within its last line is accepted,** since that line needn't end. A listing of
   100,000 links, less its last 12 bytes, packs as 99,998. A list whose `123456` is cut to `123`
   gets article 123's line. Both exit with 0. Should a last line with no end get a warning?
3. **A forged archive can give wrong links,** as README.md warns. I changed one bit and mended the
   checksum 500 times, and 115 of those gave wrong backlinks with exit code 0. `links` also answers
   from many forgeries that the other commands refuse, as NOTES.md allows. Will archives ever come
   from people you don't trust?
4. **Ctrl-C during `unpack` leaves a hidden file** beside the output, of 323 MB when I tried it on
   the full set. The old output is intact, and the next save under that name removes the file.
5. **With the archive in a pipe, `links` holds all its output,** as README.md says. So a mend of the
   bug above may leave that case as it is. Is that all right?

### What I tried

- About 1,700 graphs of 12 shapes, at sizes around the code's thresholds, against a separate model.
  Each went through `pack` and every command that reads an archive, from a file and a pipe, with odd
  spacing, bad lines, missing articles, cuts and changed bytes. The reported size was the file's.
- 17 large graphs, most of ten million links: chains, trees, stars, cliques, a grid and index pages.
  Each came back exactly, and so did its reverse. No command took over 12 s.
- The full set, with lists of 400,000 and of every article, 101 million articles, and a demo of a
  billion links (39 s, 5.9 GB).
- Lists with stray CRs, byte-order marks, signs, UTF-16, numbers around 2^32 and 2^63, and 300
  million digits. Lists from a terminal, a socket, a slow pipe and a closed input.
- Archives that were renamed over, rewritten or cut during 720 runs. Each run gave one version's
  whole answer, or was refused with nothing printed. Listings that were cut or replaced during `pack`.
- 2,000 forged archives, symbolic links, named pipes, a full disk, and commands piped into each other.
