// The proof that a list's runs and gaps read back as its links.
part of lists

// If a list's numbers are decoded as they were written, it gets its distance and its links back.
pub proof fn spelling_reads_back(
  spelling: Spelling,
  links: [Article],
  source: [Article],
  decoder: Decoder,
  words: [u64],
  article_count: u32,
) {
  require is_ascending(links), is_ascending(source), spelling.is_of(links, source)
  require every link in links { link < article_count }
  require spelling.runs.size <= u32.max_value(), links.size <= article_count
  require reads_as(decoder, words, spelling.numbers())

  spec (article, distance) = (spelling.article, spelling.distance)
  claim if words.is_empty() {
    links.is_empty()
  } else {
    distance_in(decoder, words) returns (found, rest)
      and found == distance
      and in_order(links_in(decoder, rest, article, distance, source, article_count)) == links
  }

  if not words.is_empty() {
    rest = distance_in(decoder, words).1
    copied = source.filter(link => links.has(link))
    later = spelling.leftover_numbers()
    if distance > 0 {
      prove spelling.numbers()[1..]
        == [(Context(run_count_context), u32(spelling.runs.size))]
          + (run_numbers(spelling.runs, 0) + later)
      prove reads_as(decoder, rest, spelling.numbers()[1..])
      prove spelling.numbers()[1..][1..] == run_numbers(spelling.runs, 0) + later
      runs_read_back(
        decoder,
        decoder.first_in(rest, run_count_context).1,
        spelling.runs,
        0,
        links,
        source,
        later,
      )
      prove copied_in(decoder, rest, source) succeeds
      leftovers_read_back(spelling, decoder, copied_in(decoder, rest, source).1, article_count)
    } else {
      prove spelling.numbers()[1..] == later
      leftovers_read_back(spelling, decoder, rest, article_count)
    }

    prove links_in(decoder, rest, article, distance, source, article_count)
      == copied + spelling.leftovers
    parts_make_the_whole(links, source)
  }
}

proof fn run_is_at(runs: [u32], i: Int, links: [Article], source: [Article]) {
  require are_first_runs(runs, links, source), 0 <= i < runs.size

  spec (start, end) = (runs[..i].sum(), runs[..i + 1].sum())
  claim runs[i] > 0 or i == 0, end <= source.size, is_run(i, links, source[start..end])

  run = runs[runs.size - 1]
  runs_add_up(runs, links, source)
  if i < runs.size - 1 {
    run_is_at(runs[..runs.size - 1], i, links, source[..source.size - run])
  }
}

proof fn runs_add_up(runs: [u32], links: [Article], source: [Article]) {
  require are_first_runs(runs, links, source)

  claim runs.sum() == source.size

  if runs.last() is some(run) {
    runs_add_up(runs[..runs.size - 1], links, source[..source.size - run])
  }
}

proof fn runs_read_back(
  decoder: Decoder,
  words: [u64],
  runs: [u32],
  i: u32,
  links: [Article],
  source: [Article],
  later: [(Context, u32)],
) {
  require i <= runs.size <= u32.max_value(), are_runs(runs, links, source)
  require reads_as(decoder, words, run_numbers(runs, i) + later)
  decreases runs.size - i

  spec start = runs[..i].sum()
  claim start <= source.size
  claim copied_from(decoder, words, source[start..], i, u32(runs.size)) returns (copied, rest)
    and copied == source[start..].filter(link => links.has(link))
    and reads_as(decoder, rest, later)

  if i < runs.size {
    run_is_at(runs, i, links, source[..runs.sum()])
    end = start + runs[i]
    prove (run_numbers(runs, i) + later)[1..] == run_numbers(runs, i + 1) + later
    runs_read_back(
      decoder,
      decoder.first_in(words, run_context(i)).1,
      runs,
      i + 1,
      links,
      source,
      later,
    )
    run_is_kept_or_not(i, links, source[start..end])
  } else {
    run_is_kept_or_not(i, links, source[start..])
  }
}

proof fn run_is_kept_or_not(i: Int, links: [Article], run: [Article]) {
  require is_run(i, links, run)

  claim run.filter(link => links.has(link)) == if i % 2 == 0 { run } else { run[..0] }
}

proof fn leftovers_read_back(
  spelling: Spelling,
  decoder: Decoder,
  words: [u64],
  article_count: u32,
) {
  spec (article, distance, leftovers) = (spelling.article, spelling.distance, spelling.leftovers)

  require is_ascending(leftovers), leftovers.size <= article_count
  require every link in leftovers { link < article_count }
  require reads_as(decoder, words, spelling.leftover_numbers())

  claim leftovers_in(decoder, words, article, distance, article_count) == leftovers

  count = count_below(leftovers, article)
  (below, above) = (leftovers[..count], leftovers[count..])
  later = gaps_up(above, article, first_gap_context)
  rest = decoder.first_in(words, below_count_context(distance)).1
  gaps_down_read_back(decoder, rest, below, article, first_gap_context, later)
  after = links_below(decoder, rest, article, first_gap_context, count).1
  gaps_up_read_back(decoder, after, above, article, first_gap_context, article_count)
}

proof fn gaps_down_read_back(
  decoder: Decoder,
  words: [u64],
  links: [Article],
  edge: u32,
  context: Context,
  later: [(Context, u32)],
) {
  require is_ascending(links), every link in links { link < edge }
  require reads_as(decoder, words, gaps_down(links, edge, context) + later)
  decreases links.size

  claim links_below(decoder, words, edge, context, links.size) returns (found, rest)
    and found == links
    and reads_as(decoder, rest, later)

  if links.last() is some(link) {
    (lower, next) = (links[..links.size - 1], context_after(u32(edge - 1 - link)))
    gaps_down_read_back(decoder, decoder.first_in(words, context).1, lower, link, next, later)
  }
}

proof fn gaps_up_read_back(
  decoder: Decoder,
  words: [u64],
  links: [Article],
  edge: u32,
  context: Context,
  article_count: u32,
) {
  require is_ascending(links), every link in links { edge <= link < article_count }
  require reads_as(decoder, words, gaps_up(links, edge, context))
  decreases links.size

  claim links_from(decoder, words, edge, context, article_count) == links

  if links.first() is some(link) {
    next = context_after(u32(link - edge))
    gaps_up_read_back(
      decoder,
      decoder.first_in(words, context).1,
      links[1..],
      link + 1,
      next,
      article_count,
    )
  }
}

proof fn parts_make_the_whole(links: [Article], source: [Article]) {
  require is_ascending(links), is_ascending(source)

  spec (copied, leftovers) =
    (source.filter(link => links.has(link)), links.filter(link => not source.has(link)))
  claim in_order(copied + leftovers) == links

  same_members_sorted(copied, links.filter(link => source.has(link)), (a, b) => a < b)

  // Each link is either in the source or left over.
  permutation_partition(links, link => source.has(link), link => not source.has(link))
  order_is_ignored(copied + leftovers, links)
  permutation_sorted(numbers.sorted_copy(links), links, (a, b) => a < b)
}

pub proof fn order_is_ignored(a: [Article], b: [Article]) {
  require is_permutation(a, b)

  claim (in_order(a) succeeds) == (in_order(b) succeeds)
  claim if in_order(a) succeeds { in_order(a) == in_order(b) }

  permutation_sorted(numbers.sorted_copy(a), numbers.sorted_copy(b), (x, y) => x < y)
}

// The rest of this file is about how `Difference.compare` finds the runs and the leftovers.

// Whether the first `next` links are just those that come before the source's block at `at`.
spec fn has_passed(links: [Article], next: Int, source: [Article], at: Int) -> Bool {
  if at <= 0 { return next == 0 }
  if at >= source.size { return next == links.size }
  every i, link in links { (i < next) == (link <= source[at - 1]) }
}

proof fn only_in_block(
  source: [Article],
  at: Int,
  offered: [Article; block_size],
  link: Article,
  matches: u32,
) {
  require is_ascending(source), 0 <= at < source.size, link != no_article
  require every k in 0..block_size { offered[k] == (source.get(at + k) else no_article) }
  require every k in 0..block_size { has_bit(matches, k) == (offered[k] == link) }
  require at == 0 or link > source[at - 1]
  require at + block_size >= source.size or link <= source[at + block_size - 1]

  claim (matches == 0) == (not source.has(link))
}

// Whether these are the runs that end by `start`, and the next one goes on at least up to `end`.
spec fn are_runs_so_far(
  runs: [u32],
  links: [Article],
  source: [Article],
  start: Int,
  end: Int,
) -> Bool {
  opaque

  0 <= start <= end <= source.size
    and (start < end or runs.is_empty())
    and are_first_runs(runs, links, source[..start])
    and is_run(runs.size, links, source[start..end])
}

proof fn run_goes_on(
  runs: [u32],
  links: [Article],
  source: [Article],
  start: Int,
  end: Int,
  further: Int,
) {
  require are_runs_so_far(runs, links, source, start, end), 0 <= end <= further <= source.size
  require every k in end..further { links.has(source[k]) == (runs.size % 2 == 0) }

  claim are_runs_so_far(runs, links, source, start, further)
}

proof fn run_ends(runs: [u32], links: [Article], source: [Article], start: Int, end: Int) {
  require are_runs_so_far(runs, links, source, start, end), 0 <= end - start <= u32.max_value()
  require 0 <= end < source.size, links.has(source[end]) != (runs.size % 2 == 0)

  claim are_runs_so_far(runs + [u32(end - start)], links, source, end, end + 1)
}

proof fn all_runs_found(runs: [u32], links: [Article], source: [Article], start: Int) {
  require are_runs_so_far(runs, links, source, start, source.size)

  claim are_runs(runs, links, source)

  runs_add_up(runs, links, source[..start])
}

// Whether the link before the block's kth was wanted.
spec fn was_set(wanted: u32, was_wanted: u64, k: Int) -> Bool {
  if k == 0 { was_wanted == 1 } else { has_bit(wanted, k - 1) }
}

// Whether it has a bit for each link from `from` up to `to` that begins a run.
spec fn has_changes(changes: u64, wanted: u32, was_wanted: u64, from: Int, to: Int) -> Bool {
  every k in 0..64 {
    has_bit(changes, k) == (from <= k < to and has_bit(wanted, k) != was_set(wanted, was_wanted, k))
  }
}

proof fn changes_are_found(changes: u64, wanted: u32, was_wanted: u64, count: Int) {
  require was_wanted <= 1, 0 <= count <= block_size
  require changes == (u64(wanted) ^ ((u64(wanted) <<% 1) | was_wanted)) & ((u64(1) <<% count) -% 1)

  claim has_changes(changes, wanted, was_wanted, 0, count)
}

proof fn no_change(changes: u64, wanted: u32, was_wanted: u64, from: Int, to: Int, end: Int) {
  require has_changes(changes, wanted, was_wanted, from, to), 0 <= from <= end <= to <= block_size
  require every k in 0..end { not has_bit(changes, k) }

  claim every k in from..end { has_bit(wanted, k) == was_set(wanted, was_wanted, from) }
  claim was_set(wanted, was_wanted, end) == was_set(wanted, was_wanted, from)

  if end > from { no_change(changes, wanted, was_wanted, from, to, end - 1) }
}

proof fn next_change(changes: u64, wanted: u32, was_wanted: u64, from: Int, to: Int) {
  require has_changes(changes, wanted, was_wanted, from, to),
    changes != 0,
    0 <= from <= to <= block_size

  spec next = masks.first_set_bit(changes)
  claim from <= next < to, has_bit(wanted, next) != was_set(wanted, was_wanted, from)
  claim every k in from..next { has_bit(wanted, k) == was_set(wanted, was_wanted, from) }
  claim has_changes(masks.clear_first_set_bit(changes), wanted, was_wanted, next + 1, to)

  no_change(changes, wanted, was_wanted, from, to, next)
}
