// What a list's bits mean, said plainly, for the claims in lists.stet. None of this is run.
part of lists

// Returns a list's distance, and the words after it.
pub spec fn distance_in(decoder: Decoder, words: [u64]) -> (u32, [u64]) fails Damage {
  decoder.first_in(words, distance_context)
}

// The links of a list, given the words after its distance, and its source's links. The copied ones
// come first, and then the leftovers.
pub spec fn links_in(
  decoder: Decoder,
  words: [u64],
  article: Article,
  distance: u32,
  source: [Article],
  article_count: u32,
) -> [Article] fails Damage {
  opaque

  claim if succeeds {
    every link in result { source.has(link) or link < max(article, article_count) }
  }

  (copied, rest) = if distance > 0 {
    copied_in(decoder, words, source)
  } else {
    (source[..0], words)
  }

  copied + leftovers_in(decoder, rest, article, distance, article_count)
}

// Returns the words after the runs too.
spec fn copied_in(decoder: Decoder, words: [u64], source: [Article]) -> ([Article], [u64])
    fails Damage {
  opaque

  claim if succeeds {
    every link in result.0 { source.has(link) }
  }

  (run_count, rest) = decoder.first_in(words, run_count_context)
  copied_from(decoder, rest, source, 0, run_count)
}

// What's copied by run i and those after it, from what's left of the source.
spec fn copied_from(
  decoder: Decoder,
  words: [u64],
  source: [Article],
  i: u32,
  run_count: u32,
) -> ([Article], [u64]) fails Damage {
  decreases run_count - i
  claim if succeeds {
    every link in result.0 { source.has(link) }
  }

  if i >= run_count {
    return (if i % 2 == 0 { source } else { source[..0] }, words)
  }

  (number, rest) = decoder.first_in(words, run_context(i))
  run = number + Int(i > 0)
  if run > source.size { fail :malformed }
  (later, after) = copied_from(decoder, rest, source[run..], i + 1, run_count)
  (if i % 2 == 0 { source[..run] + later } else { later }, after)
}

spec fn leftovers_in(
  decoder: Decoder,
  words: [u64],
  article: Article,
  distance: u32,
  article_count: u32,
) -> [Article] fails Damage {
  opaque

  claim if succeeds {
    every link in result { link < max(article, article_count) }
  }

  (count, rest) = decoder.first_in(words, below_count_context(distance))
  (below, after) = links_below(decoder, rest, article, first_gap_context, count)
  below + links_from(decoder, after, article, first_gap_context, article_count)
}

// The next `count` leftovers, which go down from `edge`. They're returned in ascending order.
spec fn links_below(
  decoder: Decoder,
  words: [u64],
  edge: u32,
  context: Context,
  count: Int,
) -> ([Article], [u64]) fails Damage {
  decreases words.size
  claim if succeeds { count <= edge and count <= words.size - result.1.size }
  claim if succeeds {
    every link in result.0 { link < edge }
  }

  if count <= 0 { return ([], words) }
  (gap, rest) = decoder.first_in(words, context)
  if gap >= edge { fail :malformed }
  link = u32(edge - 1 - gap)
  (lower, after) = links_below(decoder, rest, link, context_after(gap), count - 1)
  (lower + [link], after)
}

// The remaining leftovers, which go up from `edge`.
spec fn links_from(
  decoder: Decoder,
  words: [u64],
  edge: u32,
  context: Context,
  article_count: u32,
) -> [Article] fails Damage {
  decreases words.size
  claim if succeeds {
    every link in result { link < article_count }
  }

  if words.is_empty() { return [] }
  (gap, rest) = decoder.first_in(words, context)
  if edge + gap >= article_count { fail :malformed }
  link = u32(edge + gap)
  [link] + links_from(decoder, rest, link + 1, context_after(gap), article_count)
}

// The same links in ascending order. None may be there twice.
pub spec fn in_order(links: [Article]) -> [Article] fails Damage {
  opaque

  claim if succeeds { is_permutation(result, links) and is_ascending(result) }

  ascending = numbers.sorted_copy(links)
  if any i in 1..ascending.size { ascending[i - 1] == ascending[i] } { fail :malformed }
  ascending
}

pub spec fn is_ascending(links: [Article]) -> Bool {
  every j in 0..links.size {
    every i in 0..j { links[i] < links[j] }
  }
}

// Whether it has the runs and the leftovers of these links. The source is empty if there's none.
pub spec fn Spelling.is_of(self, links: [Article], source: [Article]) -> Bool {
  @leftovers == links.filter(link => not source.has(link))
    and if @distance == 0 { source.is_empty() } else { are_runs(@runs, links, source) }
}

// Whether the runs go back and forth between the source's links that are wanted and those that
// aren't, with one more that takes the rest.
pub spec fn are_runs(runs: [u32], links: [Article], source: [Article]) -> Bool {
  end = runs.sum()
  end <= source.size
    and are_first_runs(runs, links, source[..end])
    and is_run(runs.size, links, source[end..])
}

spec fn are_first_runs(runs: [u32], links: [Article], source: [Article]) -> Bool {
  run = runs.last() else return source.is_empty()
  (run > 0 or runs.size == 1)
    and run <= source.size
    and is_run(runs.size - 1, links, source[source.size - run..])
    and are_first_runs(runs[..runs.size - 1], links, source[..source.size - run])
}

spec fn is_run(i: Int, links: [Article], run: [Article]) -> Bool {
  every link in run { links.has(link) == (i % 2 == 0) }
}

// The numbers that spell a list, each with its context.
pub spec fn Spelling.numbers(self) -> [(Context, u32)] {
  if @distance == 0 and @leftovers.is_empty() { return [] }
  [(Context(distance_context), @distance)]
    + (if @distance > 0 {
      [(Context(run_count_context), u32.wrap(@runs.size))] + run_numbers(@runs, 0)
    } else {
      []
    })
    + @leftover_numbers()
}

spec fn Spelling.leftover_numbers(self) -> [(Context, u32)] {
  count = count_below(@leftovers, @article)
  [(below_count_context(@distance), u32.wrap(count))]
    + gaps_down(@leftovers[..count], @article, first_gap_context)
    + gaps_up(@leftovers[count..], @article, first_gap_context)
}

spec fn run_numbers(runs: [u32], i: Size) -> [(Context, u32)] {
  decreases runs.size - i

  if i >= min(runs.size, 1 << 56) { return [] }
  [(run_context(i), u32.wrap(runs[i] - Int(i > 0)))] + run_numbers(runs, i + 1)
}

spec fn gaps_down(links: [Article], edge: u32, context: Context) -> [(Context, u32)] {
  link = links.last() else return []
  gap = u32.wrap(edge - 1 - link)
  [(context, gap)] + gaps_down(links[..links.size - 1], link, context_after(gap))
}

spec fn gaps_up(links: [Article], edge: Int, context: Context) -> [(Context, u32)] {
  link = links.first() else return []
  gap = u32.wrap(link - edge)
  [(context, gap)] + gaps_up(links[1..], link + 1, context_after(gap))
}

// Whether the words are the codes of just these numbers.
pub spec fn reads_as(decoder: Decoder, words: [u64], expected: [(Context, u32)]) -> Bool {
  (context, number) = expected.first() else return words.is_empty()
  (found, rest) = decoder.first_in(words, context) catch _ { return false }
  found == number and reads_as(decoder, rest, expected[1..])
}
