// One article's links, spelled as a series of numbers.
//
// A list may copy from an earlier one, which is its *source*. An empty list has no numbers at all,
// and any other has these:
//
//   distance    how many lists back its source is, or 0 if it has none
//   run count   only if it has a source
//   runs        how many of the source's links to copy, then to skip, then to copy, and so on. One
//               more run, which isn't written, takes the rest. Only the first may be empty, so the
//               others are stored less 1
//   below count how many of the leftover links go to lower numbers than the article's own
//   gaps down   those leftovers, from the article's number down
//   gaps up     the other leftovers, from the article's number up, until the list's bits end
//
// A gap is how many numbers are passed over. Working outward from the article keeps the gaps small
// once related articles are close together.
part lists_spec, lists_proofs

import masks
import sorted/numbers { sort_u32s }
import ./codes { Context, Cursor, Decoder, Tally }
import ./envelope { Damage }
import ./graph { Article, no_article }

const distance_context = 0
const run_count_context = 1
const first_run_context = 2
const copy_context = 4  // and the one before it is for the runs that are skipped

// Lists that copy have fewer leftovers, so their counts have a code of their own.
inline fn below_count_context(distance: u32) -> Context {
  if distance == 0 { 5 } else { 6 }
}

inline fn run_context(run: Size) -> Context {
  if run == 0 { first_run_context } else { copy_context - (run & 1) }
}

// A gap is usually about as wide as the one before it.
const first_gap_context = 7
inline fn context_after(gap: u32) -> Context { 8 + u64(gap).bit_width() }

// Makes sure that there will be a code for any number that such a graph's lists could have. The
// tally is of samples of `sample_size` lists, and distances too long to show in one are taken to be
// as common as those of half its size.
pub fn allow_any_list(
  edit tally: Tally,
  article_count: u32,
  longest_list: u32,
  sample_size: u32,
  max_distance: u32,
) {
  tally.allow(distance_context, max_distance, tally.count(distance_context, sample_size / 2))
  for context in run_count_context..first_gap_context { tally.allow(context, longest_list) }
  for context in first_gap_context..=context_after(article_count) {
    tally.allow(context, article_count)
  }
}

// How a list differs from its source. It's reused from list to list, to save allocations, and only
// the first `run_count` and `leftover_count` items of its lists are in use.
pub type Difference {
  runs: List<u32> = [],
  leftovers: List<Article> = [],
  run_count: Size = 0,
  leftover_count: Size = 0,
  pub readonly gap_bits_saved: Int = 0,  // roughly, by not coding the links that are copied
}

pub fn Difference.new() -> Difference { Difference {} }

pub inline fn Difference.runs_used(self) -> [u32] { @runs[..@run_count] }

pub inline fn Difference.leftovers_used(self) -> [Article] { @leftovers[..@leftover_count] }

// A link is compared with this many of the source's at once, so as many may be read past its end.
pub const block_size = 32

// The source is the first `size` items of `padded`.
pub simd fn Difference.compare(edit self, links: [Article], padded: [Article], size: Size) {
  require 0 < size <= padded.size - block_size

  spec source = padded[..size]
  spec is_valid = is_ascending(links) and is_ascending(source) and not links.has(no_article)
  claim if is_valid {
    are_runs(@runs_used(), links, source)
      and @leftovers_used() == links.filter(link => not source.has(link))
  }

  if @runs.size < size { @runs.grow_to(size, 0) }
  if @leftovers.size < links.size { @leftovers.grow_to(links.size, 0) }
  edit runs = @runs[..size]
  edit leftovers = @leftovers[..links.size]
  var next: Size = 0, leftover_count: Size = 0, run_count: Size = 0, run_start = 0, saved = 0
  var was_wanted = u64(1), at = 0
  while at < size {
    spec done = min(at, size)

    invariant if is_valid {
      has_passed(links, next, source, at)
        and leftovers[..leftover_count] == links[..next].filter(link => not source.has(link))
        and are_runs_so_far(runs[..run_count], links, source, run_start, done)
        and (at >= size or (was_wanted == 1) == (run_count % 2 == 0))
    }

    block = padded[at..at + block_size + 1]
    count = u32(min(size - at, block_size))
    var offered = [no_article; block_size], wanted = u32(0)
    for k in 0..block_size {
      item = block[k]
      offered[k] = if u32(k) < count { item } else { no_article }
    }

    // Each link is written whether it's left over or not, which saves a branch.
    last = if at + block_size < size { block[block_size - 1] } else { no_article }
    while next < links.size and links[next] <= last {
      invariant if is_valid {
        leftovers[..leftover_count] == links[..next].filter(link => not source.has(link))
          and (every i in next..links.size { at == 0 or links[i] > source[at - 1] })
          and (every i in 0..next { links[i] <= last })
          and every k in 0..count { has_bit(wanted, k) == links[..next].has(source[at + k]) }
      }

      link = links[next]
      matches = masks.bitmask_x32(k => offered[k] == link)
      prove if is_valid { (matches == 0) == (not source.has(link)) } by {
        only_in_block(source, at, offered, link, matches)
      }

      wanted |= matches
      leftovers[leftover_count] = link
      leftover_count += Int(matches == 0)
      next += 1
    }

    prove if is_valid {
      every k in 0..count { has_bit(wanted, k) == links.has(source[at + k]) }
    }

    saved += gap_bits(block, wanted)
    var changes = (u64(wanted) ^ ((u64(wanted) << 1) | was_wanted)) & ((u64(1) << count) - 1)
    proof changes_are_found(changes, wanted, was_wanted, count)
    spec var passed = 0
    while changes != 0 {
      invariant 0 <= passed <= count, 0 <= run_start <= at + passed, run_count <= at + passed
      invariant if is_valid {
        are_runs_so_far(runs[..run_count], links, source, run_start, at + passed)
          and was_set(wanted, was_wanted, passed) == (run_count % 2 == 0)
      }

      run_end = at + masks.first_set_bit(changes)
      proof next_change(changes, wanted, was_wanted, passed, count)
      spec earlier = runs[..run_count]
      runs[run_count] = u32(run_end - run_start)
      proof if is_valid { run_ends(earlier, links, source, run_start, run_end) }

      spec passed = run_end - at + 1
      (run_count, run_start) = (run_count + 1, run_end)
      changes = masks.clear_first_set_bit(changes)
    }

    proof no_change(0, wanted, was_wanted, passed, count, count)
    proof if is_valid {
      run_goes_on(runs[..run_count], links, source, run_start, at + passed, at + count)
    }

    was_wanted = wanted >> (block_size - 1)
    at += block_size
  }

  proof if is_valid { all_runs_found(runs[..run_count], links, source, run_start) }
  (@run_count, @leftover_count, @gap_bits_saved) = (run_count, leftover_count, saved)
}

// Guesses what the chosen links would take as gaps. Leaving out a link joins the gaps on each side
// of it, which saves about the smaller one: three bits for its token, and the rest of its width.
inline fn gap_bits(block: [Article], chosen: u32) -> u32 {
  require block.size == block_size + 1

  var gaps = [u32(0); block_size], total = u32(0)
  for k in 0..block_size { gaps[k] = block[k + 1] -% block[k] -% 1 }
  for k in 0..block_size {
    bits = 34 - u32(min(gaps[k], gaps[max(k - 1, 0)]).leading_zeros())
    total += if chosen & (u32(1) << k) != 0 { bits } else { 0 }
  }

  total
}

// If the distance is 0, the runs are ignored, and all the list's links are leftovers.
pub data Spelling { article: Article, distance: u32, runs: [u32], leftovers: [Article] }

// Passes each number to `emit`, and tells proofs which they were.
pub inline fn Spelling.each_number(self, emit: fn(Context, u32)) -> Emitted {
  claim result == @numbers()

  Spelling { article, distance, runs, leftovers } = self
  var emitted: Emitted = proof_only([])
  if distance == 0 and leftovers.is_empty() { return emitted }

  say(emit, distance_context, distance, edit emitted)
  if distance > 0 {
    say(emit, run_count_context, u32(runs.size), edit emitted)
    spec before_runs = emitted
    for i, run in runs {
      invariant emitted + run_numbers(runs, i) == before_runs + run_numbers(runs, 0)

      say(emit, run_context(i), run - u32(i > 0), edit emitted)
    }
  }

  below_count = count_below(leftovers, article)
  say(emit, below_count_context(distance), u32(below_count), edit emitted)
  var edge = article, context: Context = first_gap_context
  spec with_below = emitted + gaps_down(leftovers[..below_count], article, first_gap_context)
  for i, target in reverse leftovers[..below_count] {
    invariant emitted + gaps_down(leftovers[..i], edge, context) == with_below

    gap = edge - 1 - target
    say(emit, context, gap, edit emitted)
    (edge, context) = (target, context_after(gap))
  }

  (edge, context) = (article, first_gap_context)
  above = leftovers[below_count..]
  for i, target in above {
    invariant emitted + gaps_up(above[i..], edge, context)
      == with_below + gaps_up(above, article, first_gap_context)

    gap = target - edge
    say(emit, context, gap, edit emitted)
    (edge, context) = (target + 1, context_after(gap))
  }

  emitted
}

pub type Emitted = ProofOnly<List<(Context, u32)>>

inline fn say(emit: fn(Context, u32), context: Context, number: u32, edit emitted: Emitted) {
  emit(context, number)
  emitted = proof_only(emitted + [(context, number)])
}

inline fn count_below(leftovers: [Article], article: Article) -> Size {
  claim result <= leftovers.size
  claim if is_ascending(leftovers) {
    every i, link in leftovers { (link < article) == (i < result) }
  }

  leftovers.partition_point(target => target < article)
}

// The coded lists of some or all of the articles.
pub data Stream { bytes: [u8], decoder: read Decoder, article_count: u32 }

// A list of which only the distance has been read, which says what source the rest needs.
pub data Head { article: Article, distance: u32, rest: Cursor } where distance <= article

// Returns none if the list is empty.
pub inline fn Stream.read_head(self, article: Article, whole: Cursor) -> Head? fails Damage {
  spec words = whole.words(@bytes)
  claim succeeds
    == (words.is_empty() or (distance_in(@decoder, words) returns (found, _) and found <= article))
  claim if succeeds { (result is none) == words.is_empty() }
  claim if succeeds and result is some(head) {
    head.article == article
      and head.distance == distance_in(@decoder, words).0
      and head.rest.words(@bytes) == distance_in(@decoder, words).1
      and head.rest.at <= head.rest.end
  }

  claim never panics

  if whole.is_at_end() { return none }
  var rest = whole
  distance = @decoder.next(@bytes, edit rest, distance_context)
  if distance > article { fail :malformed }
  Head { article, distance, rest }
}

// Where a list that's been read is in a Reader's space.
pub data Place { start: Size, end: Size }

// Space to read lists in, one after another. The first `size` items are in use.
pub type Reader { links: List<Article> = [], size: Size = 0 }
  claim @size <= @links.size

// All the links that have been read.
pub spec fn Reader.all(self) -> [Article] { @links[..@size] }

pub fn Reader.new(likely_size: Size = 0) -> Reader {
  claim result.end() == 0

  var reader = Reader {}
  reader.links.reserve(likely_size)
  reader
}

pub inline fn Reader.clear(edit self) { @size = 0 }

pub inline fn Reader.end(self) -> Size { @size }

pub inline fn Reader.links_at(self, place: Place) -> edit [Article] {
  @links[place.start..place.end]
}

pub fn Reader.finish(take self) -> List<Article> {
  claim result == @all()

  size = @size
  var links = take @links
  links.truncate(size)
  links
}

// The links of a list, given its source's.
pub spec fn Stream.links_of(self, head: Head, source: [Article]) -> [Article] fails Damage {
  links_in(@decoder, head.rest.words(@bytes), head.article, head.distance, source, @article_count)
}

// A short run is copied as this many links, of which the later ones are then overwritten.
const short_run = 8

// Reads the rest of a list, after those that have been read. If it has a source, that's at `source`
// and has to have been sorted.
//
// The copied links come first, and then the leftovers in ascending order. Merging them would mostly
// be wasted, since they have to be sorted anyway once they have their original numbers.
pub inline fn Reader.read(edit self, stream: Stream, head: Head, source: Place) fails Damage {
  require source.start <= source.end <= @size, head.rest.at <= head.rest.end
  proved require head.article < stream.article_count

  spec before = (old self).all()
  claim succeeds == (stream.links_of(head, before[source.start..source.end]) succeeds)
  claim if succeeds {
    @all() == before + stream.links_of(head, before[source.start..source.end])
  }

  claim never panics

  // Each leftover takes at least a bit, and is a different article.
  var cursor = head.rest
  most_leftovers = min(cursor.end - cursor.at, Int(stream.article_count))
  needed = @size + (source.end - source.start) + most_leftovers + short_run
  if needed > @links.size { make_room(edit @links, needed) }
  edit links = @links[..]
  var size = @size
  if head.distance > 0 {
    size = stream.read_runs(edit cursor, edit links, source, size)
  }

  @size = size + stream.read_leftovers(edit cursor, head, edit links[size..])
}

fn make_room(edit links: List<Article>, needed: Int) {
  require 0 <= needed < 1 << 60

  claim links.size >= needed, (old links).is_prefix_of(links)

  links.grow_to(needed + min(needed, 4096), 0)
}

// Copies the chosen links of the source to `start`, and returns where they end.
inline fn Stream.read_runs(
  self,
  edit cursor: Cursor,
  edit links: [Article],
  source: Place,
  start: Size,
) -> Size fails Damage {
  proved require source.start <= source.end <= start
  proved require start + (source.end - source.start) + short_run <= links.size

  spec offered = (old links)[source.start..source.end]
  spec whole = copied_in(@decoder, (old cursor).words(@bytes), offered)
  claim succeeds == (whole succeeds)
  claim if succeeds {
    start <= result <= start + offered.size
      and links[..result] == (old links)[..start] + whole.0
      and cursor.words(@bytes) == whole.1
      and old cursor.at <= cursor.at <= cursor.end == old cursor.end
  }

  claim never panics

  run_count = Int(@decoder.next(@bytes, edit cursor, run_count_context))
  var from = source.start, to = start
  for i in 0..run_count {
    invariant source.start <= from <= source.end, start <= to <= start + (from - source.start)
    invariant old cursor.at <= cursor.at <= cursor.end == old cursor.end
    invariant links[..start] == (old links)[..start]

    spec later = copied_from(
      @decoder,
      cursor.words(@bytes),
      offered[from - source.start..],
      u32(i),
      u32(run_count),
    )

    invariant (whole succeeds) == (later succeeds)
    invariant if whole succeeds { whole.0 == links[start..to] + later.0 and whole.1 == later.1 }

    run = Int(i > 0) + @decoder.next(@bytes, edit cursor, run_context(i))
    if run > source.end - from { fail :malformed }

    // A run that's skipped is copied too, and then overwritten, which saves a branch.
    kept = if i & 1 == 0 { run } else { 0 }
    prove links[from..from + kept] == offered[from - source.start..][..kept]
    copy_run(edit links, from, to, kept)
    (from, to) = (from + run, to + kept)
  }

  rest = if run_count & 1 == 0 { source.end - from } else { 0 }
  prove links[from..from + rest] == offered[from - source.start..][..rest]
  copy_run(edit links, from, to, rest)
  to + rest
}

inline fn copy_run(edit links: [Article], from: Size, to: Size, count: Size) {
  proved require from + count <= to, to + count + short_run <= links.size
  claim links[..to + count] == (old links)[..to] + (old links)[from..from + count]
  claim never panics

  links.copy_items(from, to, short_run)
  if count > short_run { links.copy_items(from, to, count) }
}

// Returns how many there are.
inline fn Stream.read_leftovers(
  self,
  edit cursor: Cursor,
  head: Head,
  edit leftovers: [Article],
) -> Size fails Damage {
  proved require leftovers.size >= min(cursor.end - cursor.at, @article_count)
  proved require head.article < @article_count

  spec whole =
    leftovers_in(@decoder, (old cursor).words(@bytes), head.article, head.distance, @article_count)
  claim succeeds == (whole succeeds)
  claim if succeeds { result <= leftovers.size and leftovers[..result] == whole }
  claim never panics

  count = Int(@decoder.next(@bytes, edit cursor, below_count_context(head.distance)))
  if count > leftovers.size { fail :malformed }
  @read_below(edit cursor, head.article, edit leftovers[..count])
  count + @read_above(edit cursor, head.article, edit leftovers[count..])
}

// Fills `links` with the leftovers below the article.
inline fn Stream.read_below(self, edit cursor: Cursor, article: Article, edit links: [Article])
    fails Damage {
  spec whole =
    links_below(@decoder, (old cursor).words(@bytes), article, first_gap_context, links.size)
  claim succeeds == (whole succeeds)
  claim if succeeds { links == whole.0 and cursor.words(@bytes) == whole.1 }
  claim never panics

  var edge = article, context: Context = first_gap_context
  var unread = links.size
  while unread > 0 {
    spec later = links_below(@decoder, cursor.words(@bytes), edge, context, unread)

    invariant unread <= links.size, (whole succeeds) == (later succeeds)
    invariant if whole succeeds { whole.0 == later.0 + links[unread..] and whole.1 == later.1 }

    gap = @decoder.next(@bytes, edit cursor, context)
    if gap >= edge { fail :malformed }
    (edge, context) = (edge - 1 - gap, context_after(gap))
    unread -= 1
    links[unread] = edge
  }
}

// Reads the other leftovers, and returns how many there are.
inline fn Stream.read_above(
  self,
  edit cursor: Cursor,
  article: Article,
  edit links: [Article],
) -> Size fails Damage {
  proved require links.size >= min(cursor.end - cursor.at, @article_count - article)

  spec whole =
    links_from(@decoder, (old cursor).words(@bytes), article, first_gap_context, @article_count)
  claim succeeds == (whole succeeds)
  claim if succeeds { result <= links.size and links[..result] == whole }
  claim never panics

  var edge = article, context: Context = first_gap_context, count: Size = 0
  while not cursor.is_at_end() {
    // So there's room for another, if it has bits of its own and is an article.
    invariant count + max(min(cursor.end - cursor.at, @article_count - edge), 0) <= links.size

    spec later = links_from(@decoder, cursor.words(@bytes), edge, context, @article_count)

    invariant (whole succeeds) == (later succeeds)
    invariant if whole succeeds { whole == links[..count] + later }

    gap = @decoder.next(@bytes, edit cursor, context)
    if Int(edge) + gap >= @article_count { fail :malformed }
    links[count] = edge + gap
    count += 1
    (edge, context) = (edge + gap + 1, context_after(gap))
  }

  count
}

// Puts a list's links in ascending order. None may be both copied and left over.
pub inline fn sort(edit links: [Article]) fails Damage {
  claim succeeds == (in_order(old links) succeeds)
  claim if succeeds { links == in_order(old links) }
  claim never panics

  sort_u32s(edit links)
  var repeats = 0
  for i in 1..links.size {
    invariant 0 <= repeats <= i,
      (repeats > 0) == any k in 1..min(i, links.size) { links[k - 1] == links[k] }

    repeats += Int(links[i - 1] == links[i])
  }

  if repeats > 0 { fail :malformed }
}
