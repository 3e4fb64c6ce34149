// Splits articles into two equal halves, so that those with similar links are in the same one.
//
// If d of a half's n articles link to a target, each gap between them takes about log2(n / (d + 1))
// bits. An article's *gain* is how far the sum of those would fall if it alone changed sides. Each
// round pairs off the two halves' articles in order of gain, and swaps the pairs that gain. This is
// the method of Dhulipala and others, "Compressing Graphs and Indexes with Recursive Graph
// Bisection" (2016), except that a swap is undone if it turns out not to help.
import sorted/numbers { sort_ints }
import ./rows { Rows }

pub type Side = u8 where it <= 1

const max_rounds = 16

// Gains are in fixed point, so that they're small and add up the same way everywhere.
const one_bit = 256

// A pass of a parallel loop takes this many items.
const articles_per_task = 2048
const targets_per_task = 32768

// What a side saves when the dth of its articles links to a target: d log2(d + 1), less the same
// for d - 1.
fn exact_saving(d: Int) -> i16 {
  if d == 0 { return 0 }
  saved = F64(d) * F64(d + 1).log2() - F64(d - 1) * F64(d).log2()
  i16((saved * F64(one_bit)).round().to_int() else panic("it's under 34 bits"))
}

const table_bits = 12
const savings: List<i16> = List.filled_by(1 << table_bits, d => exact_saving(d))

// Past the end of the table, each doubling of d saves one more bit.
inline fn saving(d: Int) -> i16 {
  if d < savings.size { return savings[d] }
  doublings = u64(d).bit_width() - table_bits
  savings[d >> doublings] + i16(doublings * one_bit)
}

pub type Halves {
  pub readonly sides: List<Side>,       // by article
  pub readonly counts: List<[u32; 2]>,  // by target, how many articles on each side link to it
}

// `links` has a row for each article, and its items are below `target_count`. Side 0 gets half of
// the articles, rounded down.
pub fn split(links: Rows, target_count: Size) -> Halves {
  half = links.count() / 2
  var halves = Halves {
    sides: List.filled_by(links.count(), article => u8(article >= half)),
    counts: List.filled(target_count, [0, 0]),
  }

  for article, side in halves.sides {
    for target in links.row(article) { halves.counts[target][side] += 1 }
  }

  var link_gains = List.filled(target_count, [i16(0); 2])
  var gains = List.filled(links.count(), i32(0))
  var movers = [List<Int>(), List<Int>()]
  for _ in 0..max_rounds {
    score_links(halves.counts, edit link_gains)
    score_articles(links, halves.sides, link_gains, edit gains)
    rank(halves.sides, gains, edit movers)
    if halves.swap_pairs(links, movers) == 0 { break }
  }

  halves
}

// Works out what one link to each target gains by leaving each side.
fn score_links(counts: [[u32; 2]], edit link_gains: [[i16; 2]]) {
  link_gains.parallel_chunks(targets_per_task, (first, edit chunk) => {
    for i, count in counts[first..first + chunk.size] {
      (left, right) = (Int(count[0]), Int(count[1]))
      chunk[i] = [saving(right + 1) - saving(left), saving(left + 1) - saving(right)]
    }
  })
}

fn score_articles(links: Rows, sides: [Side], link_gains: [[i16; 2]], edit gains: [i32]) {
  gains.parallel_chunks(articles_per_task, (first, edit chunk) => {
    for i in 0..chunk.size {
      side = sides[first + i]
      var gain = 0
      for target in links.row(first + i) { gain += link_gains[target][side] }

      // Only an article with over 100,000 links can reach a limit, and it still ranks at that end.
      chunk[i] = i32(gain.clamp(-(1 << 30), 1 << 30))
    }
  })
}

// A mover is an article and its gain in one number, so that sorting puts the best first.
inline fn mover(article: Int, gain: i32) -> Int { -Int(gain) * (1 << 32) + article }
inline fn article_of(mover: Int) -> Int { mover & 0xffff_ffff }
inline fn gain_of(mover: Int) -> Int { -(mover >> 32) }

// Lists each side's articles, best first, leaving out any that no partner could make worth a swap.
fn rank(sides: [Side], gains: [i32], edit movers: [List<Int>; 2]) {
  var best = [i32.min_value(); 2]
  for article, side in sides { best[side] = max(best[side], gains[article]) }

  for edit list in movers { list.clear() }
  for article, side in sides {
    if Int(gains[article]) + best[1 - side] > 0 {
      movers[side].push(mover(article, gains[article]))
    }
  }

  for edit list in movers { sort_ints(edit list) }
}

// Returns how many pairs it swapped. The ranking goes stale as they're swapped, and two articles
// with the same links would each seem to gain by joining the other. So each pair is scored again.
fn Halves.swap_pairs(edit self, links: Rows, movers: [List<Int>; 2]) -> Int {
  var swapped = 0
  for pair in 0..min(movers[0].size, movers[1].size) {
    if gain_of(movers[0][pair]) + gain_of(movers[1][pair]) <= 0 { break }
    (left, right) = (article_of(movers[0][pair]), article_of(movers[1][pair]))
    if @move_article(links, left) + @move_article(links, right) > 0 {
      swapped += 1
    } else {
      _ = @move_article(links, left) + @move_article(links, right)
    }
  }

  swapped
}

// Moves an article to the other side, and returns what that gained.
inline fn Halves.move_article(edit self, links: Rows, article: Int) -> Int {
  from = @sides[article]
  @sides[article] = 1 - from
  var gain = 0
  for target in links.row(article) {
    edit counts = @counts[target]
    gain += saving(Int(counts[1 - from]) + 1) - saving(counts[from])
    counts[from] -= 1
    counts[1 - from] += 1
  }

  gain
}
