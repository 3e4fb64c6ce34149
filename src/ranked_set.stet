// A set of articles that can say quickly how many of its members are below any one.
import ./graph { Article }

// There's a bit for each article. `before` has the number of set bits before each word.
pub type RankedSet { words: List<u64>, before: List<u32> }

pub simd fn RankedSet.of(members: [Article], article_count: Size) -> RankedSet {
  var words = List.filled(article_count.ceil_div(64), u64(0)), count = 0
  for article in members { words[article >> 6] |= u64(1) << (article & 63) }
  before = words.map(word => u32(replace(edit count, count + word.count_ones())))
  RankedSet { words, before }
}

pub inline fn RankedSet.has(self, article: Article) -> Bool {
  (@words[article >> 6] >> (article & 63)) & 1 == 1
}

pub inline fn RankedSet.rank(self, article: Article) -> u32 {
  below = @words[article >> 6] & ((u64(1) << (article & 63)) - 1)
  @before[article >> 6] + u32(below.count_ones())
}
