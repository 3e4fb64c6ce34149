// A set of articles that can say quickly how many of its members are below any one.
import ./bits { is_marked, mark, one_more_bit, ones_below }
import ./graph { Article }

// There's a bit for each article. `before` has the number of set bits before each word.
pub type RankedSet {
  words: List<u64>,
  before: List<u32>,
  pub readonly article_count: u32,
  pub readonly members: ProofOnly<List<Article>>,
}
  claim @words.size == @before.size == Int(@article_count).ceil_div(64)
  claim every article in 0..64 * @words.size {
    is_marked(@words, article) == @members.has(u32(article))
  }
  claim every i, count in @before { count == members_below(@members, 64 * i) }

pub spec fn members_below(members: [Article], end: Int) -> Int {
  claim 0 <= result <= max(end, 0)

  if end <= 0 {
    0
  } else {
    members_below(members, end - 1) + Int(members.any(member => member == end - 1))
  }
}

pub simd fn RankedSet.of(members: [Article], article_count: u32) -> RankedSet {
  require members.all(member => member < article_count)

  claim result.members == members, result.article_count == article_count
  claim never panics

  var words = List.filled(Int(article_count).ceil_div(64), u64(0))
  for done, member in members {
    invariant every article in 0..64 * words.size {
      is_marked(words, article) == members[..done].has(u32(article))
    }

    mark(edit words, member)
  }

  var before = List.filled(words.size, u32(0)), count = 0
  for i, word in words {
    invariant before.size == words.size, count == members_below(members, 64 * i)

    proof counting_a_word(words, members, i, 64)
    before[i] = u32(count)
    count += word.count_ones()
  }

  RankedSet { words, before, article_count, members: proof_only(members) }
}

pub inline fn RankedSet.has(self, article: Article) -> Bool {
  claim result == @members.has(article)

  word = @words[article >> 6]
  (word >> (article & 63)) & 1 == 1
}

pub inline fn RankedSet.rank(self, article: Article) -> u32 {
  claim result == members_below(@members, article)

  below = @words[article >> 6] & ((u64(1) << (article & 63)) - 1)
  proof counting_a_word(@words, @members, article >> 6, article & 63)
  @before[article >> 6] + u32(below.count_ones())
}

proof fn counting_a_word(words: [u64], members: [Article], i: Int, end: Int) {
  require 0 <= i < words.size <= 1 << 26, 0 <= end <= 64
  require every article in 0..64 * words.size {
    is_marked(words, article) == members.has(u32(article))
  }

  claim members_below(members, 64 * i + end)
    == members_below(members, 64 * i) + ones_below(words[i], end)

  if end > 0 {
    counting_a_word(words, members, i, end - 1)
    one_more_bit(words[i], end - 1)
  }
}

// So a list with an item for each member can be indexed by their ranks.
pub proof fn ranks_are_distinct(members: [Article]) {
  claim every member in members { members_below(members, member) < members.size }
  claim every a in members {
    every b in members {
      a == b or members_below(members, a) != members_below(members, b)
    }
  }

  prove every member in members { members_below(members, member + 1) <= members.size } by {
    ranks_are_limited(members, member + 1)
  }
}

proof fn ranks_are_limited(members: [Article], end: Int) {
  claim members_below(members, end) <= members.count(member => member < end)

  if end > 0 { ranks_are_limited(members, end - 1) }
}
