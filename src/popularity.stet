// How many other articles link to each one.
import ./graph { Article }
import ./sweep { Collector }

pub type Popularity { counts: List<u32> }

pub fn Popularity.new(article_count: u32) -> Popularity {
  Popularity { counts: List.filled(article_count, u32(0)) }
}

pub Popularity is Collector {
  fn add(edit self, article: Article, links: [Article]) {
    for target in links { @counts[target] += u32(target != article) }
  }

  fn join(edit self, take later: Popularity) {
    for article, count in later.counts { @counts[article] += count }
  }
}

// Returns the articles that no other links to, in ascending order.
pub fn Popularity.orphans(self) -> List<Article> {
  var found = List<Article>()
  for article, count in @counts {
    if count == 0 { found.push(u32(article)) }
  }

  found
}

// `count` other articles link to `article`.
pub data Score { article: Article, count: u32 }

// Returns the `top` highest scores, highest first, but none of an orphan.
pub fn Popularity.most_popular(self, top: Size) -> List<Score> {
  var scores = List<Score>()
  for article, count in @counts {
    if count > 0 { scores.push(Score { article: u32(article), count }) }
  }

  // The sort is stable, so in a tie the lower number stays first.
  scores.sort_by_int(score => -Int(score.count))
  scores.truncate(top)
  scores
}
