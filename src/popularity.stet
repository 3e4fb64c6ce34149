// How many other articles link to each one.
import ./graph { Article }
import ./sweep { Collector, Entry, Goal }

pub type Popularity { counts: List<u32>, entries: ProofOnly<List<Entry>> = proof_only([]) }
  claim @entries.size <= @counts.size <= u32.max_value()
  claim every article, count in @counts { count == others_among(@entries, article) }

spec fn others_among(entries: [Entry], target: Int) -> Int {
  entries.count(entry => entry.article != target and entry.links.has(u32.wrap(target)))
}

pub fn Popularity.new(article_count: u32) -> Popularity {
  Popularity { counts: List.filled(article_count, u32(0)) }
}

pub Popularity is Collector {
  spec fn seen(self) -> [Entry] { @entries }

  spec fn goal(self) -> Goal { Goal { article_count: u32(@counts.size), wanted: [] } }

  fn add(edit self, article: Article, links: [Article]) {
    for done, target in links {
      invariant @counts.size == old @counts.size
      invariant every other, count in @counts {
        count == (old @counts)[other] + Int(other != article and links[..done].has(u32(other)))
      }

      @counts[target] += u32(target != article)
    }

    @entries = proof_only(@entries + [Entry { article, links }])
  }

  fn join(edit self, take later: Popularity) {
    for article, count in later.counts { @counts[article] += count }
    @entries = proof_only(@entries + later.entries)
  }
}

// Returns the articles that no other links to, in ascending order.
pub fn Popularity.orphans(self) -> List<Article> {
  var found = List<Article>()
  for article, count in @counts {
    if count == 0 { found.push(u32(article)) }
  }

  found
}

// `count` other articles link to `article`.
pub data Score { article: Article, count: u32 }

// Returns the `top` highest scores, highest first, but none of an orphan.
pub fn Popularity.most_popular(self, top: Size) -> List<Score> {
  var scores = List<Score>()
  for article, count in @counts {
    if count > 0 { scores.push(Score { article: u32(article), count }) }
  }

  // The sort is stable, so in a tie the lower number stays first.
  scores.sort_by_int(score => -Int(score.count))
  scores.truncate(top)
  scores
}
