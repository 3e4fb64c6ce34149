// How many other articles link to each one.
import ./archive { Archive }
import ./graph { Article }
import ./lists { is_ascending }
import ./sweep { Collector, Entry, Goal, sources_among }

pub type Popularity { counts: List<u32>, entries: ProofOnly<List<Entry>> = proof_only([]) }
  claim @entries.size <= @counts.size <= u32.max_value()
  claim every article, count in @counts { count == others_among(@entries, article) }

spec fn others_among(entries: [Entry], target: Int) -> Int {
  sources_among(entries, u32.wrap(target)).count(source => source != target)
}

pub fn Popularity.new(article_count: u32) -> Popularity {
  Popularity { counts: List.filled(article_count, u32(0)) }
}

pub Popularity is Collector {
  spec fn seen(self) -> [Entry] { @entries }

  spec fn goal(self) -> Goal { Goal { article_count: u32(@counts.size), wanted: [] } }

  fn add(edit self, article: Article, links: [Article]) {
    for done, target in links {
      invariant every other, count in @counts {
        count == (old @counts)[other] + Int(other != article and links[..done].has(u32(other)))
      }

      @counts[target] += u32(target != article)
    }

    @entries = proof_only(@entries + [Entry { article, links }])
  }

  fn join(edit self, take later: Popularity) {
    for article, count in later.counts { @counts[article] += count }
    @entries = proof_only(@entries + later.entries)
  }
}

// Whether it's been given all of an archive's lists.
pub spec fn Popularity.is_of(self, opened: Archive) -> Bool {
  opaque

  sweep.is_all_of(@entries, opened) and @counts.size == opened.article_count()
}

proof fn Popularity.counts_backlinks(self) {
  claim every opened: Archive {
    if @is_of(opened) {
      @counts.size == opened.article_count()
        and every article, count in @counts { count == opened.others_linking(u32(article)) }
    }
  } by {
    prove every article, count in @counts { count == opened.others_linking(u32(article)) } by {
      sweep.finds_backlinks(@entries, opened, u32(article))
    }
  }
}

pub spec fn are_orphans(found: [Article], opened: Archive) -> Bool {
  is_ascending(found) and every article: Article {
    found.has(article) == (article < opened.article_count() and opened.others_linking(article) == 0)
  }
}

// Returns the articles that no other links to, in ascending order.
pub fn Popularity.orphans(self) -> List<Article> {
  claim every opened: Archive {
    if @is_of(opened) { are_orphans(result, opened) }
  }

  claim never panics

  proof @counts_backlinks()
  var found = List<Article>()
  for article, count in @counts {
    invariant is_ascending(found)
    invariant every other: Article {
      found.has(other) == (other < article and @counts[other] == 0)
    }

    if count == 0 { found.push(u32(article)) }
  }

  found
}

// `count` other articles link to `article`.
pub data Score { article: Article, count: u32 }

spec fn Score.beats(self, article: Int, count: Int) -> Bool {
  @count > count or (@count == count and @article < article)
}

spec fn is_ranked(scores: [Score]) -> Bool {
  every j, later in scores {
    every i in 0..j { scores[i].beats(later.article, later.count) }
  }
}

pub spec fn are_most_popular(scores: [Score], opened: Archive, top: Int) -> Bool {
  scores.size <= top
    and is_ranked(scores)
    and (every score in scores {
      score.article < opened.article_count()
        and 0 < score.count == opened.others_linking(score.article)
    })
    and every article in 0..opened.article_count() {
      // One that's left out is an orphan, or there's no room and all the others beat it.
      count = opened.others_linking(u32(article))
      count == 0
        or (any score in scores { score.article == article })
        or (scores.size == top and every score in scores { score.beats(article, count) })
    }
}

// Returns the `top` highest scores, highest first, but none of an orphan.
pub fn Popularity.most_popular(self, top: Size) -> List<Score> {
  claim every opened: Archive {
    if @is_of(opened) { are_most_popular(result, opened, top) }
  }

  claim never panics

  proof @counts_backlinks()
  var scores = @ranking()
  scores.truncate(top)
  scores
}

fn Popularity.ranking(self) -> List<Score> {
  claim is_ranked(result)
  claim every score in result {
    score.article < @counts.size and 0 < score.count == @counts[score.article]
  }

  claim every article, count in @counts {
    count == 0 or any score in result { score.article == article }
  }

  claim never panics

  var scores = List<Score>()
  for article, count in @counts {
    invariant every score in scores {
      score.article < article and 0 < score.count == @counts[score.article]
    }

    invariant every j, later in scores {
      every i in 0..j { scores[i].article < later.article }
    }

    invariant every done in 0..article {
      @counts[done] == 0 or any score in scores { score.article == done }
    }

    if count > 0 { scores.push(Score { article: u32(article), count }) }
  }

  // The sort is stable, so in a tie the lower number stays first.
  scores.sort_by_int(score => -Int(score.count))
  scores
}
