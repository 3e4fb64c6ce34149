// Which articles link to some wanted ones.
import sorted/numbers { sort_u64s }
import ./archive { Archive }
import ./graph { Article }
import ./ranked_set { RankedSet }
import ./rows { RowSupplier, Rows }
import ./sweep { Collector, Entry, Goal, sources_among }

// Its target is in the high half and its source in the low, so sorting puts an article's backlinks
// together and in order.
type Link = u64

inline fn link_of(source: Article, target: Article) -> Link { (u64(target) << 32) + source }

inline fn source_of(link: Link) -> Article { u32.wrap(link) }

inline fn target_of(link: Link) -> Article { u32(link >> 32) }

spec fn sources_in(bucket: [Link], target: Article) -> [Article] {
  bucket.filter(link => target_of(link) == target).map(link => source_of(link))
}

// The links are divided by their targets, so that they can be sorted on all cores.
const bucket_count = 256

// Keeps just the links that go to the wanted articles.
pub type Sieve {
  wanted: RankedSet,
  buckets: List<List<Link>>,
  entries: ProofOnly<List<Entry>> = proof_only([]),
}
  claim @buckets.size == bucket_count
  claim every target in @wanted.members {
    sources_in(@buckets[target % bucket_count], target) == sources_among(@entries, target)
  }

pub fn Sieve.new(wanted: [Article], article_count: u32) -> Sieve {
  require wanted.all(article => article < article_count)

  claim sweep.is_new(result, article_count), result.goal().wanted == wanted

  Sieve {
    wanted: RankedSet.of(wanted, article_count),
    buckets: List.filled(bucket_count, List<Link>()),
  }
}

pub Sieve is Collector {
  spec fn seen(self) -> [Entry] { @entries }

  spec fn goal(self) -> Goal {
    Goal { article_count: @wanted.article_count, wanted: @wanted.members }
  }

  fn add(edit self, article: Article, links: [Article]) {
    for done, target in links {
      invariant @buckets.size == bucket_count
      invariant every other in @wanted.members {
        sources_in(@buckets[other % bucket_count], other)
          == sources_among(@entries, other) + if links[..done].has(other) { [article] } else { [] }
      }

      if @wanted.has(target) {
        @buckets[target % bucket_count].push(link_of(article, target))
      }
    }

    @entries = proof_only(@entries + [Entry { article, links }])
  }

  fn join(edit self, take later: Sieve) {
    @entries = proof_only(@entries + later.entries)
    for k, bucket in take later.buckets {
      invariant @buckets.size == bucket_count
      invariant every i, all in @buckets {
        all == (old @buckets)[i] + if i < k { (old later).buckets[i] } else { [] }
      }

      @buckets[k].append(bucket)
    }
  }
}

// A sieve's buckets, each in order.
pub type Backlinks { buckets: List<List<Link>> }
  claim @buckets.size == bucket_count, every bucket in @buckets { bucket.sorted((a, b) => a < b) }

// Whether it has all of an archive's links to the article, and no others to it.
spec fn has_backlinks(bucket: [Link], opened: Archive, target: Article) -> Bool {
  opaque

  is_permutation(sources_in(bucket, target), opened.backlinks(target))
}

pub spec fn Backlinks.is_of(self, opened: Archive, articles: [Article]) -> Bool {
  every target in articles {
    has_backlinks(@buckets[target % bucket_count], opened, target)
  }
}

pub fn Sieve.finish(take self) -> Backlinks {
  claim every opened: Archive {
    if sweep.is_all_of(@seen(), opened) { result.is_of(opened, @goal().wanted) }
  }

  claim never panics

  spec sieve = self
  var buckets = take @buckets
  buckets.parallel_each((done, edit bucket) => {
    invariant every k in 0..done {
      buckets[k].sorted((a, b) => a < b) and is_permutation(buckets[k], sieve.buckets[k])
    }

    sort_u64s(edit bucket)
  })

  proof sieve.keeps_backlinks(buckets)
  Backlinks { buckets }
}

proof fn Sieve.keeps_backlinks(self, sorted: [List<Link>]) {
  require sorted.size == bucket_count,
    every k, bucket in sorted { is_permutation(bucket, @buckets[k]) }

  claim every opened: Archive {
    if sweep.is_all_of(@entries, opened) {
      every target in @wanted.members {
        has_backlinks(sorted[target % bucket_count], opened, target)
      }
    }
  } by {
    prove every target in @wanted.members {
      has_backlinks(sorted[target % bucket_count], opened, target)
    } by {
      sweep.finds_backlinks(@entries, opened, target)
      k = target % bucket_count
      prove is_permutation(sources_in(sorted[k], target), sources_in(@buckets[k], target))
    }
  }
}

// Row i has the backlinks of `articles[i]`, which has to be one that was wanted.
pub data BacklinkRows { found: read Backlinks, articles: [Article] }

pub BacklinkRows is RowSupplier {
  fn row_count(self) -> Size { @articles.size }

  fn rows_within(self, first: Int, end: Int, max_links: Size) -> Rows {
    spec asked = @articles[first..end]
    claim every opened: Archive {
      if @found.is_of(opened, asked) {
        (every i in 0..result.count() { result.at(i) == opened.backlinks(asked[i]) })
          and if asked.get(result.count()) is some(next) {
            result.items.size + opened.backlinks(next).size > max_links
          }
      }
    }

    claim never panics

    var rows = Rows {}
    for done, article in @articles[first..end] {
      invariant rows.is_tidy(), rows.count() == done, rows.items.size <= max_links

      sources = @found.sources_of(article)
      if rows.items.size + sources.size > max_links { break }
      rows.push(sources)
    }

    rows
  }
}

fn Backlinks.sources_of(self, target: Article) -> List<Article> {
  claim every opened: Archive {
    if has_backlinks(@buckets[target % bucket_count], opened, target) {
      result == opened.backlinks(target)
    }
  } by {
    permutation_sorted(result, opened.backlinks(target), (a, b) => a < b)
  }

  claim never panics

  bucket = @buckets[target % bucket_count]
  first = bucket.partition_point(link => target_of(link) < target)
  end = bucket.partition_point(link => target_of(link) <= target)
  prove first <= end, every i, link in bucket { (target_of(link) == target) == (first <= i < end) }
  prove bucket == bucket[..first] + bucket[first..end] + bucket[end..]
  prove bucket.filter(link => target_of(link) == target) == bucket[first..end]
  bucket[first..end].map(link => source_of(link))
}
