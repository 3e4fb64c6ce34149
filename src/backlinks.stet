// Which articles link to some wanted ones.
import sorted/numbers { sort_u64s }
import ./graph { Article }
import ./ranked_set { RankedSet }
import ./rows { Rows }
import ./sweep { Collector, Entry, Goal }

// Its target is in the high half and its source in the low, so sorting puts an article's backlinks
// together and in order.
type Link = u64

inline fn link_of(source: Article, target: Article) -> Link { (u64(target) << 32) + source }

inline fn source_of(link: Link) -> Article { u32.wrap(link) }

inline fn target_of(link: Link) -> Article { u32(link >> 32) }

// The links are divided by their targets, so that they can be sorted on all cores.
const bucket_count = 256

// Keeps just the links that go to the wanted articles.
pub type Sieve {
  wanted: RankedSet,
  buckets: List<List<Link>>,
  entries: ProofOnly<List<Entry>> = proof_only([]),
}
  claim @buckets.size == bucket_count

pub fn Sieve.new(wanted: [Article], article_count: u32) -> Sieve {
  require wanted.all(article => article < article_count)

  Sieve {
    wanted: RankedSet.of(wanted, article_count),
    buckets: List.filled(bucket_count, List<Link>()),
  }
}

pub Sieve is Collector {
  spec fn seen(self) -> [Entry] { @entries }

  spec fn goal(self) -> Goal {
    Goal { article_count: @wanted.article_count, wanted: @wanted.members }
  }

  fn add(edit self, article: Article, links: [Article]) {
    for target in links {
      if @wanted.has(target) {
        @buckets[target % bucket_count].push(link_of(article, target))
      }
    }

    @entries = proof_only(@entries + [Entry { article, links }])
  }

  fn join(edit self, take later: Sieve) {
    @entries = proof_only(@entries + later.entries)
    for k, bucket in take later.buckets { @buckets[k].append(bucket) }
  }
}

// A sieve's buckets, each in order.
pub type Backlinks { buckets: List<List<Link>> }

pub fn Sieve.finish(take self) -> Backlinks {
  var buckets = take @buckets
  buckets.parallel_each((_, edit bucket) => sort_u64s(edit bucket))
  Backlinks { buckets }
}

// Returns a row for each of these wanted articles, but stops once it has over `max_links`.
pub fn Backlinks.rows(self, articles: [Article], max_links: Size) -> Rows {
  var rows = Rows {}
  for article in articles {
    rows.push(@sources_of(article))
    if rows.items.size > max_links { break }
  }

  rows
}

fn Backlinks.sources_of(self, target: Article) -> List<Article> {
  bucket = @buckets[target % bucket_count]
  first = bucket.partition_point(link => target_of(link) < target)
  end = bucket.partition_point(link => target_of(link) <= target)
  bucket[first..end].map(link => source_of(link))
}
