// The plain version of invent.stet, as it was first written. It says what each seed has to give.
import random { Rng }
import ./graph { Article, Graph }
import ./rows { Rows }

const topics_per_field = 24

// A range of places in the hidden order.
data Span { first: Int, size: Int }

// The hidden order.
type Layout {
  degrees: List<u16> = [],    // how many links the article at each place has
  series_at: List<u32> = [],  // the series that the article at each place is in
  series: List<Series> = [],
  topics: List<Span> = [],
}

data Series { topic: Int, box_size: Int }

// The places that the links of one series are drawn from.
data Surroundings { topic: Span, field: Span, topics: [Span], everything: Span }

// Returns a graph with exactly that many links. It depends on nothing but the arguments.
pub fn encyclopaedia(link_count: u32, seed: u64) -> Graph {
  var rng = random.new(seed)
  layout = lay_out(link_count, edit rng)
  article_count = layout.degrees.size

  var places = List.filled_by(article_count, place => u32(place))
  rng.shuffle(edit places)
  var article_at = List.filled(article_count, u32(0))
  for article, place in places { article_at[place] = u32(article) }

  var rows = Rows {}, links = List<Article>()
  for place in places {
    layout.choose_links(place, seed, article_at, edit links)
    rows.items.extend(links)
    rows.end_row()
  }

  Graph.new(rows)
}

// Adds topics until their articles have all the links. The last few articles may have none.
fn lay_out(link_count: Int, edit rng: Rng) -> Layout {
  // This leaves at least twice as many articles as any one of them has links.
  max_degree = max(link_count.isqrt() / 2, 1)
  var layout = Layout {}, links_left = link_count
  while links_left > 0 {
    topic = Span { first: layout.degrees.size, size: long_tailed(edit rng, 40, 2000) }
    topic_end = topic.first + topic.size
    while layout.degrees.size < topic_end {
      series = Series { topic: layout.topics.size, box_size: long_tailed(edit rng, 5, 200) }
      for _ in 0..min(long_tailed(edit rng, 4, 60), topic_end - layout.degrees.size) {
        degree = min(series.box_size + long_tailed(edit rng, 3, 2000), min(max_degree, links_left))
        links_left -= degree
        layout.degrees.push(u16(degree))
        layout.series_at.push(u32(layout.series.size))
      }

      layout.series.push(series)
    }

    layout.topics.push(topic)
  }

  layout
}

// Draws from a Pareto distribution that's cut off at `most`. Its mean is nearly three times
// `least`.
fn long_tailed(edit rng: Rng, least: Int, most: Int) -> Int {
  (F64(least) * (1.0 - rng.float()).pow(-2.0 / 3.0)).to_int_clamped(least, most)
}

// Replaces `links` with those of the article at `place`, in ascending order.
fn Layout.choose_links(
  self,
  place: Int,
  seed: u64,
  article_at: [Article],
  edit links: List<Article>,
) {
  degree = Int(@degrees[place])
  series = @series[@series_at[place]]
  around = @surroundings(series.topic)
  var box_rng = random.stream(seed, 2 * Int(@series_at[place]) + 1)
  var rng = random.stream(seed, 2 * place + 2)

  links.clear()
  for _ in 0..min(series.box_size, degree) {
    target = around.draw(edit box_rng)
    if rng.chance(0.9) and target != place { links.push(article_at[target]) }
  }

  loop {
    while links.size < degree {
      target = around.draw(edit rng)
      if target != place { links.push(article_at[target]) }
    }

    links.sort()
    links.dedup()
    if links.size == degree { return }
  }
}

fn Layout.surroundings(self, topic: Int) -> Surroundings {
  field = @topics.chunk_up_to(topic / topics_per_field, topics_per_field)
  (first, last) = (field[0], field[field.size - 1])
  Surroundings {
    topic: @topics[topic],
    field: Span { first: first.first, size: last.first + last.size - first.first },
    topics: @topics,
    everything: Span { first: 0, size: @degrees.size },
  }
}

// Returns the place of one link's target.
fn Surroundings.draw(self, edit rng: Rng) -> Int {
  match rng.below(100) {
    0..=74 => @topic.first + favoring_first(edit rng, @topic.size)
    75..=89 => @field.first + rng.below(@field.size)
    90..=96 => @topics[favoring_first(edit rng, @topics.size)].first  // a topic's main article
    else => @everything.first + rng.below(@everything.size)
  }
}

fn favoring_first(edit rng: Rng, count: Int) -> Int { rng.below(rng.below(count) + 1) }
