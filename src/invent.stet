// Makes up an encyclopaedia.
//
// Articles are first laid out in a hidden order, in which a field is a run of topics and a topic is
// a run of series. The articles of a series share a navigation box, which gives each of them much
// the same links. The rest go mostly to their own topic and field, and some to famous articles.
// The numbers are then shuffled, so that nothing but the links shows what's related.
import parallel
import random { Rng }
import ./graph { Article, Graph }
import ./rows { Rows }

const topics_per_field = 24
const articles_per_task = 2048
const series_per_task = 1024

// A range of places in the hidden order.
data Span { first: u32, size: u32 }

// What's at a place in the hidden order: how many links the article has, and its series.
data Entry { degree: u32, series: u32 }

// `box_start` is where its navigation box is, among all of them.
data Series { box_start: Int, box_size: u32, topic: u32 }

// The hidden order.
type Layout {
  entries: List<Entry> = [],
  series: List<Series> = [],
  topics: List<Span> = [],
  fields: List<Span> = [],
}

// Returns a graph with exactly that many links. It depends on nothing but the arguments.
pub fn encyclopaedia(link_count: u32, seed: u64) -> Graph {
  var rng = random.new(seed)
  layout = lay_out(link_count, edit rng)
  article_count = layout.entries.size
  (boxes, places) = parallel.both_complete(
    () => layout.draw_boxes(seed),
    () => {
      var shuffled = List.filled_by(article_count, place => u32(place))
      rng.shuffle(edit shuffled)
      shuffled
    },
  )

  (article_at, starts) = parallel.both_complete(() => inverse(places), () => layout.starts(places))

  // A list depends only on its place and the seed, so each can be written straight to where the
  // shuffle put it.
  var targets = List.filled(link_count, u32(0))
  task_starts = List.filled_by(
    article_count.ceil_div(articles_per_task) + 1,
    task => starts[min(task * articles_per_task, article_count)],
  )

  parallel.parts(edit targets, task_starts, (task, edit part) => {
    var rows =
      layout.choose_links(places.chunk_up_to(task, articles_per_task), boxes, seed, part.size)
    rows.translate(article_at)
    part.copy_from(rows.items)
  })

  Graph.new(Rows { starts, items: targets }) catch e { panic("made up a bad link: {e}") }
}

// What's far apart in memory is asked for this many steps before it's needed.
const lookahead = 16

fn inverse(places: [u32]) -> List<Article> {
  var article_at = List.filled(places.size, u32(0))
  for article, place in places {
    if places.get(article + 2 * lookahead) is some(later) { article_at.prefetch(later) }
    article_at[place] = u32(article)
  }

  article_at
}

// Where each article's links start, and where the last one's end.
fn Layout.starts(self, places: [u32]) -> List<Int> {
  var starts = List.filled(places.size + 1, 0), total = 0
  for article, place in places {
    if places.get(article + 2 * lookahead) is some(later) { @entries.prefetch(later) }
    total += @entries[place].degree
    starts[article + 1] = total
  }

  starts
}

// Adds topics until their articles have all the links. The last few articles may have none.
simd fn lay_out(link_count: Int, edit rng: Rng) -> Layout {
  // This leaves at least twice as many articles as any one of them has links.
  max_degree = max(link_count.isqrt() / 2, 1)
  var layout = Layout {}, links_left = link_count, box_start = 0
  layout.entries.reserve(link_count / 20)
  while links_left > 0 {
    topic = Span { first: u32(layout.entries.size), size: u32(long_tailed(rng.float(), 40, 2000)) }
    topic_end = Int(topic.first) + topic.size
    while layout.entries.size < topic_end {
      box_size = long_tailed(rng.float(), 5, max_box_size)
      for _ in 0..min(long_tailed(rng.float(), 4, 60), topic_end - layout.entries.size) {
        degree = min(box_size + own_link_count(rng.float()), min(max_degree, links_left))
        links_left -= degree
        layout.entries.push(Entry { degree: u32(degree), series: u32(layout.series.size) })
      }

      layout.series.push(Series {
        box_start,
        box_size: u32(box_size),
        topic: u32(layout.topics.size),
      })

      box_start += box_size
    }

    layout.topics.push(topic)
  }

  layout.fields = layout.topics.chunks(topics_per_field).map(topics => {
    Span { first: topics[0].first, size: u32(topics.sum(topic => topic.size)) }
  })

  layout
}

const max_box_size = 200
const max_own_links = 2000

// Turns a number from 0 up to 1 into a draw from a Pareto distribution that's cut off at `most`.
// Its mean is nearly three times `least`.
fn long_tailed(uniform: F64, least: Int, most: Int) -> Int {
  (F64(least) * (1.0 - uniform).pow(-2.0 / 3.0)).to_int_clamped(least, most)
}

// The range from 0 to 1 is cut into this many slices, most of which give one answer throughout.
const slice_count = 4096

// Each slice's answer, or 0 if it has more than one. Looking a little past its ends allows for
// rounding.
const own_link_counts: List<u16> = List.filled_by(slice_count, slice => {
  low = long_tailed((F64(slice) - 0.001) / F64(slice_count), 3, max_own_links)
  high = long_tailed(min((F64(slice) + 1.001) / F64(slice_count), 1.0), 3, max_own_links)
  if low == high { u16(low) } else { 0 }
})

// How many links an article has besides those of its box.
inline fn own_link_count(uniform: F64) -> Int {
  known = own_link_counts[(uniform * F64(slice_count)).to_int_clamped(0, slice_count - 1)]
  if known > 0 { known } else { long_tailed(uniform, 3, max_own_links) }
}

// Returns the places in each series' navigation box, one box after another.
fn Layout.draw_boxes(self, seed: u64) -> List<u32> {
  total = if @series.last() is some(last) { last.box_start + last.box_size } else { 0 }
  bounds = @series.chunks(series_per_task).map(batch => batch[0].box_start) + [total]
  var boxes = List.filled(total, u32(0))
  parallel.parts(edit boxes, bounds, (task, edit part) => {
    for i, series in @series.chunk_up_to(task, series_per_task) {
      var rng = random.stream(seed, 2 * (task * series_per_task + i) + 1)
      start = series.box_start - bounds[task]
      for edit target in part[start..start + series.box_size] {
        target = @draw(series.topic, edit rng)
      }
    }
  })

  boxes
}

// It's well over the most links that an article can have.
const slot_count = 4096

// Returns the places that the articles at `places` link to, of which there are `total`.
simd fn Layout.choose_links(self, places: [u32], boxes: [u32], seed: u64, total: Size) -> Rows {
  entries = places.map(place => @entries[place])
  their_series = entries.map(entry => @series[entry.series])
  var items = List.filled(total, u32(0)), starts = List.filled(places.size + 1, 0), end: Size = 0
  var slots = [u64(0); slot_count]
  for i, place in places {
    if their_series.get(i + lookahead / 2) is some(later) {
      for line in 0..2 { boxes.prefetch(later.box_start + 16 * line) }
      @topics.prefetch(later.topic)
    }

    (series, degree, start) = (their_series[i], entries[i].degree, end)
    stamp = u64(i + 1) << 32
    var rng = random.stream(seed, 2 * Int(place) + 2)
    for target in boxes[series.box_start..series.box_start + min(series.box_size, degree)] {
      is_wanted = rng.chance(0.9) & (target != place)
      items[end] = target
      end += add_new(edit slots, stamp, target, is_wanted)
    }

    while end < start + degree {
      target = @draw(series.topic, edit rng)
      items[end] = target
      end += add_new(edit slots, stamp, target, target != place)
    }

    starts[i + 1] = end
  }

  Rows { starts, items }
}

// Adds a target to a row's set, if it's wanted, and returns 1 if it wasn't there before. `slots` is
// a hash table of targets, each with its row's stamp, and those of earlier rows count as empty.
inline fn add_new(edit slots: [u64; slot_count], stamp: u64, target: u32, is_wanted: Bool) -> Int {
  var slot = target % slot_count
  while (slots[slot] >= stamp) & (slots[slot] != stamp | target) {
    slot = (slot + 1031) % slot_count
  }

  held = slots[slot]
  slots[slot] = max(held, (stamp | target) * u64(is_wanted))
  Int(slots[slot] != held)
}

// Returns the place of a target of a link from this topic.
inline fn Layout.draw(self, topic: u32, edit rng: Rng) -> u32 {
  match rng.below(100) {
    0..=74 => @topics[topic].first + u32(favoring_first(edit rng, @topics[topic].size))
    75..=89 => {
      field = @fields[topic / topics_per_field]
      field.first + u32(rng.below(field.size))
    }
    90..=96 => @topics[favoring_first(edit rng, @topics.size)].first  // a topic's main article
    else => u32(rng.below(@entries.size))
  }
}

inline fn favoring_first(edit rng: Rng, count: Int) -> Int { rng.below(rng.below(count) + 1) }
