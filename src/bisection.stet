// Orders the articles by recursive bisection, on several levels.
//
// Most of a plain bisection's time goes on its first dozen splits, which each read every link many
// times over, only to keep related articles on the same side. So those are put in groups first. The
// upper splits then swap whole groups between halves, and the lower ones swap a group's articles.
// The groups make a small graph of their own, which is ordered in the same way.
import parallel
import ./graph { Article, Graph }
import ./groups { Label }
import ./numbering { Numbering }
import ./parts
import ./picks
import ./rows { Rows }
import ./sketches { Sketch, Sorter }

// So few articles take no time to split one by one.
const max_ungrouped = 4096

const articles_per_task = 4096
const groups_per_task = 32

pub fn renumber(graph: Graph) -> Numbering {
  Numbering.new(order(graph.lists, max_ungrouped)) else panic("each article has exactly one place")
}

// If sketches were trusted with the articles, they're trusted with the groups, which matter less.
fn order(links: Rows, few: Size, is_trusting: Bool = false) -> List<Article> {
  if links.count() > few and order_in_groups(links, few, is_trusting) is some(ordered) {
    return ordered
  }

  parts.order(links)
}

// Returns none if the articles don't fall into groups.
fn order_in_groups(links: Rows, few: Size, is_trusting: Bool) -> List<Article>? {
  var labels = List.filled(links.count(), Label(0))
  var sketched = List.filled(links.count(), [u8(0); sketches.lane_count])
  parallel.each_index(links.count().ceil_div(articles_per_task), task => {
    summarize(
      links,
      task * articles_per_task,
      edit labels.chunk_up_to(task, articles_per_task),
      edit sketched.chunk_up_to(task, articles_per_task),
    )
  })

  found = groups.find(links, labels)
  if not is_useful(found.members) { return none }

  trusts_sketches = is_trusting or do_sketches_suffice(links, found.members, sketched)
  group_order = order(found.links_between(links), few, trusts_sketches)
  var ordered = List.filled(links.count(), u32(0)), task_starts: List<Int> = [0]
  for task, batch in group_order.chunks(groups_per_task).list() {
    task_starts.push(task_starts[task] + batch.sum(group => found.members.row(group).size))
  }

  parallel.parts(edit ordered, task_starts, (task, edit places) => {
    var sorter = Sorter.new(), at = 0
    for group in group_order.chunk_up_to(task, groups_per_task) {
      members = found.members.row(group)
      edit articles = places[at..at + members.size]
      articles.copy_from(members)
      if trusts_sketches and members.size <= sketches.max_articles {
        sorter.reorder(sketched, edit articles)
      } else {
        parts.reorder(links, edit articles)
      }

      at += members.size
    }
  })

  ordered
}

// Gives each article from `first` on its sketch, and one of its links as its first label.
simd fn summarize(links: Rows, first: Int, edit labels: [Label], edit sketched: [Sketch]) {
  for i in 0..labels.size {
    row = links.row(first + i)
    picked = picks.of(row)
    labels[i] = if row.is_empty() { u32(first + i) } else { picks.first_link(picked) }
    sketched[i] = sketches.of(picked)
  }
}

// Groups say little if most articles are alone, or if one group has swallowed many others, as
// happens when everything links to the same few articles.
fn is_useful(members: Rows) -> Bool {
  article_count = members.items.size
  if members.count() > article_count * 3 / 4 { return false }
  for group in 0..members.count() {
    if members.row(group).size > article_count / 4 { return false }
  }

  true
}

const trial_count = 16
const trial_sizes = (48, 512)

// Sketches miss a group's finer structure, such as a chain of articles that each link to the next.
// So a few groups are ordered both ways, to see whether counting every link would save as much as a
// tenth of a bit on each.
fn do_sketches_suffice(links: Rows, members: Rows, sketched: [Sketch]) -> Bool {
  var eligible = List<[Article]>()
  for group in 0..members.count() {
    if trial_sizes.0 <= members.row(group).size <= trial_sizes.1 {
      eligible.push(members.row(group))
    }
  }

  count = min(eligible.size, trial_count)
  margins = parallel.filled_by(count, trial => {
    group = eligible[trial * eligible.size / count]
    var quick = copy group, thorough = copy group, sorter = Sorter.new()
    sorter.reorder(sketched, edit quick)
    parts.reorder(links, edit thorough)
    saved = distance_bits(links, quick) - distance_bits(links, thorough)
    group.sum(article => links.row(article).size) - 10 * saved
  })

  margins.sum() > 0
}

// The bits that it would take to say how far each link goes, of those that stay in the group.
fn distance_bits(links: Rows, group: [Article]) -> Int {
  var places = Map<Article, Int>(), total = 0
  for place, article in group { places[article] = place }
  for place, article in group {
    for target in links.row(article) {
      if places.get(target) is some(other) { total += u64((other - place).abs()).bit_width() }
    }
  }

  total
}
