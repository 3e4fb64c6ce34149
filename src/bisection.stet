// Orders the articles by recursive bisection, on several levels.
//
// Most of a plain bisection's time goes on its first dozen splits, which each read every link many
// times over, only to keep related articles on the same side. So those are put in groups first. The
// upper splits then swap whole groups between halves, and the lower ones swap a group's articles.
// The groups make a small graph of their own, which is ordered in the same way.
import parallel
import ./graph { Article, Graph }
import ./groups { Groups }
import ./numbering { Numbering }
import ./parts
import ./rows { Rows }

// So few articles take no time to split one by one.
const max_ungrouped = 4096

const groups_per_task = 32

pub fn renumber(graph: Graph) -> Numbering {
  Numbering.new(order(graph.lists, max_ungrouped)) else panic("each article has exactly one place")
}

fn order(links: Rows, few: Size) -> List<Article> {
  if links.count() > few and order_in_groups(links, few) is some(ordered) { return ordered }
  parts.order(links)
}

// Returns none if the articles don't fall into groups.
fn order_in_groups(links: Rows, few: Size) -> List<Article>? {
  found = groups.find(links)
  if not is_useful(found.members) { return none }

  group_order = order(found.links_between(links), few)
  var ordered = List.filled(links.count(), u32(0)), task_starts: List<Int> = [0]
  for task, batch in group_order.chunks(groups_per_task).list() {
    task_starts.push(task_starts[task] + batch.sum(group => found.members.row(group).size))
  }

  parallel.parts(edit ordered, task_starts, (task, edit places) => {
    var at = 0
    for group in group_order.chunk_up_to(task, groups_per_task) {
      members = found.members.row(group)
      places[at..at + members.size].copy_from(members)
      parts.reorder(links, edit places[at..at + members.size])
      at += members.size
    }
  })

  ordered
}

// Groups say little if most articles are alone, or if one group has swallowed many others, as
// happens when everything links to the same few articles.
fn is_useful(members: Rows) -> Bool {
  article_count = members.items.size
  if members.count() > article_count * 3 / 4 { return false }
  for group in 0..members.count() {
    if members.row(group).size > article_count / 4 { return false }
  }

  true
}
