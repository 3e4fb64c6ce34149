// Orders articles by splitting them into halves, and each half again, until the parts are tiny.
// Every link is counted at every split, which is thorough but slow.
import ./graph { Article }
import ./halves { Halves, Side }
import ./rows { Rows }

const max_unsplit = 8

// Below this many articles, handing a half to another core costs more than it saves.
const min_shared = 512

// Some articles, with a row of links for each. A part numbers its targets afresh, and leaves out
// those that only one of its articles has, since they can't draw two together. So as the parts
// shrink, all that a split reads comes to fit in the processor's cache.
type Part { articles: List<Article> = [], links: Rows = Rows {}, target_count: Size = 0 }

// Orders all the articles.
pub fn order(links: Rows) -> List<Article> {
  everything = List.filled_by(links.count(), article => u32(article))
  top = halves.split(links, links.count())

  // The first two halves take turns, so that only one of them is in memory beside the graph.
  var ordered = List<Article>()
  for side in [Side(0), 1] {
    ordered.append(arrange(Part.of_side(everything, links, top, side)))
  }

  ordered
}

// Orders just these articles.
pub fn reorder(links: Rows, edit articles: [Article]) {
  if articles.size <= max_unsplit { return }
  var rows = Rows {}, new_targets = Map<Article, u32>()
  for article in articles {
    for target in links.row(article) {
      next = u32(new_targets.size)
      rows.items.push(new_targets.get_or_insert(target, next))
    }

    rows.end_row()
  }

  part = Part { articles: copy articles, links: rows, target_count: new_targets.size }
  articles.copy_from(arrange(part))
}

fn arrange(take part: Part) -> List<Article> {
  if part.articles.size <= max_unsplit or part.target_count == 0 { return take part.articles }

  is_large = part.articles.size >= min_shared
  var sides = part.divide()
  if not is_large {
    return arrange(replace(edit sides[0], Part {})) + arrange(replace(edit sides[1], Part {}))
  }

  sides.parallel_each((_, edit side) => { side.articles = arrange(replace(edit side, Part {})) })
  sides[0].articles + sides[1].articles
}

// It takes the part, so that its memory is freed before the halves are divided in turn.
fn Part.divide(take self) -> [Part; 2] {
  split = halves.split(@links, @target_count)
  [Part.of_side(@articles, @links, split, 0), Part.of_side(@articles, @links, split, 1)]
}

const left_out = u32.max_value()

fn Part.of_side(articles: [Article], links: Rows, split: Halves, side: Side) -> Part {
  var new_targets = List.filled(split.counts.size, left_out), target_count = 0, link_count = 0
  for target, counts in split.counts {
    is_kept = counts[side] >= 2
    new_targets[target] = if is_kept { u32(target_count) } else { left_out }
    target_count += Int(is_kept)
    link_count += if is_kept { Int(counts[side]) } else { 0 }
  }

  // Each link is written whether it's kept or not, which saves a branch and needs one spare item.
  var kept = List<Article>(), starts: List<Int> = [0], items = List.filled(link_count + 1, u32(0))
  kept.reserve_exact(articles.size / 2 + 1)
  starts.reserve_exact(articles.size / 2 + 1)
  var end = 0
  for row, article in articles {
    if split.sides[row] != side { continue }
    for target in links.row(row) {
      items[end] = new_targets[target]
      end += Int(items[end] != left_out)
    }

    kept.push(article)
    starts.push(end)
  }

  items.truncate(end)
  Part { articles: kept, links: Rows { starts, items }, target_count }
}
