import ./invent
import ./packing
import ./samples { any_graph, graph_of, rows_of, shuffled, shuffled_topics }

test "every article gets exactly one new number" (rows: List<List<u8>>) {
  order = renumber(any_graph(rows)).originals
  expect order.sorted() == List.filled_by(rows.size, article => u32(article))
}

test "articles with no links, or all with the same ones, keep their order" {
  links: List<Article> = if each(true, false) { [] } else { [3, 4] }
  order = renumber(graph_of(List.filled(1100, links))).originals
  expect order == List.filled_by(1100, article => u32(article))
}

test "every article gets exactly one place when they're grouped first" (rows: List<List<u8>>) {
  expect order(any_graph(rows).lists, 2).sorted()
    == List.filled_by(rows.size, article => u32(article))
}

test "shuffled topics end up together, whether or not they're grouped first" {
  (graph, topic_of) = shuffled_topics(4, 16)
  for run in order(graph.lists, each(max_ungrouped, 8)).chunks(16) {
    expect run.all(article => topic_of[article] == topic_of[run[0]])
  }
}

test "articles that all link to the same few, or to nothing, aren't grouped" {
  links: List<Article> = if each(true, false) { [] } else { [3, 4] }
  expect order_in_groups(graph_of(List.filled(100, links)).lists, 8, false) is none
}

// Four groups of 64 articles, in each of which article i links to these others of its group.
fn suffice_for(targets: fn(Int) -> List<Int>) -> Bool {
  hidden = shuffled(256, 1)
  links = graph_of(hidden.originals.map(place => {
    targets(Int(place) % 64).map(other => hidden.new_numbers[Int(place) / 64 * 64 + other % 64])
  })).lists

  members = rows_of(hidden.new_numbers.chunks(64).map(group => group.sorted()))
  do_sketches_suffice(links, members, List.filled_by(256, i => sketches.of(picks.of(links.row(i)))))
}

test "sketches aren't trusted with a chain of articles" {
  expect not suffice_for(i => [i + 1, i + 2, i + 62, i + 63])
  expect suffice_for(_ => List.filled_by(64, other => other))
}

test "grouping first packs an encyclopaedia no worse than splitting it article by article" {
  set_time_limit(120s)
  graph = invent.encyclopaedia(300_000, 1)
  grouped = packing.plan(graph, renumber(graph)).sizes.lists
  expect grouped <= packing.plan(graph, Numbering.new(parts.order(graph.lists))).sizes.lists
}

// A much smaller graph has little to gain, since its gaps are short in any order.
test "a made-up encyclopaedia's lists shrink by a quarter or more" {
  graph = invent.encyclopaedia(300_000, 1)
  shuffled_size = packing.plan(graph, none).sizes.lists
  expect packing.plan(graph, renumber(graph)).sizes.lists < shuffled_size * 3 / 4
}
