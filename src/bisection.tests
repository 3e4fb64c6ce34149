import ./invent
import ./packing
import ./samples { any_graph, graph_of, shuffled }

test "every article gets exactly one new number" (rows: List<List<u8>>) {
  order = renumber(any_graph(rows)).originals
  expect order.sorted() == List.filled_by(rows.size, article => u32(article))
}

test "articles with no links, or all with the same ones, keep their order" {
  links: List<Article> = if each(true, false) { [] } else { [3, 4] }
  order = renumber(graph_of(List.filled(1100, links))).originals
  expect order == List.filled_by(1100, article => u32(article))
}

test "shuffled topics end up together" {
  hidden = shuffled(64, 1)
  topic_of = hidden.originals.map(place => Int(place) / 16)
  graph = graph_of(topic_of.map(topic => copy hidden.new_numbers.chunk(topic, 16)))
  for run in renumber(graph).originals.chunks(16) {
    expect run.all(article => topic_of[article] == topic_of[run[0]])
  }
}

// A much smaller graph has little to gain, since its gaps are short in any order.
test "a made-up encyclopaedia's lists shrink by a quarter or more" {
  graph = invent.encyclopaedia(300_000, 1)
  shuffled_size = packing.plan(graph, none).sizes.lists
  expect packing.plan(graph, renumber(graph)).sizes.lists < shuffled_size * 3 / 4
}
