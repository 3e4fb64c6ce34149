import ./finder { Finder }
import ./invent
import ./samples { any_graph, chained, graph_of, shuffled }

fn write(graph: Graph, renumbering: Numbering?, encoder: Encoder) -> (List<u8>, Sizes) {
  coded = code_lists(graph, renumbering, encoder)
  sizes =
    Sizes.new(u32(graph.article_count()), renumbering is not none, encoder, coded.lengths.total)
  (archive.assemble(encoder, renumbering, coded), sizes)
}

fn expect_round_trip(graph: Graph) {
  expect_round_trip_with(graph, none)
  expect_round_trip_with(graph, shuffled(graph.article_count(), 1))
}

fn expect_round_trip_with(graph: Graph, renumbering: Numbering?) {
  planned = plan(graph, renumbering)
  (packed, sizes) = write(graph, renumbering, planned.encoder)
  expect sizes == planned.sizes and packed.size == sizes.total()

  // It goes backward, so that no lookup can be leaning on the one before it.
  opened = archive.open(packed)
  expect opened.holds(graph)
  finder = Finder.new(opened)
  var lookup = archive.Lookup.new()
  expect opened.article_count() == graph.article_count()
  for article in reverse 0..graph.article_count() {
    finder.look_up(article, edit lookup)
    expect lookup.links() == graph.lists.row(article)
  }
}

test "any graph comes back exactly, from an archive of the planned size" (rows: List<List<u8>>) {
  expect_round_trip(any_graph(rows))
}

test "so does a made-up encyclopaedia" { expect_round_trip(invent.encyclopaedia(20_000, 1)) }

test "so do graphs with no links, and with every link" {
  count = each(0, 1, 2, 70)
  expect_round_trip(graph_of(List.filled(count, [])))
  expect_round_trip(graph_of(List.filled(count, List.filled_by(count, i => u32(i)))))
}

test "no list is lost between segments" {
  count = lists_per_segment + each(0, 1, 9)
  expect_round_trip(graph_of(List.filled_by(count, i => [u32(i / 8), u32(count - 1)])))
}

test "an archive holds its own graph and no other" {
  graph = graph_of([[1], [0, 1]])
  (packed, _) = write(graph, none, plan(graph, none).encoder)
  opened = archive.open(packed)
  expect opened.holds(graph)
  expect not opened.holds(graph_of([[1], [0]]))
  expect not opened.holds(graph_of([[1], [0, 1], []]))
}

test "the check notices a link that's wrong, missing or extra, or lists that changed places" {
  given: List<List<u32>> = [[1, 2], [0], [], [0, 1, 2]]
  graph = graph_of(given)
  renumbering = each(none, Numbering.new([2, 0, 3, 1]))
  (packed, _) = write(graph, renumbering, plan(graph, renumbering).encoder)
  opened = archive.open(packed)
  expect opened.holds(graph)
  expect not opened.holds(graph_of([[1, 3], [0], [], [0, 1, 2]]))
  expect not opened.holds(graph_of([[1, 2], [0], [], [0, 1]]))
  expect not opened.holds(graph_of([[1, 2], [0], [2], [0, 1, 2]]))
  expect not opened.holds(graph_of([[1, 2], [], [0], [0, 1, 2]]))
}

test "the check fails an archive whose chain of copies is too long to look up" {
  expect archive.open(chained(4)).holds(graph_of(List.filled(4, [0])))
  expect not archive.open(chained(5)).holds(graph_of(List.filled(5, [0])))
}

test "a list that repeats an earlier one takes under two bytes" {
  links = List.filled_by(30, i => u32(i * i))
  expect plan(graph_of(List.filled(1000, links)), none).sizes.lists < 2000
}

test "codes that are fitted to a sample can code lists that are like nothing in it" {
  set_time_limit(120s)
  count = min_sampled + 1
  var links =
    List.filled_by(count, i => if i % 4096 < 1024 { [u32(i * i % count)] } else { List<u32>() })
  links[2000] = List.filled_by(3000, i => u32(i * 21))
  links[15_000] = links[2000].filter(link => link % 1000 < 500)
  links[count - 1] = [0]
  graph = graph_of(links)
  (packed, sizes) = write(graph, none, sampled_codes(graph, none).0)
  expect packed.size == sizes.total() and archive.open(packed).holds(graph)
}
