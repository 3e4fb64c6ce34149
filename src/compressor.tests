import ./invent
import ./samples { any_graph }

// `compress` panics unless the archive unpacks to the graph.
test "the archive has the smaller of the two sizes that are reported" (rows: List<List<u8>>) {
  (sealed, sizes) = compress(any_graph(rows))
  expect sealed.size == min(sizes.plain.total(), sizes.renumbered.total())
}

test "a made-up encyclopaedia is stored renumbered" {
  (sealed, sizes) = compress(invent.encyclopaedia(60_000, 1))
  expect sealed.size == sizes.renumbered.total() < sizes.plain.total()
}
