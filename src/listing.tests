import ./graph { BadLink }
import ./samples { any_graph, graph_of }

fn parse(text: [u8]) -> Graph {
  var parser = Parser.new()
  for line in text.lines() { parser.add_line(line) }
  parser.finish()
}

fn text_of(graph: Graph) -> List<u8> {
  var text = List<u8>()
  write(
    graph.article_count(),
    (first, end) => format_graph(graph, first, end),
    piece => text.extend(piece),
  )

  text
}

test "the format, worked by hand" {
  expect text_of(graph_of([[1, 2], [], [0]])) == "0: 1 2\n1:\n2: 0\n".bytes
  expect parse("0:2 \t1 \r\n1:\n2: 0") == graph_of([[1, 2], [], [0]])
  expect parse("") == graph_of([])
}

test "what's written reads back the same" (rows: List<List<u8>>) {
  graph = any_graph(rows)
  expect parse(text_of(graph)) == graph
}

test "no line is lost between pieces or batches" {
  graph = graph_of(List.filled_by(articles_per_batch + articles_per_piece + 1, i => [u32(i / 2)]))
  expect parse(text_of(graph)) == graph
}

test "a mistake is reported with its line" {
  expect parse("0:\n{each("", "1", "2:", "0:", ":", "x: 0")}\n") fails BadLine {
    line_number: 2,
    mistake: :wrong_label,
  }
}

test "a link has to be an article that exists" {
  expect parse("0: {each("-1", "x", "0,0", "4294967296")}") fails BadLine {
    line_number: 1,
    mistake: :bad_link,
  }

  expect parse("0: 4294967295") fails BadLink.dangling(0, 4294967295)
}
