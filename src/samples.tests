// Graphs for the other modules' tests.
import random
import ./graph { Article, Graph }
import ./numbering { Numbering }
import ./packing
import ./rows { Rows }

pub fn rows_of(lists: [List<u32>]) -> Rows {
  var rows = Rows {}
  for items in lists {
    rows.items.extend(items)
    rows.end_row()
  }

  rows
}

pub fn graph_of(lists: [List<Article>]) -> Graph { Graph.new(rows_of(lists)) }

// Makes a graph of any generated numbers, by folding them into range and dropping the repeats.
pub fn any_graph(rows: [List<u8>]) -> Graph {
  graph_of(rows.map(row => Set.of(row.map(n => u32(Int(n) % rows.size))).keys()))
}

pub fn shuffled(article_count: Size, seed: u64) -> Numbering {
  var order = List.filled_by(article_count, i => u32(i)), rng = random.new(seed)
  rng.shuffle(edit order)
  Numbering.new(order) else panic("a shuffle loses nothing")
}

// Each article links to all those of its topic. Returns each one's topic too.
pub fn shuffled_topics(topic_count: Size, topic_size: Size) -> (Graph, List<Int>) {
  hidden = shuffled(topic_count * topic_size, 1)
  topic_of = hidden.originals.map(place => Int(place) / topic_size)
  (graph_of(topic_of.map(topic => copy hidden.new_numbers.chunk(topic, topic_size))), topic_of)
}

pub fn packed(graph: Graph, renumbering: Numbering?) -> List<u8> {
  packing.write(graph, renumbering, packing.plan(graph, renumbering).encoder).0
}
