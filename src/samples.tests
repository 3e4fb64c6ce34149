// Graphs for the other modules' tests.
import ./graph { Article, Graph }

pub fn graph_of(lists: [List<Article>]) -> Graph {
  var starts: List<Int> = [0], targets = List<Article>()
  for links in lists {
    targets.extend(links)
    starts.push(targets.size)
  }

  Graph.new(starts, targets)
}

// Makes a graph of any generated numbers, by folding them into range and dropping the repeats.
pub fn any_graph(rows: [List<u8>]) -> Graph {
  graph_of(rows.map(row => Set.of(row.map(n => u32(Int(n) % rows.size))).keys()))
}
