import ./finder { Finder }
import ./samples { Transcript, chained, graph_of, packed, shuffled }

fn swept(sealed: [u8]) -> List<(Article, List<Article>)> {
  opened = archive.open(sealed)
  whole(opened, Transcript { article_count: opened.article_count() }).lists
}

test "each list is given once, under its own numbers, when a share has several segments" {
  set_time_limit(120s)
  count = share_count * lists_per_segment + 1
  graph = graph_of(List.filled_by(count, article => [u32(article / 2)]))
  numbering = shuffled(count, 1)
  expect swept(packed(graph, numbering))
    == numbering.originals.map(article => (article, copy graph.lists.row(article)))
}

test "a segment with too many links to hold, or a source in another, is still read" {
  set_time_limit(120s)
  (count, link_count) = each((1025, max_links_held / 1024), (lists_per_segment + 1, 1))
  links = List.filled_by(link_count, i => u32(i))
  expect swept(chained(count, first_copy: count - 1, link_count: link_count))
    == List.filled_by(count, article => (u32(article), links))
}

test "a forged archive is refused just when a lookup refuses one of its lists" {
  graph = graph_of([[1, 2, 4], [], [0, 1, 2, 4], [0, 1, 2, 4], [3]])
  contents = copy envelope.open(packed(graph, shuffled(5, 1)))
  for bit in 0..contents.size * 8 {
    var forged = copy contents
    forged[bit / 8] ^= u8(1) << (bit % 8)
    sealed = envelope.seal([], forged)
    opened = archive.open(sealed) catch _ { continue }
    articles = List.filled_by(opened.article_count(), i => u32(i))
    rows = Finder.new(opened).answers(articles).rows catch _ {
      expect swept(sealed) fails :malformed
      continue
    }

    expect swept(sealed).sorted() == articles.map(article => (article, copy rows.row(article)))
  }
}
