import ./samples {
  Transcript, chained, five_lists, forgeries, graph_of, looked_up, packed, shuffled, small_archive,
}

fn swept(sealed: [u8]) -> List<(Article, List<Article>)> {
  opened = archive.open(sealed)
  whole(opened, Transcript { article_count: opened.article_count() }).lists
}

test "each list is given once, under its own numbers, when a share has several segments" {
  set_time_limit(120s)
  count = share_count * lists_per_segment + 1
  graph = graph_of(List.filled_by(count, article => [u32(article / 2)]))
  numbering = shuffled(count, 1)
  expect swept(packed(graph, numbering))
    == numbering.originals.map(article => (article, copy graph.lists.row(article)))
}

test "a segment with too many links to hold, or a source in another, is still read" {
  set_time_limit(120s)
  (count, link_count) = each((1025, max_links_held / 1024), (lists_per_segment + 1, 1))
  links = List.filled_by(link_count, i => u32(i))
  expect swept(chained(count, first_copy: count - 1, link_count: link_count))
    == List.filled_by(count, article => (u32(article), links))
}

test "a forged archive is refused just when a lookup refuses one of its lists" {
  var lists = five_lists
  lists[3] = lists[2]  // so that one list is a whole copy of another
  for forged in forgeries(small_archive(lists)) {
    _ = archive.open(forged) catch _ { continue }
    rows = looked_up(forged) catch _ {
      expect swept(forged) fails :malformed
      continue
    }

    expect swept(forged).sorted() == List.filled_by(rows.count(), i => (u32(i), copy rows.row(i)))
  }
}
