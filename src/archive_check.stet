// The check that `pack` makes of an archive, before it saves it.
part of archive

// Whether unpacking gives exactly this graph. A lookup is proved to give the same, so none is run.
pub fn Archive.holds(self, graph: Graph) -> Bool {
  claim if result { @is_of(graph) }

  if @article_count() != graph.article_count() { return false }
  verdicts = parallel.filled_by(segment_count(@article_count()), k => @holds_segment(graph, k))
  if verdicts.has(false) { return false }
  prove every article in 0..graph.article_count() { @says(article, graph.lists.at(article)) } by {
    prove verdicts[@front.list(article) / lists_per_segment]
  }

  true
}

fn Archive.holds_segment(self, graph: Graph, segment: Size) -> Bool {
  require segment < segment_count(@article_count())

  claim if result {
    every list in 0..@article_count() {
      if list / lists_per_segment == segment {
        @front.gives(@lists, list, graph.lists.at(@front.article(u32(list))))
      }
    }
  }

  unpacked =
    (@front.unpack_segment(@lists, segment, graph.link_count()) catch _ { none }) else return false
  first = segment * lists_per_segment
  articles = List.filled_by(unpacked.count(), i => @front.article_of(u32(first + i)))
  unpacked == graph.lists.gather(articles)
}
