// What an archive's lists mean, said plainly, for its module's claims. None of this is run.
part of archive

// Whose a list is.
pub spec fn Front.article(self, list: Article) -> Article {
  if @renumbering is some(table) { table.article(list) } else { list }
}

// Which list is an article's.
pub spec fn Front.list(self, article: Int) -> Int {
  claim if 0 <= article < @article_count {
    0 <= result < @article_count and @article(u32(result)) == article
  }

  if @renumbering is some(table) { table.number(article) } else { article }
}

pub spec fn Front.has_directory(self, directory: Directory) -> Bool {
  directory.size == @article_count and every article, list in directory { list == @list(article) }
}

// Whether an article has just these links. This is what every answer is proved to satisfy.
pub spec fn Archive.says(self, article: Int, links: [Article]) -> Bool {
  0 <= article < @article_count() and @front.gives(@lists, @front.list(article), links)
}

// Whether it has the graph's articles, each with just the links that it has there.
pub spec fn Archive.is_of(self, graph: Graph) -> Bool {
  @article_count() == graph.article_count()
    and every article in 0..graph.article_count() { @says(article, graph.lists.at(article)) }
}

// So whichever way an answer was reached, it's exactly the links that were packed.
pub proof fn answers_are_what_was_packed(
  opened: Archive,
  graph: Graph,
  article: Int,
  links: [Article],
) {
  require graph.lists.is_tidy(), opened.is_of(graph), opened.says(article, links)

  claim article < graph.article_count() and links == graph.lists.row(article)
}

// Whether `target` is among the links that a lookup gives for `source`.
pub spec fn Archive.has_link(self, source: Article, target: Article) -> Bool {
  opaque

  source < @article_count()
    and @front.links_of(@lists, u32(@front.list(source))) returns links
    and links.has(target)
}

// The articles that link to one, in ascending order, and so each just once.
pub spec fn Archive.backlinks(self, target: Article) -> [Article] {
  claim lists.is_ascending(result)
  claim every source: Article { result.count_of(source) == Int(@has_link(source, target)) }

  @backlinks_below(target, @article_count())
}

spec fn Archive.backlinks_below(self, target: Article, end: u32) -> [Article] {
  decreases end
  claim lists.is_ascending(result), every source in result { source < end }
  claim every source: Article {
    result.count_of(source) == Int(source < end and @has_link(source, target))
  }

  if end == 0 { return [] }
  last = u32(end - 1)
  @backlinks_below(target, last) + if @has_link(last, target) { [last] } else { [] }
}

pub spec fn Archive.others_linking(self, target: Article) -> Int {
  @backlinks(target).count(source => source != target)
}

// A is among B's backlinks exactly when B is among the links that were packed for A.
pub proof fn backlinks_mirror_what_was_packed(
  opened: Archive,
  graph: Graph,
  a: Article,
  b: Article,
) {
  require graph.lists.is_tidy(), opened.is_of(graph)

  claim opened.backlinks(b).count_of(a)
    == Int(a < graph.article_count() and graph.lists.row(a).has(b))
}

// A list's links, by their original numbers and in ascending order.
pub spec fn Front.links_of(self, window: Window, list: Article) -> [Article] fails Damage {
  opaque

  // Even in a forged archive, they're links to articles that exist, and none is there twice.
  claim if succeeds and list < @article_count {
    lists.is_ascending(result) and every link in result { link < @article_count }
  }

  if @renumbering is some(table) { table.is_one_to_one() }
  @restored(@links_as_read(window, list, max_copies))
}

// Whether a list makes sense, and has just these links.
pub spec fn Front.gives(self, window: Window, list: Int, links: [Article]) -> Bool {
  0 <= list < @article_count and @links_of(window, u32(list)) returns found and found == links
}

pub spec fn list_in(segment: Int, position: Int) -> Article {
  u32.wrap(segment * lists_per_segment + position)
}

// Whether the rows are the links of a segment's lists.
pub spec fn Front.has_segment(self, window: Window, segment: Int, rows: Rows) -> Bool {
  first = segment * lists_per_segment
  rows.is_tidy()
    and rows.count() == min(@article_count - first, lists_per_segment)
    and every i in 0..rows.count() { @gives(window, first + i, rows.at(i)) }
}

spec fn Front.restored(self, links: [Article]) -> [Article] fails Damage {
  lists.in_order(links.map(link => @article(link)))
}

// The same by their new numbers, and not yet in order.
spec fn Front.links_as_read(self, window: Window, list: Article, copies_left: Int) -> [Article]
    fails Damage {
  opaque

  decreases list
  claim if succeeds and list < @article_count {
    every link in result { link < @article_count }
  }

  words = @words_of(window, list)
  if words.is_empty() { return [] }
  (distance, rest) = lists.distance_in(@decoder, words)
  if distance > list or (distance > 0 and copies_left <= 0) { fail :malformed }
  if distance == 0 {
    return lists.links_in(@decoder, rest, list, 0, [], @article_count)
  }

  source = lists.in_order(@links_as_read(window, u32(list - distance), copies_left - 1))
  lists.links_in(@decoder, rest, list, distance, source, @article_count)
}

// A list's bits.
spec fn Front.words_of(self, window: Window, list: Article) -> [u64] fails Damage {
  opaque

  (start, end) = (@index.start_of(list), @index.start_of(list + 1))
  if not (window.first <= start <= end <= min(@index.stream_bits, window.end)) { fail :malformed }
  Cursor { at: start - window.first, end: end - window.first }.words(window.bytes)
}

// How many copies lead back from a list to one that has no source. This knows of no limit.
pub spec fn Front.copies_behind(self, window: Window, list: Article) -> Int {
  decreases list

  (distance, _) = lists.distance_in(@decoder, @words_of(window, list)) catch _ { return 0 }
  if 0 < distance <= list { 1 + @copies_behind(window, u32(list - distance)) } else { 0 }
}

// Whether it has the same bits as a window that has all the lists.
pub spec fn Window.is_part_of(self, whole: Window) -> Bool {
  every position in @first..@end {
    bits.word_from(@bytes, position - @first) == bits.word_from(whole.bytes, position)
  }
}
