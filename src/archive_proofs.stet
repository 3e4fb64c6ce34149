// Steps in the proofs that a lookup and unpacking both give what archive_spec.stet says.
part of archive

spec fn Front.is_head(self, window: Window, list: Int, head: Head) -> Bool {
  head.article == list
    and list < @article_count
    and head.rest.at <= head.rest.end
    and @words_of(window, head.article) returns words
    and lists.distance_in(@decoder, words) returns (distance, rest)
    and head.distance == distance
    and head.rest.words(window.bytes) == rest
}

// The list that's reached by following the first few copies of a chain.
spec fn list_after(list: Article, chain: [Head], copies: Int) -> Article {
  if 0 < copies <= chain.size {
    chain[copies - 1].article - chain[copies - 1].distance
  } else {
    list
  }
}

spec fn Front.begins_chain(self, window: Window, list: Article, chain: [Head]) -> Bool {
  every k, head in chain {
    @is_head(window, list_after(list, chain, k), head)
      and (k == 0 or chain[k - 1].distance > 0)
      and if @links_as_read(window, list, max_copies) succeeds {
        @links_as_read(window, head.article, max_copies - k) succeeds
      }
  }
}

// A chain ends with a list that has no source, or whose source is empty.
spec fn Front.is_chain(self, window: Window, list: Article, chain: [Head]) -> Bool {
  @begins_chain(window, list, chain)
    and chain.size <= max_copies + 1
    and (chain.last()?.distance == 0
      or (chain.size <= max_copies
        and @links_as_read(
          window,
          list_after(list, chain, chain.size),
          max_copies - chain.size,
        ) returns links
        and links.is_empty()))
}

// A list is what its own bits make of its source.
proof fn Front.reads_from_source(self, window: Window, head: Head, copies_left: Int) {
  require @is_head(window, head.article, head)

  spec links = @links_as_read(window, head.article, copies_left)
  spec source = @links_as_read(window, head.article - head.distance, copies_left - 1)
  claim if head.distance == 0 {
    (links succeeds) == (@stream(window).links_of(head, []) succeeds)
      and if links succeeds { links == @stream(window).links_of(head, []) }
  } else if copies_left > 0 and source succeeds and lists.in_order(source) returns sorted {
    (links succeeds) == (@stream(window).links_of(head, sorted) succeeds)
      and if links succeeds { links == @stream(window).links_of(head, sorted) }
  } else {
    links fails _
  }
}

proof fn Front.copies_are_limited(self, window: Window, list: Article, limit: Int) {
  require limit >= 0, @links_as_read(window, list, limit) succeeds
  decreases list

  claim @copies_behind(window, list) <= limit

  if lists.distance_in(@decoder, @words_of(window, list)) returns (distance, _) and distance > 0 {
    @copies_are_limited(window, u32(list - distance), limit - 1)
  }
}

// Whether these are a list's links, which were reached by at most so many copies.
spec fn Front.has_read(
  self,
  window: Window,
  list: Int,
  copies: Int,
  is_sorted: Bool,
  links: [Article],
) -> Bool {
  0 <= list < @article_count
    and copies <= max_copies
    and @links_as_read(window, u32(list), copies) returns as_read
    and if is_sorted {
      lists.in_order(as_read) returns sorted and links == sorted
    } else {
      links == as_read
    }
}

proof fn Front.more_copies_change_nothing(
  self,
  window: Window,
  list: Article,
  fewer: Int,
  more: Int,
) {
  require fewer <= more, @links_as_read(window, list, fewer) succeeds
  decreases list

  claim @links_as_read(window, list, more) == @links_as_read(window, list, fewer)

  if lists.distance_in(@decoder, @words_of(window, list)) returns (distance, _) and distance > 0 {
    @more_copies_change_nothing(window, u32(list - distance), fewer - 1, more - 1)
  }
}

proof fn Front.order_read_is_ignored(self, window: Window, list: Article, links: [Article]) {
  require @links_as_read(window, list, max_copies) returns as_read
    and is_permutation(links, as_read)
  require @restored(links) succeeds

  claim @links_of(window, list) == @restored(links)

  as_read = @links_as_read(window, list, max_copies)
  lists.order_is_ignored(links.map(link => @article(link)), as_read.map(link => @article(link)))
}

pub proof fn Front.lists_are_one_to_one(self) {
  claim every list in 0..@article_count {
    @article(u32(list)) < @article_count and @list(@article(u32(list))) == list
  }

  if @renumbering is some(table) { table.is_one_to_one() }
}

// Whatever can be read from a part of the lists is what the whole gives.
pub proof fn Front.windows_agree(self, part: Window, whole: Window) {
  claim every list: Article {
    if part.is_part_of(whole)
        and whole.first == 0
        and whole.end == @stream_bits
        and @links_of(part, list) returns links {
      @links_of(whole, list) == links
    }
  } by {
    @windows_read_alike(part, whole, list, max_copies)
  }
}

proof fn Front.windows_read_alike(
  self,
  part: Window,
  whole: Window,
  list: Article,
  copies_left: Int,
) {
  require part.is_part_of(whole), whole.first == 0, whole.end == @stream_bits
  decreases list

  claim if @links_as_read(part, list, copies_left) returns links {
    @links_as_read(whole, list, copies_left) == links
  }

  if @words_of(part, list) returns words {
    prove @words_of(whole, list) == words
    if lists.distance_in(@decoder, words) returns (distance, _) and 0 < distance <= list {
      @windows_read_alike(part, whole, u32(list - distance), copies_left - 1)
    }
  }
}
