// Looks up single lists, by following each one's chain of copies. These take a list's new number,
// and finder.stet leads there from an article's own.
part of archive

// The answer to a lookup, and the space to work it out in. Use one for many, to save allocations.
pub type Lookup { chain: List<Head>, reader: lists.Reader, answer: Place }
  claim @answer.start <= @answer.end <= @reader.end()

pub fn Lookup.new() -> Lookup {
  Lookup { chain: [], reader: lists.Reader.new(), answer: Place { start: 0, end: 0 } }
}

// The links that were last looked up, by their original numbers and in ascending order.
pub fn Lookup.links(self) -> [Article] { @reader.links_at(@answer) }

// Reads one list, by its new number. Nothing is carried over from the lookup before. It fails if a
// list that it needs is outside the window.
pub simd fn Front.look_up_list(self, window: Window, list: Article, edit lookup: Lookup)
    fails Damage {
  require list < @article_count

  claim succeeds == (@links_of(window, list) succeeds)
  claim if succeeds { lookup.links() == @links_of(window, list) }
  claim never panics

  // It reads the article's own list and at most three others, and refuses a longer chain.
  claim if succeeds { lookup.chain.size <= 4 and @copies_behind(window, list) <= 3 }

  @follow_copies(window, list, edit lookup.chain)
  lookup.answer = Place { start: 0, end: 0 }
  place = @read_chain(window, proof_only(list), lookup.chain, edit lookup.reader)
  proof @copies_are_limited(window, list, max_copies)
  lookup.answer = place
  edit links = lookup.reader.links_at(place)
  @restore(edit links)
  lists.sort(edit links)
}

// Returns a row for each of these lists.
pub fn Front.look_up_lists(self, window: Window, wanted: [Article]) -> Rows fails Damage {
  proved require every list in wanted { list < @article_count }
  claim succeeds == every list in wanted { @links_of(window, list) succeeds }
  claim if succeeds {
    result.is_tidy()
      and result.count() == wanted.size
      and every i, list in wanted { @gives(window, list, result.at(i)) }
  }

  claim never panics

  var rows = Rows {}, lookup = Lookup.new()
  for done, list in wanted {
    invariant rows.is_tidy(), rows.count() == done
    invariant every i in 0..done { @gives(window, wanted[i], rows.at(i)) }

    @look_up_list(window, list, edit lookup)
    rows.push(lookup.links())
  }

  rows
}

// Replaces `chain` with the heads of a list, its source, that one's source and so on.
inline fn Front.follow_copies(self, window: Window, list: Article, edit chain: List<Head>)
    fails Damage {
  proved require list < @article_count
  claim if fails { @links_as_read(window, list, max_copies) fails _ }
  claim if succeeds { @is_chain(window, list, chain) }
  claim never panics

  chain.clear()
  var next = list
  for copies in 0..max_copies + 1 {
    invariant chain.size == copies, next <= list, next == list_after(list, chain, copies)
    invariant @begins_chain(window, list, chain), copies == 0 or chain[copies - 1].distance > 0
    invariant if @links_as_read(window, list, max_copies) succeeds {
      copies <= max_copies and @links_as_read(window, next, max_copies - copies) succeeds
    }

    proof { unfold @links_as_read(window, next, max_copies - copies) }
    (at, end) = @index.span(next)
    head = @stream(window).read_head(next, window.cursor(at, end)) else return
    prove @is_head(window, next, head)
    chain.push(head)
    prove @begins_chain(window, list, chain)
    if head.distance == 0 { return }
    next -= head.distance
  }

  fail :malformed
}

// Reads a chain's lists, from its far end, and returns where the last to be read is.
inline fn Front.read_chain(
  self,
  window: Window,
  list: ProofOnly<Article>,
  chain: [Head],
  edit reader: lists.Reader,
) -> Place fails Damage {
  proved require @is_chain(window, list, chain)

  spec links = @links_as_read(window, list, max_copies)
  claim succeeds == (links succeeds)
  claim if succeeds {
    result.start <= result.end == reader.end() and reader.all()[result.start..] == links
  }

  claim never panics

  reader.clear()
  var place = Place { start: 0, end: 0 }
  for k, head in reverse chain {
    invariant place.start <= place.end == reader.end()
    invariant if k > 0 and chain[k - 1].distance == 0 {
      place.start == place.end
    } else {
      @links_as_read(window, list_after(list, chain, k), max_copies - k) returns source
        and reader.all()[place.start..] == source
    }

    proof @reads_from_source(window, head, max_copies - k)
    lists.sort(edit reader.links_at(place))
    reader.read(@stream(window), head, place)
    place = Place { start: place.end, end: reader.end() }
  }

  place
}
