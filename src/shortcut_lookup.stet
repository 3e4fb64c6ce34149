// The shortcut for `links`, which looks up the wanted articles in each segment as it goes by.
part of shortcut

// Returns the links of these articles, in this order.
pub fn look_up(path: Path, articles: [Int]) -> Shelves? {
  // It only answers for a file that would open whole, and each article has the links that a lookup
  // would give there.
  claim every sealed: List<u8> {
    if result is some(found) and io.holds(path.display(), sealed) {
      envelope.is_intact(sealed)
        and found.count() == articles.size
        and every i, article in articles { archive.open(sealed).says(article, found.at(i)) }
    }
  }

  claim never uses files except [files.read]
  claim never panics

  with_reader(path, (reader, front) => look_up_in(reader, front, articles))
}

fn look_up_in(reader: PieceReader, front: Front, articles: [Int]) -> Shelves {
  claim if succeeds { result.count() == articles.size }
  claim every sealed: List<u8> {
    if succeeds and reader.is_of(sealed) and reader.has_front(front, sealed) {
      envelope.is_intact(sealed)
        and every i, article in articles { archive.open(sealed).says(article, result.at(i)) }
    }
  } by {
    reader.opens_whole(front, sealed)
  }

  claim never panics

  if not articles.all(article => 0 <= article < front.article_count) { fail Unusual {} }
  asked = articles.map(article => u32(article))
  wanted = RankedSet.of(asked, front.article_count)
  in_order(look_up_segments(reader, front, wanted), front, wanted, asked)
}

fn look_up_segments(reader: PieceReader, front: Front, wanted: RankedSet) -> List<Found> {
  proved require wanted.article_count == front.article_count
  proved require every article in wanted.members { article < front.article_count }
  claim if succeeds {
    result.size == segment_count(front.article_count)
      and every k, part in result { part.has_wanted(front, k, wanted) }
  }

  claim every sealed: List<u8> {
    if succeeds and reader.is_of(sealed) {
      envelope.is_intact(sealed)
        and result.all(part => part.is_right(front, reader.lists_in(front, sealed)))
    }
  }

  claim never panics

  parts = cores.map(segments_of(front), segment => look_up_segment(reader, front, segment, wanted))
  prove every k in 0..parts.size { parts[k].1.has_wanted(front, k, wanted) }
  prove every sealed: List<u8> {
    if reader.is_of(sealed) {
      every k in 0..parts.size {
        parts[k].0.is_from(sealed) and parts[k].1.is_right(front, reader.lists_in(front, sealed))
      }
    }
  }

  reader.confirmed(parts)
}

fn in_order(
  take found: List<Found>,
  front: Front,
  wanted: RankedSet,
  articles: [Article],
) -> Shelves {
  proved require wanted.members == articles, wanted.article_count == front.article_count
  proved require every article in articles { article < front.article_count }
  proved require found.size == segment_count(front.article_count)
  proved require every k, part in found { part.has_wanted(front, k, wanted) }
  claim result.count() == articles.size
  claim every window: Window {
    if found.all(part => part.is_right(front, window)) {
      every i, article in articles { front.gives(window, front.list(article), result.at(i)) }
    }
  }

  claim never panics

  prove every article in articles {
    found[front.list(article) / lists_per_segment].articles.has(article)
  }

  places = places_of(articles, wanted, found)
  Shelves { shelves: shelves_of(found), places }
}

// The links of the wanted articles whose lists are in one segment.
data Found { articles: List<Article>, shelf: Shelf }

// Whether it has all of a segment's wanted articles, and no others.
spec fn Found.has_wanted(self, front: Front, segment: Int, wanted: RankedSet) -> Bool {
  opaque

  @articles.size <= min(lists_per_segment, front.article_count - segment * lists_per_segment)
    and (every article in @articles { wanted.members.has(article) })
    and every article in wanted.members {
      if front.list(article) / lists_per_segment == segment { @articles.has(article) }
    }
}

spec fn Found.is_right(self, front: Front, window: Window) -> Bool {
  every i, article in @articles { front.gives(window, front.list(article), @shelf.rows.at(i)) }
}

fn look_up_segment(
  reader: PieceReader,
  front: Front,
  segment: Size,
  wanted: RankedSet,
) -> (Receipt, Found) {
  require segment < segment_count(front.article_count)
  proved require wanted.article_count == front.article_count
  proved require every article in wanted.members { article < front.article_count }

  claim if succeeds { result.1.has_wanted(front, segment, wanted) }
  claim every sealed: List<u8> {
    if succeeds and reader.is_of(sealed) {
      result.0.is_from(sealed) and result.1.is_right(front, reader.lists_in(front, sealed))
    }
  }

  claim never panics

  piece = reader.read_segment(front, segment)
  lists = lists_wanted(front, segment, wanted)
  rows = front.look_up_lists(piece.window(), lists)
  if rows.items.size > shelves.max_shelf_links { fail Unusual {} }
  articles = lists.map(list => front.article_of(list))
  proof front.lists_are_one_to_one()
  prove every sealed: List<u8> {
    if reader.is_of(sealed) {
      every i, list in lists {
        front.gives(reader.lists_in(front, sealed), list, rows.at(i))
      }
    }
  } by {
    front.windows_agree(piece.window(), reader.lists_in(front, sealed))
  }

  (piece.receipt, Found { articles, shelf: Shelf.of(rows, front.article_count) })
}

// Returns the lists of a segment whose articles are wanted.
simd fn lists_wanted(front: Front, segment: Size, wanted: RankedSet) -> List<Article> {
  require segment < segment_count(front.article_count)
  proved require wanted.article_count == front.article_count

  spec start = segment * lists_per_segment
  spec end = min(start + lists_per_segment, front.article_count)
  claim result.size <= end - start
  claim every list in result {
    start <= list < end and wanted.members.has(front.article(list))
  }

  claim every list in start..end {
    if wanted.members.has(front.article(u32(list))) { result.has(u32(list)) }
  }

  claim never panics

  proof front.lists_are_one_to_one()
  first = segment * lists_per_segment
  var lists = List<Article>()
  for list in first..min(first + lists_per_segment, front.article_count) {
    if wanted.has(front.article_of(u32(list))) { lists.push(u32(list)) }
  }

  lists
}

spec fn is_found_at(found: [Found], place: Int, article: Int) -> Bool {
  found.get(place / lists_per_segment) is some(part)
    and part.articles.get(place % lists_per_segment) is some(it)
    and it == article
}

// Returns the place of each wanted article, in the order that they were asked for.
fn places_of(articles: [Article], wanted: RankedSet, found: [Found]) -> List<u32> {
  proved require wanted.members == articles
  proved require every article in articles {
    article < wanted.article_count and any part in found { part.articles.has(article) }
  }

  proved require every k, part in found {
    part.articles.size <= min(lists_per_segment, u32.max_value() - k * lists_per_segment)
      and every article in part.articles { articles.has(article) }
  }

  claim result.size == articles.size
  claim every i, article in articles { is_found_at(found, result[i], article) }
  claim never panics

  proof ranked_set.ranks_are_distinct(articles)
  var by_rank = List.filled(articles.size, u32(0))
  for k, part in found {
    invariant by_rank.size == articles.size
    invariant every earlier in 0..k {
      every article in found[earlier].articles {
        is_found_at(found, by_rank[members_below(articles, article)], article)
      }
    }

    for position, next in part.articles {
      invariant by_rank.size == articles.size
      invariant every earlier in 0..k {
        every article in found[earlier].articles {
          is_found_at(found, by_rank[members_below(articles, article)], article)
        }
      }

      invariant every article in part.articles[..position] {
        is_found_at(found, by_rank[members_below(articles, article)], article)
      }

      prove is_found_at(found, k * lists_per_segment + position, next)
      by_rank[wanted.rank(next)] = u32(k * lists_per_segment + position)
    }
  }

  articles.map(article => by_rank[wanted.rank(article)])
}

fn shelves_of(take found: List<Found>) -> List<Shelf> {
  claim result == found.map(part => part.shelf)

  var kept = List<Shelf>()
  for part in take found { kept.push(take part.shelf) }
  kept
}
