// Reads an archive's file a segment at a time, on all cores, without ever holding all of it.
//
// This is only a shortcut, for a sound archive in a regular file. It returns none for anything
// else. The caller then opens what `read_whole` gives, which works or says just what's wrong.
// Nothing is returned until the checksum of the whole file has been found to match.
import cores
import io
import ./archive { Front, Window, lists_per_segment, segment_count }
import ./envelope
import ./graph { Article }
import ./pieces { Receipt, PieceReader, Unusual }
import ./ranked_set { RankedSet, members_below }
import ./shelves { Shelf, Shelves }
import ./sweep { Collector, first_list, first_segment, share_count, share_start }

// Returns every article's links.
pub fn unpack(path: Path) -> Shelves? {
  // It only answers for a file that would open whole, so not for one that's cut or has a changed
  // byte, and it gives the links that a lookup would there.
  claim every sealed: List<u8> {
    if result is some(found) and io.holds(path.display(), sealed) {
      envelope.is_intact(sealed)
        and found.count() == archive.open(sealed).article_count()
        and every article in 0..found.count() {
          archive.open(sealed).says(article, found.at(article))
        }
    }
  }

  // Past their first million, it holds at most four links for each byte of the archive.
  claim every sealed: List<u8> {
    if result is some(found) and io.holds(path.display(), sealed) {
      found.link_count() <= 4 * sealed.size + (1 << 20)
    }
  }

  // A segment takes about three times its shelf's memory while it's read, so none may be large.
  claim if result is some(found) {
    every shelf in found.shelves { shelf.rows.items.size < 5_000_000 }
  }

  claim never uses files except [files.read]
  claim never panics

  with_reader(path, (reader, front) => unpack_from(reader, front))
}

// Returns the links of these articles, in this order.
pub fn look_up(path: Path, articles: [Int]) -> Shelves? {
  // The same goes for these links.
  claim every sealed: List<u8> {
    if result is some(found) and io.holds(path.display(), sealed) {
      envelope.is_intact(sealed)
        and found.count() == articles.size
        and every i, article in articles { archive.open(sealed).says(article, found.at(i)) }
    }
  }

  claim never uses files except [files.read]
  claim never panics

  with_reader(path, (reader, front) => look_up_in(reader, front, articles))
}

// Gives every list to the collector that `start` makes for the archive's number of articles.
pub fn collect<C: Collector, E>(path: Path, start: pure fn(u32) -> C fails E) -> C? {
  proved require every count: u32 {
    if start(count) returns empty { sweep.is_new(empty, count) }
  }

  // The same goes for the lists that it's given.
  claim every sealed: List<u8> {
    if result is some(collector) and io.holds(path.display(), sealed) {
      envelope.is_intact(sealed)
        and sweep.is_all_of(collector.seen(), archive.open(sealed))
        and collector.goal() == start(archive.open(sealed).article_count()).goal()
    }
  }

  claim never uses files except [files.read]

  with_reader(path, (reader, front) => collect_from(reader, front, start(front.article_count)))
}

// Returns the bytes for `archive.open`. A file whose header or size is wrong may be of any length,
// so it's refused before the rest is read.
pub fn read_whole(path: Path) -> List<u8> {
  claim never panics

  file = io.open(path)
  var input = file.reader()
  _ = input.fill(envelope.header_size)
  envelope.check_header(input.buffered(), input.size())

  // A pipe can't go back. A regular file can, and is then read again if it changes meanwhile.
  if input.size() is none { input.read_all() } else { file.read_all() }
}

inline fn with_reader<R: Owned, E>(path: Path, use: fn(PieceReader, Front) -> R fails E) -> R? {
  {
    // A pipe can only be read once.
    if io.stat(path)?.kind != :file { return none }
    file = io.open(path)
    file.fail_if_changed(() => {
      reader = PieceReader.new(file)
      use(reader, reader.front())
    })
  } catch _ {
    none
  }
}

fn segments_of(front: Front) -> List<Size> {
  claim result.size == segment_count(front.article_count),
    every k, segment in result { segment == k }

  List.filled_by(segment_count(front.article_count), k => Size(k))
}

// Lists that are long enough to come to more than this are about as quick to look up in turn.
const max_segment_links = 1 << 22

// Lists that would take far more memory than their archive are left to be looked up in turn. So a
// segment may have two links for each of its own bytes, and this many more.
fn spare_links(reader: PieceReader, front: Front) -> Int {
  require front.article_count > 0

  (2 * reader.lists_size() + (1 << 20)) / segment_count(front.article_count)
}

spec fn is_allowed(reader: PieceReader, front: Front, segment: Int, link_count: Int) -> Bool {
  opaque

  own_bytes = reader.edge(front, segment + 1) - reader.edge(front, segment)
  front.article_count > 0 and link_count <= 2 * own_bytes + spare_links(reader, front)
}

proof fn allowances_add_up(reader: PieceReader, front: Front, found: [Shelf], count: Int) {
  require 0 <= count <= found.size, front.article_count > 0
  require every k in 0..found.size { is_allowed(reader, front, k, found[k].rows.items.size) }

  claim found[..count].sum(shelf => shelf.rows.items.size)
    <= 2 * reader.edge(front, count) + count * spare_links(reader, front)

  if count > 0 { allowances_add_up(reader, front, found, count - 1) }
}

fn unpack_from(reader: PieceReader, front: Front) -> Shelves {
  claim if succeeds { result.link_count() <= 4 * reader.lists_size() + (1 << 20) }
  claim if succeeds { result.count() == front.article_count }
  claim if succeeds {
    every shelf in result.shelves { shelf.rows.items.size <= max_segment_links }
  }

  claim every sealed: List<u8> {
    if succeeds and reader.is_of(sealed) and reader.has_front(front, sealed) {
      envelope.is_intact(sealed)
        and result.count() == archive.open(sealed).article_count()
        and every article in 0..result.count() {
          archive.open(sealed).says(article, result.at(article))
        }
    }
  } by {
    reader.opens_whole(front, sealed)
  }

  claim never panics

  // A few articles with very long lists are better shared among the cores one by one.
  if segment_count(front.article_count) < 3 and front.stream_bits > 1 << 20 { fail Unusual {} }
  parts = cores.map(segments_of(front), segment => unpack_segment(reader, front, segment))
  prove every k in 0..parts.size {
    parts[k].1.rows.items.size <= max_segment_links
      and is_allowed(reader, front, k, parts[k].1.rows.items.size)
  }

  prove every sealed: List<u8> {
    if reader.is_of(sealed) {
      every k in 0..parts.size {
        parts[k].0.is_from(sealed)
          and front.has_segment(reader.lists_in(front, sealed), k, parts[k].1.rows)
      }
    }
  }

  found = Shelves { shelves: reader.confirmed(parts), places: front.directory() }
  proof if front.article_count > 0 {
    allowances_add_up(reader, front, found.shelves, found.shelves.size)
  }

  prove every sealed: List<u8> {
    if reader.is_of(sealed) {
      every article in 0..found.count() {
        front.gives(reader.lists_in(front, sealed), front.list(article), found.at(article))
      }
    }
  }

  found
}

fn unpack_segment(reader: PieceReader, front: Front, segment: Size) -> (Receipt, Shelf) {
  require segment < segment_count(front.article_count)

  claim if succeeds {
    result.1.rows.items.size <= max_segment_links
      and is_allowed(reader, front, segment, result.1.rows.items.size)
  }

  claim every sealed: List<u8> {
    if succeeds and reader.is_of(sealed) {
      result.0.is_from(sealed)
        and front.has_segment(reader.lists_in(front, sealed), segment, result.1.rows)
    }
  }

  claim never panics

  piece = reader.read_segment(front, segment)
  max_links = min(2 * piece.size() + spare_links(reader, front), max_segment_links)
  rows = front.unpack_segment(piece.window(), segment, max_links) else fail Unusual {}
  prove every sealed: List<u8> {
    if reader.is_of(sealed) {
      front.has_segment(reader.lists_in(front, sealed), segment, rows)
    }
  } by {
    front.windows_agree(piece.window(), reader.lists_in(front, sealed))
  }

  (piece.receipt, Shelf.of(rows, front.article_count))
}

fn look_up_in(reader: PieceReader, front: Front, articles: [Int]) -> Shelves {
  claim if succeeds { result.count() == articles.size }
  claim every sealed: List<u8> {
    if succeeds and reader.is_of(sealed) and reader.has_front(front, sealed) {
      envelope.is_intact(sealed)
        and every i, article in articles { archive.open(sealed).says(article, result.at(i)) }
    }
  } by {
    reader.opens_whole(front, sealed)
  }

  claim never panics

  if not articles.all(article => 0 <= article < front.article_count) { fail Unusual {} }
  asked = articles.map(article => u32(article))
  wanted = RankedSet.of(asked, front.article_count)
  in_order(look_up_segments(reader, front, wanted), front, wanted, asked)
}

fn look_up_segments(reader: PieceReader, front: Front, wanted: RankedSet) -> List<Found> {
  proved require wanted.article_count == front.article_count
  proved require every article in wanted.members { article < front.article_count }
  claim if succeeds {
    result.size == segment_count(front.article_count)
      and every k, part in result { part.has_wanted(front, k, wanted) }
  }

  claim every sealed: List<u8> {
    if succeeds and reader.is_of(sealed) {
      envelope.is_intact(sealed)
        and result.all(part => part.is_right(front, reader.lists_in(front, sealed)))
    }
  }

  claim never panics

  parts = cores.map(segments_of(front), segment => look_up_segment(reader, front, segment, wanted))
  prove every k in 0..parts.size { parts[k].1.has_wanted(front, k, wanted) }
  prove every sealed: List<u8> {
    if reader.is_of(sealed) {
      every k in 0..parts.size {
        parts[k].0.is_from(sealed) and parts[k].1.is_right(front, reader.lists_in(front, sealed))
      }
    }
  }

  reader.confirmed(parts)
}

fn in_order(
  take found: List<Found>,
  front: Front,
  wanted: RankedSet,
  articles: [Article],
) -> Shelves {
  proved require wanted.members == articles, wanted.article_count == front.article_count
  proved require every article in articles { article < front.article_count }
  proved require found.size == segment_count(front.article_count)
  proved require every k, part in found { part.has_wanted(front, k, wanted) }
  claim result.count() == articles.size
  claim every window: Window {
    if found.all(part => part.is_right(front, window)) {
      every i, article in articles { front.gives(window, front.list(article), result.at(i)) }
    }
  }

  claim never panics

  prove every article in articles {
    found[front.list(article) / lists_per_segment].articles.has(article)
  }

  places = places_of(articles, wanted, found)
  Shelves { shelves: shelves_of(found), places }
}

// The links of the wanted articles whose lists are in one segment.
data Found { articles: List<Article>, shelf: Shelf }

// Whether it has all of a segment's wanted articles, and no others.
spec fn Found.has_wanted(self, front: Front, segment: Int, wanted: RankedSet) -> Bool {
  opaque

  @articles.size <= min(lists_per_segment, front.article_count - segment * lists_per_segment)
    and (every article in @articles { wanted.members.has(article) })
    and every article in wanted.members {
      if front.list(article) / lists_per_segment == segment { @articles.has(article) }
    }
}

spec fn Found.is_right(self, front: Front, window: Window) -> Bool {
  every i, article in @articles { front.gives(window, front.list(article), @shelf.rows.at(i)) }
}

fn look_up_segment(
  reader: PieceReader,
  front: Front,
  segment: Size,
  wanted: RankedSet,
) -> (Receipt, Found) {
  require segment < segment_count(front.article_count)
  proved require wanted.article_count == front.article_count
  proved require every article in wanted.members { article < front.article_count }

  claim if succeeds { result.1.has_wanted(front, segment, wanted) }
  claim every sealed: List<u8> {
    if succeeds and reader.is_of(sealed) {
      result.0.is_from(sealed) and result.1.is_right(front, reader.lists_in(front, sealed))
    }
  }

  claim never panics

  piece = reader.read_segment(front, segment)
  lists = lists_wanted(front, segment, wanted)
  rows = front.look_up_lists(piece.window(), lists)
  if rows.items.size > shelves.max_shelf_links { fail Unusual {} }
  articles = lists.map(list => front.article_of(list))
  proof front.lists_are_one_to_one()
  prove every sealed: List<u8> {
    if reader.is_of(sealed) {
      every i, list in lists {
        front.gives(reader.lists_in(front, sealed), list, rows.at(i))
      }
    }
  } by {
    front.windows_agree(piece.window(), reader.lists_in(front, sealed))
  }

  (piece.receipt, Found { articles, shelf: Shelf.of(rows, front.article_count) })
}

// Returns the lists of a segment whose articles are wanted.
simd fn lists_wanted(front: Front, segment: Size, wanted: RankedSet) -> List<Article> {
  require segment < segment_count(front.article_count)
  proved require wanted.article_count == front.article_count

  spec start = segment * lists_per_segment
  spec end = min(start + lists_per_segment, front.article_count)
  claim result.size <= end - start
  claim every list in result {
    start <= list < end and wanted.members.has(front.article(list))
  }

  claim every list in start..end {
    if wanted.members.has(front.article(u32(list))) { result.has(u32(list)) }
  }

  claim never panics

  proof front.lists_are_one_to_one()
  first = segment * lists_per_segment
  var lists = List<Article>()
  for list in first..min(first + lists_per_segment, front.article_count) {
    if wanted.has(front.article_of(u32(list))) { lists.push(u32(list)) }
  }

  lists
}

spec fn is_found_at(found: [Found], place: Int, article: Int) -> Bool {
  found.get(place / lists_per_segment) is some(part)
    and part.articles.get(place % lists_per_segment) is some(it)
    and it == article
}

// Returns the place of each wanted article, in the order that they were asked for.
fn places_of(articles: [Article], wanted: RankedSet, found: [Found]) -> List<u32> {
  proved require wanted.members == articles
  proved require every article in articles {
    article < wanted.article_count and any part in found { part.articles.has(article) }
  }

  proved require every k, part in found {
    part.articles.size <= min(lists_per_segment, u32.max_value() - k * lists_per_segment)
      and every article in part.articles { articles.has(article) }
  }

  claim result.size == articles.size
  claim every i, article in articles { is_found_at(found, result[i], article) }
  claim never panics

  proof ranked_set.ranks_are_distinct(articles)
  var by_rank = List.filled(articles.size, u32(0))
  for k, part in found {
    invariant by_rank.size == articles.size
    invariant every earlier in 0..k {
      every article in found[earlier].articles {
        is_found_at(found, by_rank[members_below(articles, article)], article)
      }
    }

    for position, next in part.articles {
      invariant by_rank.size == articles.size
      invariant every earlier in 0..k {
        every article in found[earlier].articles {
          is_found_at(found, by_rank[members_below(articles, article)], article)
        }
      }

      invariant every article in part.articles[..position] {
        is_found_at(found, by_rank[members_below(articles, article)], article)
      }

      prove is_found_at(found, k * lists_per_segment + position, next)
      by_rank[wanted.rank(next)] = u32(k * lists_per_segment + position)
    }
  }

  articles.map(article => by_rank[wanted.rank(article)])
}

fn shelves_of(take found: List<Found>) -> List<Shelf> {
  claim result == found.map(part => part.shelf)

  var kept = List<Shelf>()
  for part in take found { kept.push(take part.shelf) }
  kept
}

fn collect_from<C: Collector>(reader: PieceReader, front: Front, empty: C) -> C {
  proved require sweep.is_new(empty, front.article_count)
  claim if succeeds { result.goal() == empty.goal() }
  claim every sealed: List<u8> {
    if succeeds and reader.is_of(sealed) and reader.has_front(front, sealed) {
      envelope.is_intact(sealed)
        and sweep.is_all_of(result.seen(), archive.open(sealed))
        and archive.open(sealed).article_count() == front.article_count
    }
  } by {
    reader.opens_whole(front, sealed)
  }

  claim never panics

  shares = cores.map(List.filled_by(share_count, k => k), k => read_share(reader, front, k, empty))

  // Each collector has been given as many lists as its share has.
  prove every k in 0..share_count { sweep.fits_share(shares[k].1, front, empty.goal(), k) }

  // They're the file's own lists, and the receipts are the file's too.
  prove every sealed: List<u8> {
    if reader.is_of(sealed) {
      every k in 0..share_count {
        shares[k].0.all(receipt => receipt.is_from(sealed))
          and sweep.is_share(shares[k].1.seen(), front, reader.lists_in(front, sealed), k)
      }
    }
  }

  spec as_read = shares
  collectors = reader.confirmed_groups(shares)

  // Confirming the receipts leaves the collectors as they were.
  prove every k in 0..share_count {
    sweep.fits_share(collectors[k], front, empty.goal(), k)
      and collectors[k].seen() == as_read[k].1.seen()
  }

  sweep.joined(proof_only(front), proof_only(empty.goal()), collectors)
}

fn read_share<C: Collector>(
  reader: PieceReader,
  front: Front,
  share: Int,
  empty: C,
) -> (List<Receipt>, C) {
  proved require 0 <= share < share_count, sweep.is_new(empty, front.article_count)
  claim if succeeds { sweep.fits_share(result.1, front, empty.goal(), share) }

  claim every sealed: List<u8> {
    if succeeds and reader.is_of(sealed) {
      result.0.all(receipt => receipt.is_from(sealed))
        and sweep.is_share(result.1.seen(), front, reader.lists_in(front, sealed), share)
    }
  }

  claim never panics

  spec start = share_start(front, share)
  var receipts = List<Receipt>(), collector = empty
  for segment in first_segment(front, share)..first_segment(front, share + 1) {
    spec reached = first_list(front, segment)

    invariant collector.goal() == empty.goal(), collector.seen().size == reached - start
    invariant every sealed: List<u8> {
      if reader.is_of(sealed) {
        receipts.all(receipt => receipt.is_from(sealed))
          and sweep.are_lists(
            collector.seen(),
            front,
            reader.lists_in(front, sealed),
            start,
            reached,
          )
      }
    }

    piece = reader.read_segment(front, segment)
    sweep.read_segment(front, piece.window(), segment, edit collector)
    spec added = collector.seen()[reached - start..]
    prove every sealed: List<u8> {
      if reader.is_of(sealed) {
        sweep.is_segment(added, front, reader.lists_in(front, sealed), segment)
      }
    } by {
      front.windows_agree(piece.window(), reader.lists_in(front, sealed))
    }

    receipts.push(piece.receipt)
  }

  (receipts, collector)
}
