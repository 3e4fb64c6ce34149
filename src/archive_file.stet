// Reads an archive's file a segment at a time, on all cores, without ever holding all of it.
//
// This is only a shortcut, for a sound archive in a regular file. It returns none for anything
// else, and the caller then reads the file whole, which either works or says just what's wrong.
// Nothing is returned until the checksum of the whole file has been found to match.
import cores
import io
import ./archive { Front, Lookup, Window, lists_per_segment, segment_count }
import ./bits
import ./envelope { Digest }
import ./graph { Article }
import ./ranked_set { RankedSet }
import ./rows { Rows }
import ./shelves { Shelf, Shelves }

// Returns every article's links.
pub fn unpack(path: Path) -> Shelves? {
  with_source(path, (source, front) => {
    // A few articles with very long lists are better shared among the cores one by one.
    if segment_count(front.article_count) < 3 and front.stream_bits > 1 << 20 { fail Unusual {} }
    found = source.map_segments(front, (window, segment) => {
      // Lists that would take far more memory than their archive are left to be looked up in turn.
      max_links = min(window.end - window.first + (1 << 20), Int(shelves.max_links))
      rows = front.unpack_segment(window, segment, max_links) else fail Unusual {}
      Shelf.of(rows, front.article_count)
    })

    Shelves { shelves: found, places: front.directory() }
  })
}

// Returns the links of these articles, in this order.
pub fn look_up(path: Path, articles: [Int]) -> Shelves? {
  with_source(path, (source, front) => {
    if not articles.all(article => 0 <= article < front.article_count) { fail Unusual {} }
    wanted = RankedSet.of(articles.map(article => u32(article)), front.article_count)
    results = source.map_segments(front, (window, segment) => {
      lists = lists_wanted(front, segment, wanted)
      var rows = Rows {}, lookup = Lookup.new()
      for list in lists {
        front.look_up(window, list, edit lookup)
        rows.items.extend(lookup.links())
        rows.end_row()
      }

      if rows.items.size > shelves.max_links { fail Unusual {} }
      (lists.map(list => wanted.rank(front.article_of(list))), Shelf.of(rows, front.article_count))
    })

    var places = List.filled(articles.size, u32(0)), found = List<Shelf>()
    for (ranks, shelf) in take results {
      for position, rank in ranks {
        places[rank] = u32(found.size * lists_per_segment + position)
      }

      found.push(shelf)
    }

    Shelves { shelves: found, places: articles.map(article => places[wanted.rank(u32(article))]) }
  })
}

// Returns the lists of a segment whose articles are wanted.
simd fn lists_wanted(front: Front, segment: Size, wanted: RankedSet) -> List<Article> {
  var lists = List<Article>()
  front.each_article(segment, (list, article) => if wanted.has(article) { lists.push(list) })
  lists
}

data Unusual {}

// `start` is the envelope's header and the archive's front.
type Source { file: read io.File, size: Size, start: List<u8> }

inline fn with_source<E>(path: Path, use: fn(Source, Front) -> Shelves fails E) -> Shelves? {
  {
    // A pipe can only be read once.
    if io.stat(path)?.kind != :file { return none }
    file = io.open(path)
    file.fail_if_changed(() => {
      source = Source.new(file)
      use(source, Front.read(source.start[envelope.header_size..]).0)
    })
  } catch _ {
    none
  }
}

fn Source.new(file: read io.File) -> Source {
  size = file.size()
  if size < envelope.overhead { fail Unusual {} }
  head = read_part(file, 0, min(size, envelope.header_size + archive.max_layout_size))
  start_size = envelope.header_size + archive.front_size(head[envelope.header_size..])
  if start_size > size - envelope.checksum_size { fail Unusual {} }
  Source { file, size, start: read_part(file, 0, start_size) }
}

fn read_part(file: io.File, at: Int, size: Int) -> List<u8> {
  file.read_exact(at, size) else fail Unusual {}
}

// Returns what `work` makes of each segment's lists, and fails unless the archive is intact.
inline fn Source.map_segments<R: Copy + Owned, E: Copy>(
  self,
  front: Front,
  work: pure fn(Window, Size) -> R fails E,
) -> List<R> {
  count = segment_count(front.article_count)
  lists_size = bits.bytes_for(front.stream_bits)
  if @start.size + lists_size + envelope.checksum_size != @size { fail Unusual {} }

  // Two segments may share a byte. Both read it, and the later one has it in its digest.
  bounds =
    List.filled_by(count + 1, k => if k < count { front.segment_start(k) } else { 8 * lists_size })
  if bounds[0] != 0 or not bounds.is_sorted() { fail Unusual {} }
  results = cores.map(List.filled_by(count, k => k), k => {
    first_byte = bounds[k] / 8
    bytes = read_part(@file, @start.size + first_byte, bits.bytes_for(bounds[k + 1]) - first_byte)
    digest = Digest.of(bytes[..bounds[k + 1] / 8 - first_byte])
    (digest, work(Window { bytes, first: 8 * first_byte, end: bounds[k + 1] }, k))
  })

  var whole = Digest.of(@start), made = List<R>()
  for (digest, result) in take results {
    whole = whole.then(digest)
    made.push(result)
  }

  checksum = read_part(@file, @size - envelope.checksum_size, envelope.checksum_size)
  if not envelope.accepts(@start[..envelope.header_size], whole, checksum) { fail Unusual {} }
  made
}
