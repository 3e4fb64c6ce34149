// Reads an archive's file a segment at a time, on all cores, without ever holding all of it.
//
// This is only a shortcut, for a sound archive in a regular file. It returns none for anything
// else, and the caller then reads the file whole, which either works or says just what's wrong.
// Nothing is returned until the checksum of the whole file has been found to match.
import cores
import io
import ./archive { Front, Window, lists_per_segment, segment_count }
import ./bits
import ./envelope { Digest }
import ./graph { Article }
import ./ranked_set { RankedSet }
import ./shelves { Shelf, Shelves }

// Returns every article's links.
pub fn unpack(path: Path) -> Shelves? {
  // With the envelope's lemmas, this says that a cut or a changed byte never gives an answer.
  claim every sealed: List<u8> {
    if result is not none and io.holds(path.display(), sealed) { envelope.is_intact(sealed) }
  }

  claim never uses files except [files.read]

  with_source(path, (source, front) => source.unpack(front))
}

// Returns the links of these articles, in this order.
pub fn look_up(path: Path, articles: [Int]) -> Shelves? {
  // With the envelope's lemmas, this says that a cut or a changed byte never gives an answer.
  claim every sealed: List<u8> {
    if result is not none and io.holds(path.display(), sealed) { envelope.is_intact(sealed) }
  }

  claim never uses files except [files.read]

  with_source(path, (source, front) => source.look_up(front, articles))
}

fn Source.unpack(self, front: Front) -> Shelves {
  claim every sealed: List<u8> {
    if succeeds and @is_of(sealed) { envelope.is_intact(sealed) }
  }

  // A few articles with very long lists are better shared among the cores one by one.
  if segment_count(front.article_count) < 3 and front.stream_bits > 1 << 20 { fail Unusual {} }
  found = @map_segments(front, (window, segment) => unpack_segment(front, window, segment))
  Shelves { shelves: found, places: front.directory() }
}

fn unpack_segment(front: Front, window: Window, segment: Size) -> Shelf {
  require segment < segment_count(front.article_count)

  claim if succeeds { front.has_segment(window, segment, result.rows) }

  // Lists that would take far more memory than their archive are left to be looked up in turn.
  max_links = min(window.end - window.first + (1 << 20), Int(shelves.max_links))
  rows = front.unpack_segment(window, segment, max_links) else fail Unusual {}
  Shelf.of(rows, front.article_count)
}

fn Source.look_up(self, front: Front, articles: [Int]) -> Shelves {
  claim every sealed: List<u8> {
    if succeeds and @is_of(sealed) { envelope.is_intact(sealed) }
  }

  if not articles.all(article => 0 <= article < front.article_count) { fail Unusual {} }
  wanted = RankedSet.of(articles.map(article => u32(article)), front.article_count)
  found = @map_segments(front, (window, segment) => look_up_segment(front, window, segment, wanted))
  in_order(found, wanted, articles)
}

// The links of some of the wanted articles, and each one's rank among those.
data Found { ranks: List<u32>, shelf: Shelf }

fn look_up_segment(front: Front, window: Window, segment: Size, wanted: RankedSet) -> Found {
  lists = lists_wanted(front, segment, wanted)
  rows = front.look_up_each(window, lists)
  if rows.items.size > shelves.max_links { fail Unusual {} }
  Found {
    ranks: lists.map(list => wanted.rank(front.article_of(list))),
    shelf: Shelf.of(rows, front.article_count),
  }
}

fn in_order(take found: List<Found>, wanted: RankedSet, articles: [Int]) -> Shelves {
  var places = List.filled(articles.size, u32(0)), kept = List<Shelf>()
  for part in take found {
    for position, rank in part.ranks {
      places[rank] = u32(kept.size * lists_per_segment + position)
    }

    kept.push(take part.shelf)
  }

  Shelves { shelves: kept, places: articles.map(article => places[wanted.rank(u32(article))]) }
}

// Returns the lists of a segment whose articles are wanted.
simd fn lists_wanted(front: Front, segment: Size, wanted: RankedSet) -> List<Article> {
  require segment < segment_count(front.article_count)

  claim every list in result { list < front.article_count }

  first = segment * lists_per_segment
  var lists = List<Article>()
  for list in first..min(first + lists_per_segment, front.article_count) {
    if wanted.has(front.article_of(u32(list))) { lists.push(u32(list)) }
  }

  lists
}

data Unusual {}

// `start` is the envelope's header and the archive's front, and the lists come after it.
type Source { file: read io.File, size: Size, start: List<u8> }
  where envelope.header_size <= start.size <= size - envelope.checksum_size

inline fn Source.lists_size(self) -> Size { @size - envelope.checksum_size - @start.size }

inline fn with_source<E>(path: Path, use: fn(Source, Front) -> Shelves fails E) -> Shelves? {
  {
    // A pipe can only be read once.
    if io.stat(path)?.kind != :file { return none }
    file = io.open(path)
    file.fail_if_changed(() => {
      source = Source.new(file)
      use(source, Front.read(source.start[envelope.header_size..]).0)
    })
  } catch _ {
    none
  }
}

// Whether all that's been read so far agrees with the file's holding these bytes.
spec fn Source.is_of(self, sealed: [u8]) -> Bool {
  io.holds(@file.name, sealed) and @size == sealed.size and is_part(@start, sealed, 0)
}

spec fn is_part(part: [u8], whole: [u8], at: Int) -> Bool {
  0 <= at <= whole.size - part.size and part == whole[at..at + part.size]
}

fn Source.new(file: read io.File) -> Source {
  claim if succeeds { result.file.name == file.name }
  claim every sealed: List<u8> {
    if succeeds and io.holds(file.name, sealed) { result.is_of(sealed) }
  }

  size = file.size()
  if size < envelope.overhead { fail Unusual {} }
  head = read_part(file, 0, min(size, envelope.header_size + archive.max_layout_size))
  start_size = envelope.header_size + archive.front_size(head[envelope.header_size..])
  if start_size > size - envelope.checksum_size { fail Unusual {} }
  Source { file, size, start: read_part(file, 0, start_size) }
}

fn read_part(file: io.File, at: Int, size: Int) -> List<u8> {
  claim if succeeds { result.size == size }
  claim every sealed: List<u8> {
    if succeeds and io.holds(file.name, sealed) and 0 <= at <= sealed.size {
      is_part(result, sealed, at)
    }
  }

  file.read_exact(at, size) else fail Unusual {}
}

// Returns what `work` makes of each segment's lists, and fails unless the archive is intact.
inline fn Source.map_segments<R: Copy + Owned, E: Copy>(
  self,
  front: Front,
  work: pure fn(Window, Size) -> R fails E,
) -> List<R> {
  if @lists_size() != bits.bytes_for(front.stream_bits) { fail Unusual {} }
  results = cores.map(List.filled_by(segment_count(front.article_count), k => k), k => {
    piece = @read_segment(front, k)
    (piece.digest, work(Window { bytes: piece.bytes, first: piece.first, end: piece.end }, k))
  })

  prove every sealed: List<u8> {
    if @is_of(sealed) {
      every k in 0..results.size { results[k].0.is_from(sealed) }
    }
  }

  @confirmed(results)
}

// The bytes that have the lists' bits from `first` up to `end`.
data Piece { bytes: List<u8>, first: Size, end: Size, digest: Digest }

// Two segments may share a byte. Both read it, and the later one has it in its digest.
fn Source.read_segment(self, front: Front, segment: Size) -> Piece {
  require segment < segment_count(front.article_count)

  claim every sealed: List<u8> {
    if succeeds and @is_of(sealed) { result.digest.is_from(sealed) }
  }

  first_byte = front.segment_start(segment) / 8
  is_last = segment + 1 == segment_count(front.article_count)
  end = if is_last { 8 * @lists_size() } else { front.segment_start(segment + 1) }
  if not (first_byte <= end / 8 and end <= min(8 * @lists_size(), 1 << 56)) { fail Unusual {} }
  bytes = read_part(@file, @start.size + first_byte, bits.bytes_for(end) - first_byte)
  digest = Digest.of(bytes[..end / 8 - first_byte], @start.size + first_byte)
  Piece { bytes, first: 8 * first_byte, end, digest }
}

// Returns what was made of each piece, if their digests show that the whole archive is intact.
fn Source.confirmed<R: Owned>(self, take pieces: List<(Digest, R)>) -> List<R> {
  claim every sealed: List<u8> {
    if succeeds and @is_of(sealed) and pieces.all(piece => piece.0.is_from(sealed)) {
      envelope.is_intact(sealed)
    }
  }

  var whole = Digest.of(@start, 0), made = List<R>()
  for (digest, result) in take pieces {
    invariant whole.start == 0
    invariant every sealed: List<u8> {
      if is_part(@start, sealed, 0) and (old pieces).all(piece => piece.0.is_from(sealed)) {
        whole.is_from(sealed)
      }
    }

    whole = whole.then(digest) else fail Unusual {}
    made.push(result)
  }

  if whole.end != @size - envelope.checksum_size { fail Unusual {} }
  checksum = read_part(@file, whole.end, envelope.checksum_size)
  if not envelope.accepts(@start[..envelope.header_size], whole, checksum) { fail Unusual {} }
  made
}
