// Reads an archive's file in *pieces*, each of which has the bytes of one segment's lists, and
// shows from their digests that all of it is intact.
//
// Its claims hold for any bytes, `sealed`, that agree with every read of the file.
import io
import ./archive { Front, Window, segment_count }
import ./bits
import ./envelope { Digest, checksum_size, header_size }

// The file isn't a sound archive, or isn't one that suits being read in pieces.
pub data Unusual {}

// `start` is the envelope's header and the archive's front, and the lists come after it.
pub type PieceReader { file: read io.File, size: Size, start: List<u8> }
  where header_size <= start.size <= size - checksum_size

pub inline fn PieceReader.lists_size(self) -> Size { @size - checksum_size - @start.size }

pub spec fn PieceReader.is_of(self, sealed: [u8]) -> Bool {
  io.holds(@file.name, sealed) and @is_start_of(sealed)
}

spec fn PieceReader.is_start_of(self, sealed: [u8]) -> Bool {
  @size == sealed.size
    and is_part(@start, sealed, 0)
    and archive.front_size(
      sealed[header_size..min(@size - checksum_size, max_head_size)]
    ) returns size
    and size == @start.size - header_size
}

spec fn is_part(part: [u8], whole: [u8], at: Int) -> Bool {
  0 <= at <= whole.size - part.size and part == whole[at..at + part.size]
}

const max_head_size = header_size + archive.max_layout_size

pub fn PieceReader.new(file: read io.File) -> PieceReader {
  claim if succeeds { result.file.name == file.name }
  claim every sealed: List<u8> {
    if succeeds and io.holds(file.name, sealed) { result.is_of(sealed) }
  }

  size = file.size()
  if size < envelope.overhead { fail Unusual {} }
  envelope.check_header(read_part(file, 0, header_size), size)
  head = read_part(file, 0, min(size - checksum_size, max_head_size))
  start_size = header_size + archive.front_size(head[header_size..])
  if start_size > size - checksum_size { fail Unusual {} }
  PieceReader { file, size, start: read_part(file, 0, start_size) }
}

fn read_part(file: io.File, at: Int, size: Int) -> List<u8> {
  claim if succeeds { result.size == size }
  claim every sealed: List<u8> {
    if succeeds and io.holds(file.name, sealed) and 0 <= at <= sealed.size {
      is_part(result, sealed, at)
    }
  }

  file.read_exact(at, size) else fail Unusual {}
}

pub fn PieceReader.front(self) -> Front {
  claim every sealed: List<u8> {
    if succeeds and @is_start_of(sealed) { @has_front(result, sealed) }
  }

  front = Front.read(@start[header_size..])
  if @lists_size() != bits.bytes_for(front.stream_bits) { fail Unusual {} }
  front
}

pub spec fn PieceReader.has_front(self, front: Front, sealed: [u8]) -> Bool {
  @is_start_of(sealed)
    and @lists_size() == bits.bytes_for(front.stream_bits)
    and Front.read(@start[header_size..]) returns found
    and identical(found, front)
}

// All the lists of the file.
pub spec fn PieceReader.lists_in(self, front: Front, sealed: [u8]) -> Window {
  bytes = if sealed.size == @size { sealed[@start.size..@size - checksum_size] } else { [] }
  Window { bytes, first: 0, end: front.stream_bits }
}

// Opening the file whole gives the same front and the same lists.
pub proof fn PieceReader.opens_whole(self, front: Front, sealed: [u8]) {
  claim if @has_front(front, sealed) and envelope.is_intact(sealed) {
    identical(archive.open(sealed).front, front)
      and archive.open(sealed).lists == @lists_in(front, sealed)
  }

  if @has_front(front, sealed) and envelope.is_intact(sealed) {
    contents = sealed[header_size..@size - checksum_size]
    prove envelope.open(sealed) == contents
    prove contents.first_items(archive.max_layout_size)
      == sealed[header_size..min(@size - checksum_size, max_head_size)]
    prove contents[..@start.size - header_size] == @start[header_size..]
    unfold archive.open
  }
}

// What shows that a piece was read rightly. Its last bits may be in the byte after its digest, so
// that has to match the next piece's first byte.
pub data Receipt { digest: Digest, first_byte: u8?, byte_after: u8? }

pub spec fn Receipt.is_from(self, sealed: [u8]) -> Bool { @digest.is_from(sealed) }

// The bytes that have the lists' bits from `first` up to `end`.
pub data Piece { bytes: List<u8>, first: Size, end: Size, receipt: Receipt } where first <= end

// How many bytes are its own, and not the next piece's.
pub fn Piece.size(self) -> Size { @end / 8 - @first / 8 }

pub fn Piece.window(self) -> Window { Window { bytes: @bytes, first: @first, end: @end } }

// Bits are read a word at a time. With this much of the next segment, a piece's last words are the
// same as in the whole file. Its digest stops short of any byte that has the next one's bits.
const overlap = 8

// The byte of the lists in which a segment begins. One past the last begins where they end.
pub spec fn PieceReader.edge(self, front: Front, segment: Int) -> Int {
  claim result >= 0

  if not (0 <= segment < segment_count(front.article_count)) { return @lists_size() }
  (front.segment_start(segment) catch _ { 0 }) / 8
}

pub fn PieceReader.read_segment(self, front: Front, segment: Size) -> Piece {
  require segment < segment_count(front.article_count)

  claim if succeeds {
    result.size() == @edge(front, segment + 1) - @edge(front, segment)
  }

  claim every sealed: List<u8> {
    if succeeds and @is_of(sealed) {
      result.receipt.is_from(sealed) and result.window().is_part_of(@lists_in(front, sealed))
    }
  }

  claim never panics

  from = front.segment_start(segment) / 8
  is_last = segment + 1 == segment_count(front.article_count)
  end = if is_last { 8 * @lists_size() } else { front.segment_start(segment + 1) }
  if not (from <= end / 8 and end <= min(8 * @lists_size(), 1 << 56)) { fail Unusual {} }
  to = min(end / 8 + overlap, @lists_size())
  bytes = read_part(@file, @start.size + from, to - from)
  digest = Digest.of(bytes[..end / 8 - from], @start.size + from)
  prove every sealed: List<u8> {
    if @is_of(sealed) {
      Window { bytes, first: 8 * from, end }.is_part_of(@lists_in(front, sealed))
    }
  } by {
    all = @lists_in(front, sealed).bytes
    prove every position in 8 * from..end {
      bits.word_from(bytes, position - 8 * from) == bits.word_from(all, position)
    } by {
      bits.piece_has_same_word(all, from, to, position)
    }
  }

  receipt = Receipt { digest, first_byte: bytes.first(), byte_after: bytes.get(end / 8 - from) }
  Piece { bytes, first: 8 * from, end, receipt }
}

// Returns what was made of each piece, if their receipts show that the whole archive is intact.
pub fn PieceReader.confirmed<R: Owned>(self, take pieces: List<(Receipt, R)>) -> List<R> {
  claim if succeeds {
    result.size == pieces.size and every k, piece in pieces { identical(result[k], piece.1) }
  }

  claim every sealed: List<u8> {
    if succeeds and @is_of(sealed) and pieces.all(piece => piece.0.is_from(sealed)) {
      envelope.is_intact(sealed)
    }
  }

  for k in 1..pieces.size {
    if pieces[k - 1].0.byte_after != pieces[k].0.first_byte { fail Unusual {} }
  }

  var whole = Digest.of(@start, 0), made = List<R>()
  for done, (receipt, result) in take pieces {
    invariant whole.start == 0, made.size == done
    invariant every sealed: List<u8> {
      if is_part(@start, sealed, 0) and (old pieces).all(piece => piece.0.is_from(sealed)) {
        whole.is_from(sealed)
      }
    }

    whole = whole.then(receipt.digest) else fail Unusual {}
    made.push(result)
  }

  if whole.end != @size - checksum_size { fail Unusual {} }
  checksum = read_part(@file, whole.end, checksum_size)
  if not envelope.accepts(@start[..header_size], whole, checksum) { fail Unusual {} }
  made
}

// The same, where each result was made of several pieces in a row.
pub fn PieceReader.confirmed_groups<R: Owned>(
  self,
  take groups: List<(List<Receipt>, R)>,
) -> List<R> {
  claim if succeeds {
    result.size == groups.size and every k, group in groups { identical(result[k], group.1) }
  }

  claim every sealed: List<u8> {
    if succeeds and @is_of(sealed) and groups.all(group => group.0.all(it => it.is_from(sealed))) {
      envelope.is_intact(sealed)
    }
  }

  claim never panics

  _ = @confirmed(groups.flat_map(group => group.0).map(receipt => (receipt, ())))
  var made = List<R>()
  for (_, result) in take groups { made.push(result) }
  made
}
