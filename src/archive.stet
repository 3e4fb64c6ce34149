// The archive's format, and how one is put together and opened. Inside its envelope, it has:
//
//   4 bytes  the number of articles, little-endian
//   8 bytes  the number of bits in the lists
//   1 byte   1 if the articles are renumbered, and otherwise 0
//   …        the Huffman codes (codes.stet)
//   …        the original numbers (numbering.stet), if they're renumbered
//   …        where each list begins (offsets.stet)
//   …        the lists (lists.stet), one after another, padded at the end to a whole byte
//
// The lists are in the order of the new numbers, and their links are new numbers too.
part archive_lookup, archive_segment, archive_check, archive_spec, archive_proofs

import parallel
import ./bits
import ./codes { Cursor, Decoder, Encoder }
import ./envelope { Damage }
import ./graph { Article, Graph }
import ./lists { Head, Place, Stream }
import ./numbering { Numbering }
import ./offsets { Lengths }
import ./rows { Rows, divides, other_rows_stay, row_in }

// A list's source may have a source of its own, but no lookup follows more copies than this.
pub const max_copies = 3

// The packer keeps each list's source in the same segment of this many lists, so that a segment can
// be unpacked by itself. The format doesn't demand it, and a lookup doesn't rely on it.
pub const lists_per_segment = 16384

pub fn segment_count(article_count: Size) -> Size { article_count.ceil_div(lists_per_segment) }

const header_size = 13

// How many bytes each part of an archive takes. `other` is the envelope, the header and the codes.
pub data Sizes { lists: Int, index: Int, numbering: Int, other: Int }

pub fn Sizes.new(
  article_count: u32,
  is_renumbered: Bool,
  encoder: Encoder,
  stream_bits: Size,
) -> Sizes {
  Sizes {
    lists: bits.bytes_for(stream_bits),
    index: offsets.stored_size(article_count, stream_bits),
    numbering: if is_renumbered { numbering.stored_size(article_count) } else { 0 },
    other: envelope.overhead + header_size + encoder.stored().size,
  }
}

pub fn Sizes.total(self) -> Int { @lists + @index + @numbering + @other }

// Some coded lists, one after another.
pub data Coded { stream: bits.Writer = bits.Writer.new(), lengths: Lengths = Lengths.new() }

// Makes a list of the bits that have been put since the last one.
pub inline fn Coded.end_list(edit self) { @lengths.push(@stream.bit_count() - @lengths.total) }

pub fn Coded.append(edit self, other: Coded) {
  @stream.append(other.stream)
  @lengths.append(other.lengths)
}

pub fn assemble(encoder: Encoder, take renumbering: Numbering?, take coded: Coded) -> List<u8> {
  require coded.lengths.total == coded.stream.bit_count()

  var front = List<u8>()
  front.put_le32(u32(coded.lengths.count()))
  front.put_le64(u64(coded.lengths.total))
  front.push(u8(renumbering is not none))
  front.extend(encoder.stored())
  if take renumbering is some(numbers) { front.append(numbers.stored()) }
  front.append(coded.lengths.stored())
  envelope.seal(front, (take coded.stream).finish())
}

// All that comes before the lists. It borrows the archive's bytes.
pub type Front {
  pub readonly article_count: u32,
  pub readonly stream_bits: Size,
  renumbering: numbering.Table?,
  decoder: Decoder,
  index: offsets.Index,
}
  claim @index.list_count == @article_count, @index.stream_bits == @stream_bits
  claim if @renumbering is some(table) { table.count == @article_count }

// The bytes of some of the lists: those from bit `first` of them all, up to bit `end`.
pub data Window { bytes: [u8], first: Size, end: Size }

// The lists stay compressed.
pub type Archive { pub readonly front: Front, pub readonly lists: Window }

pub fn open(sealed: [u8]) -> Archive fails Damage {
  // With the envelope's lemmas, this says that a cut or a changed byte is always refused.
  claim if succeeds { envelope.is_intact(sealed) }
  claim never panics

  // It goes about it as pieces.stet does, so that the two can be proved to agree.
  contents = envelope.open(sealed)
  size = front_size(contents.first_items(max_layout_size))
  if size > contents.size { fail :malformed }
  front = Front.read(contents[..size])
  if contents.size - size != bits.bytes_for(front.stream_bits) { fail :malformed }
  Archive { lists: Window { bytes: contents[size..], first: 0, end: front.stream_bits }, front }
}

// The header and the codes, and where the other parts of the front are in the contents.
data Layout {
  article_count: u32,
  stream_bits: Size,
  is_renumbered: Bool,
  decoder: Decoder,
  numbering_start: Int,
  index_start: Int,
  end: Int,
}

fn Layout.read(contents: [u8]) -> Layout fails Damage {
  if contents.size < header_size or contents[12] > 1 { fail :malformed }
  article_count = contents.load_le32(0)
  stream_bits = Size.of(contents.load_le64(4)) else fail :malformed
  is_renumbered = contents[12] == 1
  (decoder, rest) = Decoder.read(contents[header_size..])
  numbering_start = contents.size - rest.size
  index_start =
    numbering_start + (if is_renumbered { numbering.stored_size(article_count) } else { 0 })
  end = index_start + offsets.stored_size(article_count, stream_bits)
  Layout { article_count, stream_bits, is_renumbered, decoder, numbering_start, index_start, end }
}

// This much of the contents is always enough for `front_size`.
pub const max_layout_size = header_size + codes.max_stored_size

pub fn front_size(start_of_contents: [u8]) -> Int fails Damage {
  claim if succeeds { 0 <= result < 1 << 56 }
  claim never panics

  Layout.read(start_of_contents).end
}

pub fn Front.read(contents: [u8]) -> Front fails Damage {
  claim never panics

  Layout { article_count, stream_bits, is_renumbered, decoder, numbering_start, index_start, end } =
    Layout.read(contents)

  // No memory is set aside for a count until the bytes are known to be there.
  if end > contents.size { fail :malformed }
  Front {
    article_count,
    stream_bits,
    renumbering: if is_renumbered {
      numbering.Table.read(contents[numbering_start..index_start], article_count)
    } else {
      none
    },
    decoder,
    index: offsets.Index.read(contents[index_start..end], article_count, stream_bits),
  }
}

// The bit at which a segment's first list begins.
pub fn Front.segment_start(self, segment: Size) -> Size fails Damage {
  require segment < segment_count(@article_count)

  claim if succeeds { result <= @stream_bits }
  claim never panics

  @index.span(u32(segment * lists_per_segment)).0
}

pub fn Archive.article_count(self) -> u32 { @front.article_count }

// Which list is each article's.
pub type Directory = List<Article>

pub fn Front.directory(self) -> Directory {
  claim @has_directory(result)
  claim never panics

  @renumbering?.new_numbers() else List.filled_by(@article_count, article => u32(article))
}

// Whose a list is.
pub inline fn Front.article_of(self, list: Article) -> Article {
  claim result == @article(list)

  if @renumbering is some(table) { table.original(list) } else { list }
}

// Replaces new numbers with the original ones.
inline fn Front.restore(self, edit links: [Article]) {
  claim links == (old links).map(link => @article(link))

  if @renumbering is some(table) { table.restore(edit links) }
}

inline fn Front.stream(self, window: Window) -> Stream {
  Stream { bytes: window.bytes, decoder: @decoder, article_count: @article_count }
}

inline fn Window.cursor(self, at: Size, end: Size) -> Cursor fails Damage {
  if at < @first or end < at or end > @end { fail :malformed }
  Cursor { at: at - @first, end: end - @first }
}
