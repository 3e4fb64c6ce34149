// The archive's format, and looking up links in it. Inside its envelope, an archive has:
//
//   4 bytes  the number of articles, little-endian
//   8 bytes  the number of bits in the lists
//   1 byte   1 if the articles are renumbered, and otherwise 0
//   …        the Huffman codes (codes.stet)
//   …        the original numbers (numbering.stet), if they're renumbered
//   …        where each list begins (offsets.stet)
//   …        the lists (lists.stet), one after another, padded at the end to a whole byte
//
// The lists are in the order of the new numbers, and their links are new numbers too.
import parallel
import sorted/numbers { sort_u32s }
import ./bits
import ./codes { Cursor, Decoder, Encoder }
import ./envelope { Damage }
import ./graph { Article, Graph }
import ./lists { Head, Stream }
import ./numbering { Numbering }
import ./offsets

// A list's source may have a source of its own, but no lookup follows more copies than this.
pub const max_copies = 3

const header_size = 13

// How many bytes each part of an archive takes. `other` is the envelope, the header and the codes.
pub data Sizes { lists: Int, index: Int, numbering: Int, other: Int }

pub fn Sizes.new(
  article_count: u32,
  is_renumbered: Bool,
  encoder: Encoder,
  stream_bits: Size,
) -> Sizes {
  Sizes {
    lists: bits.bytes_for(stream_bits),
    index: offsets.stored_size(article_count, stream_bits),
    numbering: if is_renumbered { numbering.stored_size(article_count) } else { 0 },
    other: envelope.overhead + header_size + encoder.stored().size,
  }
}

pub fn Sizes.total(self) -> Int { @lists + @index + @numbering + @other }

// `starts` has the offset of each list in the stream, and then the offset of the stream's end.
pub fn assemble(
  encoder: Encoder,
  renumbering: Numbering?,
  starts: [Int],
  take stream: bits.Writer,
) -> List<u8> {
  require starts.last() == stream.bit_count()

  var header = List<u8>()
  header.put_le32(u32(starts.size - 1))
  header.put_le64(u64(stream.bit_count()))
  header.push(u8(renumbering is not none))
  originals = renumbering?.stored() else []
  envelope.seal([header, encoder.stored(), originals, offsets.stored(starts), stream.finish()])
}

// It borrows the archive's bytes, and the lists stay compressed.
pub type Archive { stream: Stream, index: offsets.Index, renumbering: numbering.Table? }

pub fn open(sealed: [u8]) -> Archive fails Damage {
  // With the envelope's lemmas, this says that a cut or a changed byte is always refused.
  claim if succeeds { envelope.is_intact(sealed) }
  claim never panics

  contents = envelope.open(sealed)
  if contents.size < header_size or contents[12] > 1 { fail :malformed }
  article_count = contents.load_le32(0)
  stream_bits = Size.of(contents.load_le64(4)) else fail :malformed
  is_renumbered = contents[12] == 1
  (decoder, rest) = Decoder.read(contents[header_size..])

  // No memory is set aside for a count until the bytes are known to be there.
  index_start = if is_renumbered { numbering.stored_size(article_count) } else { 0 }
  index_end = index_start + offsets.stored_size(article_count, stream_bits)
  if rest.size != index_end + bits.bytes_for(stream_bits) { fail :malformed }
  Archive {
    stream: Stream { bytes: rest[index_end..], decoder, article_count },
    index: offsets.Index.read(rest[index_start..index_end], article_count, stream_bits),
    renumbering: if is_renumbered {
      numbering.Table.read(rest[..index_start], article_count)
    } else {
      none
    },
  }
}

pub fn Archive.article_count(self) -> u32 { @stream.article_count }

// The answer to a lookup, and the space to work it out in. Use one for many, to save allocations.
pub type Lookup { pub readonly links: List<Article>, chain: List<Head>, reader: lists.Reader }

pub fn Lookup.new() -> Lookup { Lookup { links: [], chain: [], reader: lists.Reader.new() } }

// Sets `lookup.links` to an article's links, in ascending order. Both go by their original numbers.
// Unpacking is this, for each article in turn. Nothing is carried over from the lookup before.
pub fn Archive.look_up(self, article: Article, edit lookup: Lookup) fails Damage {
  require article < @article_count()

  // It reads the article's own list and at most three others.
  claim if succeeds { lookup.chain.size <= 4 }

  @follow_copies(@renumbering?.new_number(article) else article, edit lookup.chain)
  lookup.reader.clear()
  for head in reverse lookup.chain { lookup.reader.read(@stream, head) }

  lookup.links.clear()
  lookup.links.extend(lookup.reader.links())
  if @renumbering is some(renumbering) {
    for edit link in lookup.links { link = renumbering.original(link) }
    sort_u32s(edit lookup.links)
  }
}

// Replaces `chain` with the heads of a list, its source, that one's source and so on.
fn Archive.follow_copies(self, list: Article, edit chain: List<Head>) fails Damage {
  chain.clear()
  var next = list
  for copies in 0..=max_copies {
    invariant chain.size == copies

    (at, end) = @index.span(next)
    head = @stream.read_head(next, Cursor { at, end }) else return
    chain.push(head)
    if head.distance == 0 { return }
    next -= head.distance
  }

  fail :malformed
}

const articles_per_task = 1024

// Whether unpacking gives exactly this graph.
pub fn Archive.holds(self, graph: Graph) -> Bool fails Damage {
  count = graph.article_count()
  if @article_count() != count { return false }
  verdicts = parallel.filled_by(count.ceil_div(articles_per_task), task => {
    var lookup = Lookup.new(), agrees = true
    for article in task * articles_per_task..min((task + 1) * articles_per_task, count) {
      @look_up(u32(article), edit lookup)
      if lookup.links != graph.links(article) { agrees = false }
    }

    agrees
  })

  not verdicts.has(false)
}
