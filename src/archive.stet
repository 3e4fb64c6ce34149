// The archive's format, and looking up links in it. Inside its envelope, an archive has:
//
//   4 bytes  the number of articles, little-endian
//   8 bytes  the number of bits in the lists
//   1 byte   1 if the articles are renumbered, and otherwise 0
//   …        the Huffman codes (codes.stet)
//   …        the original numbers (numbering.stet), if they're renumbered
//   …        where each list begins (offsets.stet)
//   …        the lists (lists.stet), one after another, padded at the end to a whole byte
//
// The lists are in the order of the new numbers, and their links are new numbers too.
part archive_spec, archive_proofs

import parallel
import ./bits
import ./codes { Cursor, Decoder, Encoder }
import ./envelope { Damage }
import ./graph { Article, Graph }
import ./lists { Head, Place, Stream }
import ./numbering { Numbering }
import ./offsets { Lengths }
import ./rows { Rows, divides, other_rows_stay, row_in }

// A list's source may have a source of its own, but no lookup follows more copies than this.
pub const max_copies = 3

// The packer keeps each list's source in the same segment of this many lists, so that a segment can
// be unpacked by itself. The format doesn't demand it, and a lookup doesn't rely on it.
pub const lists_per_segment = 16384

pub fn segment_count(article_count: Size) -> Size { article_count.ceil_div(lists_per_segment) }

const header_size = 13

// How many bytes each part of an archive takes. `other` is the envelope, the header and the codes.
pub data Sizes { lists: Int, index: Int, numbering: Int, other: Int }

pub fn Sizes.new(
  article_count: u32,
  is_renumbered: Bool,
  encoder: Encoder,
  stream_bits: Size,
) -> Sizes {
  Sizes {
    lists: bits.bytes_for(stream_bits),
    index: offsets.stored_size(article_count, stream_bits),
    numbering: if is_renumbered { numbering.stored_size(article_count) } else { 0 },
    other: envelope.overhead + header_size + encoder.stored().size,
  }
}

pub fn Sizes.total(self) -> Int { @lists + @index + @numbering + @other }

// Some coded lists, one after another.
pub data Coded { stream: bits.Writer = bits.Writer.new(), lengths: Lengths = Lengths.new() }

// Makes a list of the bits that have been put since the last one.
pub inline fn Coded.end_list(edit self) { @lengths.push(@stream.bit_count() - @lengths.total) }

pub fn Coded.append(edit self, other: Coded) {
  @stream.append(other.stream)
  @lengths.append(other.lengths)
}

pub fn assemble(encoder: Encoder, take renumbering: Numbering?, take coded: Coded) -> List<u8> {
  require coded.lengths.total == coded.stream.bit_count()

  var front = List<u8>()
  front.put_le32(u32(coded.lengths.count()))
  front.put_le64(u64(coded.lengths.total))
  front.push(u8(renumbering is not none))
  front.extend(encoder.stored())
  if take renumbering is some(numbers) { front.append(numbers.stored()) }
  front.append(coded.lengths.stored())
  envelope.seal(front, (take coded.stream).finish())
}

// All that comes before the lists. It borrows the archive's bytes.
pub type Front {
  pub readonly article_count: u32,
  pub readonly stream_bits: Size,
  renumbering: numbering.Table?,
  decoder: Decoder,
  index: offsets.Index,
}
  claim @index.list_count == @article_count, @index.stream_bits == @stream_bits
  claim if @renumbering is some(table) { table.count == @article_count }

// The bytes of some of the lists: those from bit `first` of them all, up to bit `end`.
pub data Window { bytes: [u8], first: Size, end: Size }

// The lists stay compressed.
pub type Archive { pub readonly front: Front, pub readonly lists: Window }

pub fn open(sealed: [u8]) -> Archive fails Damage {
  // With the envelope's lemmas, this says that a cut or a changed byte is always refused.
  claim if succeeds { envelope.is_intact(sealed) }
  claim never panics

  // It goes about it as archive_file does, so that the two can be proved to agree.
  contents = envelope.open(sealed)
  size = front_size(contents.first_items(max_layout_size))
  if size > contents.size { fail :malformed }
  front = Front.read(contents[..size])
  if contents.size - size != bits.bytes_for(front.stream_bits) { fail :malformed }
  Archive { lists: Window { bytes: contents[size..], first: 0, end: front.stream_bits }, front }
}

// The header and the codes, and where the other parts of the front are in the contents.
data Layout {
  article_count: u32,
  stream_bits: Size,
  is_renumbered: Bool,
  decoder: Decoder,
  numbering_start: Int,
  index_start: Int,
  end: Int,
}

fn Layout.read(contents: [u8]) -> Layout fails Damage {
  if contents.size < header_size or contents[12] > 1 { fail :malformed }
  article_count = contents.load_le32(0)
  stream_bits = Size.of(contents.load_le64(4)) else fail :malformed
  is_renumbered = contents[12] == 1
  (decoder, rest) = Decoder.read(contents[header_size..])
  numbering_start = contents.size - rest.size
  index_start =
    numbering_start + (if is_renumbered { numbering.stored_size(article_count) } else { 0 })
  end = index_start + offsets.stored_size(article_count, stream_bits)
  Layout { article_count, stream_bits, is_renumbered, decoder, numbering_start, index_start, end }
}

// This much of the contents is always enough for `front_size`.
pub const max_layout_size = header_size + codes.max_stored_size

pub fn front_size(start_of_contents: [u8]) -> Int fails Damage {
  claim if succeeds { 0 <= result < 1 << 56 }
  claim never panics

  Layout.read(start_of_contents).end
}

pub fn Front.read(contents: [u8]) -> Front fails Damage {
  claim never panics

  Layout { article_count, stream_bits, is_renumbered, decoder, numbering_start, index_start, end } =
    Layout.read(contents)

  // No memory is set aside for a count until the bytes are known to be there.
  if end > contents.size { fail :malformed }
  Front {
    article_count,
    stream_bits,
    renumbering: if is_renumbered {
      numbering.Table.read(contents[numbering_start..index_start], article_count)
    } else {
      none
    },
    decoder,
    index: offsets.Index.read(contents[index_start..end], article_count, stream_bits),
  }
}

// The bit at which a segment's first list begins.
pub fn Front.segment_start(self, segment: Size) -> Size fails Damage {
  require segment < segment_count(@article_count)

  claim if succeeds { result <= @stream_bits }
  claim never panics

  @index.span(u32(segment * lists_per_segment)).0
}

pub fn Archive.article_count(self) -> u32 { @front.article_count }

// Which list is each article's.
pub type Directory = List<Article>

pub spec fn Front.has_directory(self, directory: Directory) -> Bool {
  directory.size == @article_count and every article, list in directory { list == @list(article) }
}

pub fn Front.directory(self) -> Directory {
  claim @has_directory(result)
  claim never panics

  @renumbering?.new_numbers() else List.filled_by(@article_count, article => u32(article))
}

// Whose a list is.
pub inline fn Front.article_of(self, list: Article) -> Article {
  claim result == @article(list)

  if @renumbering is some(table) { table.original(list) } else { list }
}

// The answer to a lookup, and the space to work it out in. Use one for many, to save allocations.
pub type Lookup { chain: List<Head>, reader: lists.Reader, answer: Place }
  claim @answer.start <= @answer.end <= @reader.end()

pub fn Lookup.new() -> Lookup {
  Lookup { chain: [], reader: lists.Reader.new(), answer: Place { start: 0, end: 0 } }
}

// The links that were last looked up, by their original numbers and in ascending order.
pub fn Lookup.links(self) -> [Article] { @reader.links_at(@answer) }

// Returns a row for each of these lists.
pub fn Front.look_up_lists(self, window: Window, wanted: [Article]) -> Rows fails Damage {
  proved require every list in wanted { list < @article_count }
  claim succeeds == every list in wanted { @links_of(window, list) succeeds }
  claim if succeeds {
    result.is_tidy()
      and result.count() == wanted.size
      and every i, list in wanted { @gives(window, list, result.at(i)) }
  }

  claim never panics

  var rows = Rows {}, lookup = Lookup.new()
  for done, list in wanted {
    invariant rows.is_tidy(), rows.count() == done
    invariant every i in 0..done { @gives(window, wanted[i], rows.at(i)) }

    @look_up_list(window, list, edit lookup)
    rows.push(lookup.links())
  }

  rows
}

// Reads one list, by its new number. Nothing is carried over from the lookup before. It fails if a
// list that it needs is outside the window.
pub simd fn Front.look_up_list(self, window: Window, list: Article, edit lookup: Lookup)
    fails Damage {
  require list < @article_count

  claim succeeds == (@links_of(window, list) succeeds)
  claim if succeeds { lookup.links() == @links_of(window, list) }
  claim never panics

  // It reads the article's own list and at most three others, and refuses a longer chain.
  claim if succeeds { lookup.chain.size <= 4 and @copies_behind(window, list) <= 3 }

  @follow_copies(window, list, edit lookup.chain)
  lookup.answer = Place { start: 0, end: 0 }
  place = @read_chain(window, proof_only(list), lookup.chain, edit lookup.reader)
  proof @copies_are_limited(window, list, max_copies)
  lookup.answer = place
  edit links = lookup.reader.links_at(place)
  @restore(edit links)
  lists.sort(edit links)
}

// Replaces new numbers with the original ones.
inline fn Front.restore(self, edit links: [Article]) {
  claim links == (old links).map(link => @article(link))

  if @renumbering is some(table) { table.restore(edit links) }
}

// Replaces `chain` with the heads of a list, its source, that one's source and so on.
inline fn Front.follow_copies(self, window: Window, list: Article, edit chain: List<Head>)
    fails Damage {
  proved require list < @article_count
  claim if fails { @links_as_read(window, list, max_copies) fails _ }
  claim if succeeds { @is_chain(window, list, chain) }
  claim never panics

  chain.clear()
  var next = list
  for copies in 0..max_copies + 1 {
    invariant chain.size == copies, next <= list, next == list_after(list, chain, copies)
    invariant @begins_chain(window, list, chain), copies == 0 or chain[copies - 1].distance > 0
    invariant if @links_as_read(window, list, max_copies) succeeds {
      copies <= max_copies and @links_as_read(window, next, max_copies - copies) succeeds
    }

    proof { unfold @links_as_read(window, next, max_copies - copies) }
    (at, end) = @index.span(next)
    head = @stream(window).read_head(next, window.cursor(at, end)) else return
    prove @is_head(window, next, head)
    chain.push(head)
    prove @begins_chain(window, list, chain)
    if head.distance == 0 { return }
    next -= head.distance
  }

  fail :malformed
}

// Reads a chain's lists, from its far end, and returns where the last to be read is.
inline fn Front.read_chain(
  self,
  window: Window,
  list: ProofOnly<Article>,
  chain: [Head],
  edit reader: lists.Reader,
) -> Place fails Damage {
  proved require @is_chain(window, list, chain)

  spec links = @links_as_read(window, list, max_copies)
  claim succeeds == (links succeeds)
  claim if succeeds {
    result.start <= result.end == reader.end() and reader.all()[result.start..] == links
  }

  claim never panics

  reader.clear()
  var place = Place { start: 0, end: 0 }
  for k, head in reverse chain {
    invariant place.start <= place.end == reader.end()
    invariant if k > 0 and chain[k - 1].distance == 0 {
      place.start == place.end
    } else {
      @links_as_read(window, list_after(list, chain, k), max_copies - k) returns source
        and reader.all()[place.start..] == source
    }

    proof @reads_from_source(window, head, max_copies - k)
    lists.sort(edit reader.links_at(place))
    reader.read(@stream(window), head, place)
    place = Place { start: place.end, end: reader.end() }
  }

  place
}

inline fn Front.stream(self, window: Window) -> Stream {
  Stream { bytes: window.bytes, decoder: @decoder, article_count: @article_count }
}

inline fn Window.cursor(self, at: Size, end: Size) -> Cursor fails Damage {
  if at < @first or end < at or end > @end { fail :malformed }
  Cursor { at: at - @first, end: end - @first }
}

// Returns the links of each list of a segment, as a lookup would give them, but reads each list
// only once. Returns none if one has its source in another segment, or there are over `max_links`
// in all.
pub simd fn Front.unpack_segment(self, window: Window, segment: Size, max_links: Size) -> Rows?
    fails Damage {
  require segment < segment_count(@article_count)

  claim if succeeds and result is some(rows) {
    @has_segment(window, segment, rows) and rows.items.size <= max_links
  }

  claim never panics

  // It refuses a list that's more than three copies from one with no source, as a lookup does.
  claim if succeeds and result is some(rows) {
    every i in 0..rows.count() { @copies_behind(window, list_in(segment, i)) <= 3 }
  } by {
    @copies_are_limited(window, list_in(segment, i), max_copies)
  }

  first = u32(segment * lists_per_segment)
  count = min(@article_count - first, lists_per_segment)
  var rows = try @read_lists(window, first, count, max_links)
  spec as_read = rows
  @restore(edit rows.items)
  prove every i in 0..count { rows.at(i) == as_read.at(i).map(link => @article(link)) }
  spec restored = rows
  sort_rows(edit rows)
  prove every i in 0..count { @gives(window, first + i, rows.at(i)) } by {
    @order_read_is_ignored(window, u32(first + i), as_read.at(i))
  }

  rows
}

// Returns the links of consecutive lists, by their new numbers and in no particular order.
inline fn Front.read_lists(
  self,
  window: Window,
  first: Article,
  count: u32,
  max_links: Size,
) -> Rows? fails Damage {
  proved require first + count <= @article_count
  claim if succeeds and result is some(rows) {
    rows.is_tidy()
      and rows.count() == count
      and rows.items.size <= max_links
      and every i in 0..count {
        @links_as_read(window, u32(first + i), max_copies) returns links
          and is_permutation(rows.at(i), links)
      }
  }

  claim never panics

  offsets = @index.offsets(first, count)
  prove every i in 0..count + 1 { offsets[0] <= offsets[i] }
  stream = @stream(window)
  var reader = lists.Reader.new(min((offsets[count] - offsets[0]) / 5, max_links))
  var starts = List.filled(Int(count) + 1, 0)
  var copies = List.filled(count, u8(0)), is_sorted = List.filled(count, true)
  for i in 0..Int(count) {
    invariant starts.size == count + 1, copies.size == count, is_sorted.size == count
    invariant divides(starts[..i + 1], reader.end()), reader.end() <= max_links
    invariant every j in 0..i {
      @has_read(window, first + j, copies[j], is_sorted[j], row_in(starts, reader.all(), j))
    }

    list = first + u32(i)
    var copy_count = u8(0)
    spec start = reader.end()
    if stream.read_head(list, window.cursor(offsets[i], offsets[i + 1])) is some(head) {
      prove @is_head(window, list, head)
      var place = Place { start: 0, end: 0 }
      if head.distance > 0 {
        source = try Size.of(i - head.distance)
        if copies[source] == max_copies { fail :malformed }
        prove starts[..i + 1][source] <= starts[..i + 1][source + 1] <= reader.end(),
          starts[source] >= 0
        place = Place { start: starts[source], end: starts[source + 1] }
        spec unsorted = reader.all()
        if not is_sorted[source] { lists.sort(edit reader.links_at(place)) }
        proof other_rows_stay(starts, i, unsorted, reader.all(), source)
        (copy_count, is_sorted[source]) = (copies[source] + 1, true)
        prove @has_read(
          window,
          first + source,
          copies[source],
          true,
          reader.all()[place.start..place.end],
        )
        prove every j in 0..i {
          @has_read(window, first + j, copies[j], is_sorted[j], row_in(starts, reader.all(), j))
        }
      }

      proof @reads_from_source(window, head, copy_count)
      spec earlier = reader.all()
      reader.read(stream, head, place)
      proof other_rows_stay(starts, i, earlier, reader.all(), i)
      if reader.end() > max_links { return none }
    } else {
      proof { unfold @links_as_read(window, list, 0) }
    }

    prove @has_read(window, list, copy_count, false, reader.all()[start..])
    prove every j in 0..i {
      @has_read(window, first + j, copies[j], is_sorted[j], row_in(starts, reader.all(), j))
    }

    (starts[i + 1], copies[i], is_sorted[i]) = (reader.end(), copy_count, false)
  }

  prove every i in 0..count {
    @links_as_read(window, u32(first + i), max_copies) returns links
      and is_permutation(row_in(starts, reader.all(), i), links)
  } by {
    @more_copies_change_nothing(window, u32(first + i), copies[i], max_copies)
  }

  Rows { starts, items: reader.finish() }
}

inline fn sort_rows(edit rows: Rows) fails Damage {
  proved require rows.is_tidy()
  claim rows.starts == old rows.starts, rows.items.size == old rows.items.size
  claim if succeeds {
    every i in 0..rows.count() {
      lists.in_order((old rows).at(i)) returns sorted and rows.at(i) == sorted
    }
  }

  claim never panics

  for done in 0..rows.count() {
    invariant every i in done..rows.count() { rows.at(i) == (old rows).at(i) }

    lists.sort(edit rows.row(done))
  }
}

// Whether unpacking gives exactly this graph. A lookup is proved to give the same, so none is run.
pub fn Archive.holds(self, graph: Graph) -> Bool {
  claim if result { @is_of(graph) }

  if @article_count() != graph.article_count() { return false }
  verdicts = parallel.filled_by(segment_count(@article_count()), k => @holds_segment(graph, k))
  if verdicts.has(false) { return false }
  prove every article in 0..graph.article_count() { @says(article, graph.lists.at(article)) } by {
    prove verdicts[@front.list(article) / lists_per_segment]
  }

  true
}

fn Archive.holds_segment(self, graph: Graph, segment: Size) -> Bool {
  require segment < segment_count(@article_count())

  claim if result {
    every list in 0..@article_count() {
      if list / lists_per_segment == segment {
        @front.gives(@lists, list, graph.lists.at(@front.article(u32(list))))
      }
    }
  }

  unpacked =
    (@front.unpack_segment(@lists, segment, graph.link_count()) catch _ { none }) else return false
  first = segment * lists_per_segment
  articles = List.filled_by(unpacked.count(), i => @front.article_of(u32(first + i)))
  unpacked == graph.lists.gather(articles)
}
