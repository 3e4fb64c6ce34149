// Graphs, archives and helpers that the other modules' tests share.
import random
import ./archive
import ./codes { Encoder, Tally }
import ./envelope
import ./finder { Finder }
import ./graph { Article, Graph }
import ./invent
import ./listing { BadLine }
import ./lists { Spelling }
import ./numbering { Numbering }
import ./packing
import ./rows { RowSupplier, Rows }
import ./sweep { Collector, Entry, Goal }

pub fn rows_of(given: [List<u32>]) -> Rows {
  var rows = Rows {}
  for items in given {
    rows.items.extend(items)
    rows.end_row()
  }

  rows
}

pub fn all_rows(supplier: any RowSupplier) -> Rows {
  supplier.rows_within(0, supplier.row_count(), Size.max_items())
}

pub fn graph_of(given: [List<Article>]) -> Graph { Graph.new(rows_of(given)) }

// Makes a graph of any generated numbers, by folding them into range and dropping the repeats.
pub fn any_graph(rows: [List<u8>]) -> Graph {
  graph_of(rows.map(row => Set.of(row.map(n => u32(Int(n) % rows.size))).keys()))
}

// Each Bool chooses between a tab and a space.
pub fn spaces(tabs: [Bool]) -> Text {
  tabs.map(is_tab => if is_tab { "\t" } else { " " }).join("")
}

// The line at which reading a listing stops, if it does.
pub fn refusal<E>(read_listing: fn() -> Graph fails E | BadLine) -> BadLine? {
  _ = read_listing() catch BadLine(mistake) { return mistake }
  none
}

pub fn shuffled(article_count: Size, seed: u64) -> Numbering {
  var order = List.filled_by(article_count, i => u32(i)), rng = random.new(seed)
  rng.shuffle(edit order)
  Numbering.new(order) else panic("a shuffle loses nothing")
}

// Each article links to all those of its topic. Returns each one's topic too.
pub fn shuffled_topics(topic_count: Size, topic_size: Size) -> (Graph, List<Int>) {
  hidden = shuffled(topic_count * topic_size, 1)
  topic_of = hidden.originals.map(place => Int(place) / topic_size)
  (graph_of(topic_of.map(topic => copy hidden.new_numbers.chunk(topic, topic_size))), topic_of)
}

pub fn packed(graph: Graph, renumbering: Numbering?) -> List<u8> {
  encoder = packing.plan(graph, renumbering).encoder
  archive.assemble(encoder, renumbering, packing.code_lists(graph, renumbering, encoder))
}

// It's renumbered at random if there's a seed.
pub fn packed_any_way(graph: Graph, seed: u64?) -> List<u8> {
  packed(graph, seed.map(it => shuffled(graph.article_count(), it)))
}

pub const five_lists: List<List<Article>> = [[1, 2, 4], [], [0, 1, 2, 4], [0, 1, 4], [3]]

// A renumbered archive that's small enough to try with every kind of damage.
pub fn small_archive(lists: [List<Article>] = five_lists) -> List<u8> {
  packed_any_way(graph_of(lists), 1)
}

// The first release made this archive, of the graph below.
pub const first_release: [u8] = embed "first_release.pack"

pub fn first_release_graph() -> Graph { invent.encyclopaedia(6000, 1) }

// An archive in which every article links to the first few. From `first_copy` on, each copies them
// from the one before.
pub fn chained(article_count: Int, first_copy: Int = 1, link_count: Size = 1) -> List<u8> {
  var spellings = List<List<(codes.Context, u32)>>()
  var tally = Tally.new()
  for article in 0..article_count {
    leftovers = List.filled_by(if article < first_copy { link_count } else { 0 }, i => u32(i))
    spellings.push([])
    spelling = Spelling {
      article: u32(article),
      distance: u32(article >= first_copy),
      runs: [],
      leftovers,
    }

    _ = spelling.each_number((context, number) => {
      tally.add(context, number)
      spellings[article].push((context, number))
    })
  }

  encoder = Encoder.fitted_to(tally)
  var coded = archive.Coded {}
  for spelling in spellings {
    for (context, number) in spelling { encoder.put(edit coded.stream, context, number) }
    coded.end_list()
  }

  archive.assemble(encoder, none, coded)
}

// Opens an archive whole, and looks up every article.
pub fn looked_up(sealed: [u8]) -> Rows {
  opened = archive.open(sealed)
  Finder.new(opened).answers(List.filled_by(opened.article_count(), i => u32(i))).rows
}

pub fn with_bit_flipped(bytes: [u8], bit: Int) -> List<u8> {
  var flipped = copy bytes
  flipped[bit / 8] ^= u8(1) << (bit % 8)
  flipped
}

// Returns a copy of the archive for each bit of its contents, with that bit flipped and the
// checksum mended.
pub fn forgeries(sealed: [u8]) -> List<List<u8>> {
  contents = envelope.open(sealed)
  List.filled_by(8 * contents.size, bit => envelope.seal([], with_bit_flipped(contents, bit)))
}

// A collector that keeps all that it's given.
pub data Transcript { article_count: u32, lists: List<(Article, List<Article>)> = [] }

pub Transcript is Collector {
  spec fn seen(self) -> [Entry] { @lists.map(((article, links)) => Entry { article, links }) }

  spec fn goal(self) -> Goal { Goal { article_count: @article_count, wanted: [] } }

  fn add(edit self, article: Article, links: [Article]) { @lists.push((article, copy links)) }

  fn join(edit self, take later: Transcript) { @lists.append(take later.lists) }
}

// How many bytes have been read from the fake disk so far, in any way.
pub fn bytes_read() -> Int {
  Fs.read.calls.sum(call => if call.result is :ok(bytes) { bytes.size } else { 0 })
    + Disk.read_at.calls.sum(call => if call.result is :ok(size) { size } else { 0 })
    + Disk.read_at_yielding.calls.sum(call => if call.result is :ok(size) { size } else { 0 })
}
