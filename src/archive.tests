import ./bisection
import ./invent
import ./plain_reader
import ./samples {
  any_graph, chained, first_release, first_release_graph, forgeries, looked_up, packed,
  packed_any_way, small_archive,
}

// Returns none if the archive, or any of its lists, is refused. It looks up each article, and
// expects the same outcome from unpacking the segments.
fn unpacked(sealed: [u8]) -> List<List<Article>>? {
  opened = open(sealed) catch _ { return none }
  all: List<List<Article>>? = lists_of(looked_up(sealed)) catch _ { none }
  expect all == (by_segments(opened) catch _ { none })
  all
}

fn by_segments(opened: Archive) -> List<List<Article>>? {
  var all = List.filled(opened.article_count(), List<Article>())
  for segment in 0..segment_count(all.size) {
    rows = try opened.front.unpack_segment(opened.lists, segment, 1 << 40)
    for i in 0..rows.count() {
      all[opened.front.article_of(u32(segment * lists_per_segment + i))] = copy rows.row(i)
    }
  }

  all
}

fn lists_of(rows: Rows) -> List<List<Article>> {
  List.filled_by(rows.count(), article => copy rows.row(article))
}

test "a plain reader, which goes from start to end, agrees with each lookup" (
  rows: List<List<u8>>,
  seed: u64?,
) {
  graph = any_graph(rows)
  sealed = packed_any_way(graph, seed)
  expect plain_reader.unpack(sealed).lists == lists_of(graph.lists)
  expect unpacked(sealed) == lists_of(graph.lists)
}

test "it agrees on an encyclopaedia too, and finds chains of three copies and no more" {
  graph = invent.encyclopaedia(10_000, 1)
  sealed = packed(graph, bisection.renumber(graph))
  plain = plain_reader.unpack(sealed)
  expect plain.lists == lists_of(graph.lists) and plain.longest_chain == 3
  expect unpacked(sealed) == lists_of(graph.lists)
}

test "a chain of four copies is refused" {
  expect unpacked(chained(4)) == [[0], [0], [0], [0]]
  expect unpacked(chained(5)) is none
}

// It has every part of the format.
fn sample() -> List<u8> {
  small_archive(List.filled_by(12, i => [u32(i / 5), 3, 5, 7, u32(8 + i % 4)]) + [[]])
}

fn sample_contents() -> List<u8> {
  sealed = sample()
  copy envelope.open(sealed)
}

// A forger can mend the checksum, and so may get other links, but never a crash or a broken list.
fn expect_harmless(forged: [u8]) {
  all = unpacked(forged) else return
  for links in all {
    expect links.all(link => link < all.size)
    for i in 1..links.size { expect links[i - 1] < links[i] }
  }
}

test "a forged archive is harmless, whichever bit is flipped" {
  for forged in forgeries(sample()) { expect_harmless(forged) }
}

test "a forged archive is harmless, whichever bytes are changed" (changes: List<(u8, u8)>) {
  var forged = sample_contents()
  for (from_end, byte) in changes { forged[forged.size - 1 - Int(from_end) % forged.size] = byte }
  expect_harmless(envelope.seal([], forged))
}

test "contents that are cut short or too long are refused, even under a good checksum" {
  contents = sample_contents()
  for size in 0..contents.size {
    expect open(envelope.seal(contents[..size], [])) fails :malformed
  }

  expect open(envelope.seal(contents, [0])) fails :malformed
}

test "huge counts in the header are refused before any memory is set aside" {
  var contents = sample_contents()
  contents.store_le32(0, each(u32(13), u32.max_value()))
  contents.store_le64(4, each(u64(1) << 56, u64.max_value()))
  expect open(envelope.seal([], contents)) fails :malformed
}

test "an archive that the first release made still opens" {
  expect unpacked(first_release) == lists_of(first_release_graph().lists)
}
