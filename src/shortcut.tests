import random
import system { FakeDisk }
import ./graph { Graph }
import ./rows { Rows }
import ./samples {
  Transcript, all_rows, any_graph, forgeries, graph_of, looked_up, packed, packed_any_way, rows_of,
  shuffled, small_archive, with_bit_flipped,
}

with Fs, Disk, FileInfo, FileControl = FakeDisk.new()

fn collected() -> Rows? {
  lists = (try collect("archive", article_count => Transcript { article_count })).lists.sorted()
  expect lists.map(list => list.0) == List.filled_by(lists.size, article => u32(article))
  rows_of(lists.map(list => list.1))
}

// It expects the same outcome from collecting the lists, and from looking up every article that the
// header speaks of.
fn unpacked(sealed: [u8]) -> Rows? {
  io.save("archive", sealed)
  all = unpack("archive").map(found => all_rows(found))
  count = min(sealed.le32(envelope.header_size) else 0, 50)
  first_few = look_up("archive", List.filled_by(count, article => article))
  if count < 50 { expect first_few.map(found => all_rows(found)) == all }
  expect (first_few is none) == (all is none)
  expect collected() == all
  all
}

test "it unpacks any graph, and looks up any of its articles in any order" (
  rows: List<List<u8>>,
  seed: u64?,
  picks: List<u8>,
) {
  graph = any_graph(rows)
  expect unpacked(packed_any_way(graph, seed)) == graph.lists
  expect look_up("archive", [rows.size]) is none and look_up("archive", [-1]) is none
  if rows.is_empty() { return }

  chosen = picks.map(pick => Int(pick) % rows.size)
  expect look_up("archive", chosen).map(found => all_rows(found))
    == graph.lists.gather(chosen.map(article => u32(article)))
}

// Its three segments meet in the middle of a byte, and the second has no links.
fn three_segments() -> Graph {
  count = 2 * archive.lists_per_segment + 3
  graph_of(List.filled_by(count, i => if i < 2 or i >= count - 2 {
    [1, u32(i + 2) % 7 + 2]
  } else {
    List<u32>()
  }))
}

test "it unpacks several segments, and notices a change in any of them" {
  set_time_limit(120s)
  graph = three_segments()
  sealed = packed(graph, none)
  opened = archive.open(sealed)
  (front, lists) = (opened.front, opened.lists.bytes)
  expect front.segment_start(1) == front.segment_start(2) and front.segment_start(1) % 8 != 0
  expect unpacked(sealed) == graph.lists
  last = graph.article_count() - 1
  expect look_up("archive", [last, 9, 0]).map(found => all_rows(found))
    == graph.lists.gather([u32(last), 9, 0])

  for at in sealed.size - 8 - lists.size..sealed.size - 8 {
    var damaged = copy sealed
    damaged[at] ^= 0x10
    expect unpacked(damaged) is none
  }
}

// The claims would allow it to give up on every archive, so this shows that it doesn't.
test "it answers for a renumbered archive of several segments, with lists at their edges" {
  set_time_limit(120s)
  count = archive.lists_per_segment + 40
  numbering = shuffled(count, 1)
  graph = graph_of(List.filled_by(count, article => {
    list = numbering.new_numbers[article]
    if list < 20 or list > count - 60 {
      [u32(article), u32((article + 9) % count)]
    } else {
      List<u32>()
    }
  }))

  expect unpacked(packed(graph, numbering)) == graph.lists
  chosen = numbering.originals[count - 45..] + numbering.originals[..3] + [numbering.originals[0]]
  found = look_up("archive", chosen.map(article => Int(article)))
  expect found.map(it => all_rows(it)) == graph.lists.gather(chosen)
}

// It has three segments, and the first few articles each have so many links, a few bits apart.
fn top_heavy(linking_count: Size, link_count: Size) -> List<u8> {
  var rng = random.new(1)
  lists = List.filled_by(3 * lists_per_segment, article => {
    size = if article < linking_count { link_count } else { 0 }
    List.filled_by(size, i => u32(16 * i + rng.below(16)))
  })

  packed(graph_of(lists), none)
}

test "it leaves a segment of millions of links to be looked up in turn" {
  set_time_limit(120s)
  io.save("archive", top_heavy(300, 3000))
  expect unpack("archive") is not none
  io.save("archive", top_heavy(1500, 3000))
  expect unpack("archive") is none
}

// Every article links to the same few, so each list is a copy.
fn all_alike(segments: Size, link_count: Size) -> List<u8> {
  links = List.filled_by(link_count, i => u32(i))
  packed(graph_of(List.filled(segments * lists_per_segment, links)), none)
}

test "it leaves links that dwarf their archive to be looked up, though no segment has many" {
  set_time_limit(120s)
  io.save("archive", all_alike(3, 10))
  expect unpack("archive") is not none
  io.save("archive", all_alike(3, 60))
  expect unpack("archive") is none
}

test "it gives nothing for an archive that's cut short, too long or has any bit flipped" {
  sealed = small_archive()
  for size in 0..sealed.size { expect unpacked(sealed[..size]) is none }
  expect unpacked(sealed + [0]) is none
  for bit in 0..sealed.size * 8 { expect unpacked(with_bit_flipped(sealed, bit)) is none }
}

test "whatever it makes of a forged archive, the plain version makes the same" {
  for forged in forgeries(small_archive()) {
    if unpacked(forged) is some(rows) { expect looked_up(forged) == rows }
  }
}

// It flips some bits of one byte in one read, as a failing disk might. The read is the one that
// gets `size` bytes from `start`.
type Misreading { start: Int, size: Int, position: Int, flips: u8 }

Misreading is Disk {
  fn read_at(self, file: system.OpenFile, at: Int, edit into: [u8]) -> Disk.read_at {
    outcome = Disk.read_at(file, at, edit into)
    if at == @start and outcome == :ok(@size) { into[@position] ^= @flips }
    outcome
  }

  forward open, open_like, open_to_change, open_above, save_target, draft, draft_in_turn
  forward draft_like, create_to_replace, publish, copy_range, read_at_yielding, write_at, sync
  forward sync_yielding, resize, reserve, truncate_and_reopen, size, stat_file, lock, is_locked
  forward sync_parent, unlink, keep_open, free_space, close, real_path
}

test "a misread byte that two segments share gives no wrong link" {
  set_time_limit(120s)
  last = archive.lists_per_segment
  graph = graph_of(List.filled_by(last + 1, i => if i % last == 0 { [700] } else { List<u32>() }))
  sealed = packed(graph, none)
  opened = archive.open(sealed)
  edge = opened.front.segment_start(1)
  expect edge % 8 != 0

  io.save("archive", sealed)
  (size, flips) = (opened.lists.bytes.size, u8(1) << (edge % 8 - 1))
  with Disk = Misreading { start: sealed.size - 8 - size, size, position: edge / 8, flips } {
    expect unpack("archive") is none
    expect collected() is none
  }
}

// The claims suppose that all the reads of a file agree, so this tries what happens if they don't.
test "whichever read has a wrong bit, the links are right or there are none" {
  set_time_limit(120s)
  (edge, count) = (archive.lists_per_segment, 2 * archive.lists_per_segment + 1)
  linked: List<Int> = each([0, edge, count - 1], [0, count - 1])
  graph = graph_of(List.filled_by(count, i => if linked.has(i) { [700] } else { List<u32>() }))
  io.save("archive", packed(graph, none))
  expect unpack("archive") is not none

  reads = Disk.read_at.calls.filter_map(call => {
    if call.result is :ok(size) { (call.args.at, size) } else { none }
  })

  expect reads.size >= segment_count(count)
  for (start, size) in reads {
    // That's all of each segment, and both ends of a longer read.
    for bit in 0..8 * size {
      if 16 <= bit / 8 < size - 2 { continue }
      with Disk = Misreading { start, size, position: bit / 8, flips: u8(1) << (bit % 8) } {
        if unpack("archive") is some(found) { expect all_rows(found) == graph.lists }
        if collected() is some(rows) { expect rows == graph.lists }
        if look_up("archive", linked) is some(found) {
          expect all_rows(found) == graph.lists.gather(linked.map(i => u32(i)))
        }
      }
    }
  }
}
