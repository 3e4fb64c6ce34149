// Lists that have been unpacked and are waiting to be printed, in as few bytes a link as will do.
//
// There's a shelf for each segment of the archive, and a list's *place* is its shelf's number times
// `lists_per_segment`, plus its position there.
import ./archive { lists_per_segment }
import ./rows { RowSupplier, Rows, divides, row_in }

type LinkSize = Int where 1 <= it <= 4

// A link is stored and loaded as four bytes, so there are three spare at the end. `starts` counts
// links.
pub type Shelf {
  starts: List<u32>,
  bytes: List<u8>,
  link_size: LinkSize,
  pub readonly rows: ProofOnly<Rows>,
}
  claim @rows.is_tidy(), @starts.size == @rows.starts.size
  claim every i, start in @starts { start == @rows.starts[i] }
  claim @bytes.size == @rows.items.size * @link_size + 3
  claim every i, link in @rows.items { link_at(@bytes, i * @link_size, @link_size) == link }

spec fn link_at(bytes: [u8], at: Int, link_size: LinkSize) -> Int {
  opaque

  Int(bytes.get(at) else 0)
    + (if link_size > 1 { Int(bytes.get(at + 1) else 0) << 8 } else { 0 })
    + (if link_size > 2 { Int(bytes.get(at + 2) else 0) << 16 } else { 0 })
    + (if link_size > 3 { Int(bytes.get(at + 3) else 0) << 24 } else { 0 })
}

pub const max_shelf_links = u32.max_value()

pub simd fn Shelf.of(rows: Rows, article_count: u32) -> Shelf {
  proved require rows.is_tidy(), rows.items.size <= max_shelf_links
  proved require every i in 0..rows.count() {
    every link in rows.at(i) { link < article_count }
  }

  claim result.rows == rows
  claim never panics

  proof rows.items_are_below(article_count)
  link_size = max(u64(article_count).bit_width().ceil_div(8), 1)
  var bytes = List.filled(rows.items.size * link_size + 3, u8(0))
  for i, link in rows.items { store(edit bytes, i * link_size, link, link_size) }

  Shelf { starts: rows.starts.map(start => u32(start)), bytes, link_size, rows: proof_only(rows) }
}

inline fn store(edit bytes: [u8], at: Int, link: u32, link_size: LinkSize) {
  proved require 0 <= at <= bytes.size - 4, link < 1 << (8 * link_size)
  claim link_at(bytes, at, link_size) == link
  claim every earlier in 0..at - link_size + 1 {
    link_at(bytes, earlier, link_size) == link_at(old bytes, earlier, link_size)
  }

  bytes.store_le32(at, link)
}

inline fn load(bytes: [u8], at: Int, link_size: LinkSize) -> u32 {
  claim result == link_at(bytes, at, link_size)

  bytes.load_le32(at) & (u32.max_value() >> (32 - 8 * link_size))
}

// The lists at `places`, in that order.
pub data Shelves { shelves: List<Shelf>, places: List<u32> }

pub fn Shelves.count(self) -> Size { @places.size }

// How many links are held, for proofs.
pub spec fn Shelves.link_count(self) -> Int { @shelves.sum(shelf => shelf.rows.items.size) }

// One of the lists, for proofs.
pub spec fn Shelves.at(self, i: Int) -> [u32] {
  place = @places.get(i) else return []
  shelf = @shelves.get(place / lists_per_segment) else return []
  shelf.rows.at(place % lists_per_segment)
}

// The lists are far apart in memory, so each is asked for this many steps before it's needed.
const lookahead = 12

pub Shelves is RowSupplier {
  fn row_count(self) -> Size { @count() }

  simd fn rows_within(self, first: Int, end: Int, max_links: Size) -> Rows {
    claim result.count() == end - first
      or result.items.size + @at(first + result.count()).size > max_links
    claim every i in 0..result.count() { result.at(i) == @at(first + i) }

    places = @places[first..end]
    for place in places { @shelf_at(place).starts.prefetch(place % lists_per_segment) }

    var sources = List.filled(places.size, 0), starts = List.filled(places.size + 1, 0)
    for i, place in places {
      invariant divides(starts[..i + 1], starts[i])
      invariant every k in 0..i {
        @is_stored_at(first + k, sources[k], starts[k + 1] - starts[k])
      }

      shelf = @shelf_at(place)
      position = place % lists_per_segment
      sources[i] = Int(shelf.starts[position]) * shelf.link_size
      starts[i + 1] = starts[i] + (shelf.starts[position + 1] - shelf.starts[position])
    }

    count = starts.partition_point(start => start <= max_links) - 1
    starts.truncate(count + 1)
    var items = List.filled(starts[count], u32(0))
    for i, place in places[..count] {
      invariant every k in 0..i { row_in(starts, items, k) == @at(first + k) }

      if places.get(i + lookahead) is some(later) {
        for line in 0..3 {
          @shelf_at(later).bytes.prefetch(sources[i + lookahead] + 64 * line)
        }
      }

      @shelf_at(place).load_row(
        sources[i],
        edit items[starts[i]..starts[i + 1]],
        proof_only(place % lists_per_segment),
      )
    }

    Rows { starts, items }
  }
}

spec fn Shelves.is_stored_at(self, i: Int, source: Int, size: Int) -> Bool {
  @places.get(i) is some(place)
    and @shelves.get(place / lists_per_segment) is some(shelf)
    and shelf.has_row_at(place % lists_per_segment, source, size)
}

spec fn Shelf.has_row_at(self, row: Int, source: Int, size: Int) -> Bool {
  0 <= row < @starts.size - 1
    and source == @starts[row] * @link_size
    and size == @starts[row + 1] - @starts[row]
}

inline fn Shelf.load_row(self, source: Int, edit links: [u32], row: ProofOnly<Int>) {
  proved require @has_row_at(row, source, links.size)
  claim links == @rows.at(row)

  var at = source
  for i in 0..links.size {
    invariant at == (@starts[row] + i) * @link_size
    invariant every k in 0..i { links[k] == @rows.items[@starts[row] + k] }

    links[i] = load(@bytes, at, @link_size)
    at += @link_size
  }
}

inline fn Shelves.shelf_at(self, place: u32) -> read Shelf { @shelves[place / lists_per_segment] }
