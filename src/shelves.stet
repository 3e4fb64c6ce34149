// Lists that have been unpacked and are waiting to be printed, in as few bytes a link as will do.
//
// There's a shelf for each segment of the archive, and a list's *place* is its shelf's number times
// `lists_per_segment`, plus its position there.
import ./archive { lists_per_segment }
import ./rows { Rows }

type LinkSize = Int where 1 <= it <= 4

// A link is stored and loaded as four bytes, so there are three spare at the end. `starts` counts
// links.
pub type Shelf { starts: List<u32>, bytes: List<u8>, link_size: LinkSize }

pub const max_links = u32.max_value()

pub simd fn Shelf.of(rows: Rows, article_count: u32) -> Shelf {
  link_size = max(u64(article_count).bit_width().ceil_div(8), 1)
  var bytes = List.filled(rows.items.size * link_size + 3, u8(0))
  for i, link in rows.items { bytes.store_le32(i * link_size, link) }
  Shelf { starts: rows.starts.map(start => u32(start)), bytes, link_size }
}

// The lists at `places`, in that order.
pub data Shelves { shelves: List<Shelf>, places: List<u32> }

pub fn Shelves.count(self) -> Size { @places.size }

// The lists are far apart in memory, so each is asked for this many steps before it's needed.
const lookahead = 12

// Returns the lists from `first` up to `end`.
pub simd fn Shelves.range(self, first: Int, end: Int) -> Rows {
  places = @places[first..end]
  for place in places { @shelf_at(place).starts.prefetch(place % lists_per_segment) }

  var sources = List.filled(places.size, 0), starts = List.filled(places.size + 1, 0)
  for i, place in places {
    shelf = @shelf_at(place)
    position = place % lists_per_segment
    sources[i] = Int(shelf.starts[position]) * shelf.link_size
    starts[i + 1] = starts[i] + (shelf.starts[position + 1] - shelf.starts[position])
  }

  var items = List.filled(starts[places.size], u32(0))
  for i, place in places {
    if places.get(i + lookahead) is some(later) {
      for line in 0..3 {
        @shelf_at(later).bytes.prefetch(sources[i + lookahead] + 64 * line)
      }
    }

    shelf = @shelf_at(place)
    mask = u32.max_value() >> (32 - 8 * shelf.link_size)
    var at = sources[i]
    for edit link in items[starts[i]..starts[i + 1]] {
      link = shelf.bytes.load_le32(at) & mask
      at += shelf.link_size
    }
  }

  Rows { starts, items }
}

inline fn Shelves.shelf_at(self, place: u32) -> read Shelf { @shelves[place / lists_per_segment] }
