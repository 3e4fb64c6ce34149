// Chooses the earlier list that each list copies from.
//
// A hash table remembers the last list that picked each link (picks.stet). A list's own picks lead
// to a few candidates, and only the one that agrees with it in most lanes is tried. So looking back
// over thousands of lists costs no more than looking back over ten.
import masks
import ./archive { max_copies }
import ./graph { Article }
import ./lists { Difference, Spelling }
import ./picks { lane_count }
import ./rows { Rows }

pub const max_lists = 0xffff

// Deep in a chain, a list is of less use to later ones. This is what each step down is charged.
const bits_per_copy = 4

// The codes aren't known yet, so this is a guess.
const bits_per_run = 3

// This many of a list's picks are looked up in the table, and all of them are compared.
const probe_count = 8

// A list's position plus 1, so that 0 can stand for none.
type Ticket = u16

// Sixteen bits of each of a list's picks.
type Keys = [u16; lane_count]

// From the top, an entry has 14 more bits of the pick than its slot shows, 2 for how many more
// copies the list's chain has room for, and its ticket. So of two alike, the higher is the better.
type Entry = u32
const tag_mask: Entry = 0xfffc_0000
const room_shift = 16

// Passes the spelling of each list to `visit`. They belong to consecutive articles, starting with
// `first`.
pub inline fn spell_all(take rows: Rows, first: Article, visit: fn(Spelling)) {
  padded = pad(rows)
  var search = Search.new(padded)
  for list in 0..padded.count() {
    distance = search.choose(list)
    leftovers = if distance == 0 { padded.row(list) } else { search.difference.leftovers_used() }
    visit(Spelling {
      article: first + u32(list),
      distance,
      runs: search.difference.runs_used(),
      leftovers,
    })
  }
}

fn pad(take rows: Rows) -> Rows {
  var padded = rows
  padded.items.grow_by(lists.block_size, 0)
  padded
}

type Search {
  rows: read Rows,
  latest: List<Entry>,  // by slot
  keys: List<Keys>,     // by ticket
  difference: Difference = Difference.new(),
} where latest.size == 1 << 16

fn Search.new(padded: read Rows) -> Search {
  require padded.count() <= max_lists

  Search {
    rows: padded,
    latest: List.filled(1 << 16, 0),
    keys: List.filled(padded.count() + 1, [0; lane_count]),
  }
}

// Returns how far back a list's source is, or 0 if it's better off without one. If it has one,
// `difference` is left with how they differ. It has to be called for each list in turn.
simd fn Search.choose(edit self, list: Size) -> u32 {
  links = @rows.row(list)
  if links.is_empty() { return 0 }

  picked = picks.of(links)
  var keys = [u16(0); lane_count], slots = [u16(0); probe_count], tags = [Entry(0); probe_count]
  for lane in 0..lane_count { keys[lane] = u16.wrap(picked[lane] >> 12) }
  for lane in 0..probe_count {
    slots[lane] = u16.wrap(picked[lane])
    tags[lane] = (picked[lane] <<% 2) & tag_mask
  }

  ticket = u16(list + 1)
  var distance = u32(0), room = u32(max_copies)
  if @likeliest(slots, tags, keys) is some(entry) and @is_worth_copying(ticket, entry) {
    (distance, room) = (u32(ticket - u16.wrap(entry)), (entry >> room_shift) - 1)
  }

  if room > 0 {
    @keys[ticket] = keys
    for lane in 0..probe_count {
      @latest[slots[lane]] = tags[lane] | (room << room_shift) | ticket
    }
  }

  distance
}

// Returns the entry, without its tag, of the candidate that agrees in most lanes. A step down a
// chain counts as half a lane.
inline fn Search.likeliest(
  self,
  slots: [u16; probe_count],
  tags: [Entry; probe_count],
  keys: Keys,
) -> Entry? {
  var entries = [Entry(0); probe_count], is_found = false
  for lane in 0..probe_count {
    entries[lane] = @latest[slots[lane]] ^ tags[lane]
    is_found = is_found | (entries[lane] & tag_mask == 0)
  }

  if not is_found { return none }
  var best = u64(0)
  for tagged in entries {
    entry = tagged & ~tag_mask
    theirs = @keys[u16.wrap(entry)]
    agreed = masks.bitmask_x16(lane => theirs[lane] == keys[lane]).count_ones()
    best = max(best, (((u64(agreed) << (room_shift + 1)) + entry) << 32) | entry)
  }

  if u32.wrap(best) == 0 { none } else { u32.wrap(best) }
}

inline fn Search.is_worth_copying(edit self, ticket: Ticket, entry: Entry) -> Bool {
  source = u16.wrap(entry)
  links = @rows.row(ticket - 1)
  size = @rows.row(source - 1).size
  if size > longest_source(links.size) { return false }
  @difference.compare(links, @rows.items[@rows.starts[source - 1]..], size)
  @difference.gap_bits_saved
    > 2
      + u64(ticket - source).bit_width()
      + bits_per_run * @difference.runs_used().size
      + bits_per_copy * (max_copies - Int(entry >> room_shift))
}

// Trying a source takes time in proportion to its size, and so does every lookup that goes through
// it. Without a limit, one article that lists all the others would slow down thousands.
fn longest_source(link_count: Size) -> Int { 4 * link_count + 64 }
