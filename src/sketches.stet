// Orders a group's articles by recursive bisection, as `parts` does, but many times faster, since
// it knows each one only by eight bytes. That's enough to bring near copies together.
//
// A split counts how many more articles have each byte on the left than on the right. It swaps
// pairs that would each find more of their own bytes on the other side.
import ./graph { Article }
import ./picks { Picks }

pub const lane_count = 8

// A byte from each of a list's first picks.
pub type Sketch = [u8; lane_count]

pub inline fn of(picked: Picks) -> Sketch {
  var sketch = [u8(0); lane_count]
  for lane in 0..lane_count { sketch[lane] = u8.wrap(picked[lane] >> 8) }
  sketch
}

// A byte can't tell apart the links of a much larger group.
pub const max_articles = 8192

pub const max_unsplit = 24

data Item { sketch: Sketch, article: Article }

// Space to work in. Use one for many groups, to save allocations.
pub type Sorter {
  items: List<Item> = [],
  unsorted: List<Item> = [],
  lead: [[i16; 256]; lane_count] = [[0; 256]; lane_count],  // of the left, by lane and byte
}

pub fn Sorter.new() -> Sorter { Sorter {} }

// `sketches` is indexed by article.
pub fn Sorter.reorder(edit self, sketches: [Sketch], edit articles: [Article]) {
  require articles.size <= max_articles

  if articles.size <= max_unsplit { return }
  @unsorted.clear()
  for article in articles { @unsorted.push(Item { sketch: sketches[article], article }) }
  @items.grow_to(articles.size, @unsorted[0])
  edit items = @items[..articles.size]

  // One pass of swaps is enough for each split, given this head start.
  sort_by_one_lane(@unsorted, edit items)
  split(edit items, edit @lead)
  for i, item in items { articles[i] = item.article }
}

// The first lane is the one that the groups were started from, so it says least about their parts.
const sorting_lane = 1

fn sort_by_one_lane(items: [Item], edit sorted: [Item]) {
  var places = [u16(0); 256], total = u16(0)
  for item in items { places[item.sketch[sorting_lane]] += 1 }
  for edit place in places { (place, total) = (total, total + place) }
  for item in items {
    edit place = places[item.sketch[sorting_lane]]
    sorted[place] = item
    place += 1
  }
}

simd fn split(edit items: [Item], edit lead: [[i16; 256]; lane_count]) {
  if items.size <= max_unsplit { return }
  half = items.size / 2
  for edit lane in lead { lane.fill(0) }
  for item in items[..half] { count(edit lead, item, 1) }
  for item in items[half..] { count(edit lead, item, -1) }

  // An article's own bytes give its side a lead of `lane_count`.
  var left = 0, right = half
  loop {
    while left < half and lead_for(lead, items[left]) >= lane_count { left += 1 }
    while right < items.size and lead_for(lead, items[right]) <= -lane_count { right += 1 }
    if left == half or right == items.size { break }
    count(edit lead, items[left], -2)
    count(edit lead, items[right], 2)
    items.swap(left, right)
    (left, right) = (left + 1, right + 1)
  }

  split(edit items[..half], edit lead)
  split(edit items[half..], edit lead)
}

inline fn count(edit lead: [[i16; 256]; lane_count], item: Item, change: i16) {
  for lane in 0..lane_count { lead[lane][item.sketch[lane]] += change }
}

inline fn lead_for(lead: [[i16; 256]; lane_count], item: Item) -> Int {
  var total = 0
  for lane in 0..lane_count { total += lead[lane][item.sketch[lane]] }
  total
}
