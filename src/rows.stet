// Many short lists of numbers, kept end to end: four bytes for each item and eight for each row.
import sorted/numbers { sort_u32s }

// Row i is items[starts[i]..starts[i + 1]]. Any items past the last start belong to a row that's
// still being added.
pub data Rows { starts: List<Int> = [0], items: List<u32> = [] } where starts.size >= 1

pub inline fn Rows.count(self) -> Size { @starts.size - 1 }

pub inline fn Rows.row(self, i: Int) -> edit [u32] { @items[@starts[i]..@starts[i + 1]] }

// Whether each row begins where the one before it ends, and every item is in one.
pub spec fn Rows.is_tidy(self) -> Bool { divides(@starts, @items.size) }

pub spec fn divides(starts: [Int], size: Int) -> Bool {
  starts.first() == 0 and starts.last() == size and every j in 0..starts.size {
    every i in 0..j { starts[i] <= starts[j] }
  }
}

// A row, for proofs, which need a value for every i.
pub spec fn Rows.at(self, i: Int) -> [u32] { row_in(@starts, @items, i) }

pub spec fn row_in(starts: [Int], items: [u32], i: Int) -> [u32] {
  if 0 <= i < starts.size - 1 and 0 <= starts[i] <= starts[i + 1] <= items.size {
    items[starts[i]..starts[i + 1]]
  } else {
    []
  }
}

pub simd fn Rows.longest(self) -> Size {
  var longest = 0
  for i in 0..@count() { longest = max(longest, @starts[i + 1] - @starts[i]) }
  longest
}

// Makes a row of the items that have been pushed since the last row.
pub inline fn Rows.end_row(edit self) { @starts.push(@items.size) }

pub inline fn Rows.push(edit self, row: [u32]) {
  proved require @is_tidy()
  claim @is_tidy(), @count() == old @count() + 1, @at(old @count()) == row
  claim every i in 0..old @count() { @at(i) == (old self).at(i) }

  @items.extend(row)
  @end_row()
}

// Adds another's rows after these.
pub fn Rows.append(edit self, other: Rows) {
  offset = @items.size
  for start in other.starts[1..] { @starts.push(offset + start) }
  @items.extend(other.items)
}

// The copies below have room for this many more items, so that they can be padded where they are.
const spare_items = 64

// Returns a copy of the rows from `first` up to `end`.
pub fn Rows.range(self, first: Int, end: Int) -> Rows {
  offset = @starts[first]
  var items = List<u32>()
  items.reserve_exact(@starts[end] - offset + spare_items)
  items.extend(@items[offset..@starts[end]])
  Rows { starts: @starts[first..end + 1].map(start => start - offset), items }
}

// Something that has a sequence of rows, and can hand them over a few at a time.
pub trait RowSupplier {
  type Failure

  pure row_count(self) -> Size

  // Returns as many of the rows from `first` up to `end` as fit in `max_links`, which may be none.
  pure rows_within(self, first: Int, end: Int, max_links: Size) -> Rows fails Self.Failure
    require 0 <= first <= end <= @row_count()
    claim if succeeds {
      result.count() <= end - first and result.items.size <= max_links
    }
}

pub Rows is RowSupplier {
  fn row_count(self) -> Size { @count() }

  fn rows_within(self, first: Int, end: Int, max_links: Size) -> Rows {
    var reached = end
    while @starts[reached] - @starts[first] > max_links {
      invariant first <= reached <= end  // It's proved without this, but far more slowly.

      reached -= 1
    }

    @range(first, reached)
  }
}

// The rows and items that the loops below read are far apart in memory, so they're asked for this
// many steps before they're needed.
const rows_ahead = 12
const items_ahead = 64

// Returns a copy of these rows, in this order.
pub simd fn Rows.gather(self, chosen: [u32]) -> Rows {
  claim result.count() == chosen.size
  claim every i, row in chosen { result.at(i) == @at(row) }

  var sources = List.filled(chosen.size, 0), starts = List.filled(chosen.size + 1, 0), total = 0
  for i, row in chosen {
    invariant starts[0] == 0, starts[i] == total
    invariant every k in 0..i {
      chosen[k] < @count()
        and sources[k] == @starts[chosen[k]]
        and sources[k] + starts[k + 1] - starts[k] == @starts[chosen[k] + 1]
    }

    if chosen.get(i + 2 * rows_ahead) is some(later) { @starts.prefetch(later) }
    sources[i] = @starts[row]
    total += @starts[Int(row) + 1] - @starts[row]
    starts[i + 1] = total
  }

  var items = List<u32>()
  items.reserve_exact(total + spare_items)
  for i, source in sources {
    invariant items.size == starts[i]
    invariant every k in 0..i {
      0 <= starts[k] <= starts[k + 1] <= items.size and row_in(starts, items, k) == @at(chosen[k])
    }

    if sources.get(i + rows_ahead) is some(later) {
      for line in 0..3 { @items.prefetch(later + 16 * line) }
    }

    items.extend(@items[source..source + starts[i + 1] - starts[i]])
  }

  Rows { starts, items }
}

// Replaces each item with the table's entry for it, and sorts each row.
pub fn Rows.translate(edit self, table: [u32]) {
  edit items = @items[..]
  for i in 0..items.size {
    if i + items_ahead < items.size { table.prefetch(items[i + items_ahead]) }
    items[i] = table[items[i]]
  }

  for i in 0..@count() { sort_u32s(edit @row(i)) }
}

// Changing one of the first `count` rows, or adding another, leaves the rest as they were.
pub proof fn other_rows_stay(starts: [Int], count: Int, before: [u32], after: [u32], row: Int) {
  require 0 <= row <= count < starts.size, divides(starts[..count + 1], before.size)
  require 0 <= starts[row] <= before.size <= after.size,
    after[..starts[row]] == before[..starts[row]]
  require row == count
    or (0 <= starts[row + 1] <= before.size
      and after[starts[row + 1]..] == before[starts[row + 1]..])

  claim every i in 0..count {
    i == row or row_in(starts, after, i) == row_in(starts, before, i)
  }
}

// What's true of each row's items is true of them all.
pub proof fn Rows.items_are_below(self, limit: Int) {
  require @is_tidy()
  require every i in 0..@count() {
    every item in @at(i) { item < limit }
  }

  claim every item in @items { item < limit }

  prove every i in 0..@count() + 1 {
    every k in 0..@starts[i] { @items[k] < limit }
  }
}
