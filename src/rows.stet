// Many short lists of numbers, kept end to end: four bytes for each item and eight for each row.

// Row i is items[starts[i]..starts[i + 1]]. Any items past the last start belong to a row that's
// still being added.
pub data Rows { starts: List<Int> = [0], items: List<u32> = [] } where starts.size >= 1

pub inline fn Rows.count(self) -> Size { @starts.size - 1 }

pub inline fn Rows.row(self, i: Int) -> edit [u32] { @items[@starts[i]..@starts[i + 1]] }

// Makes a row of the items that have been pushed since the last row.
pub inline fn Rows.end_row(edit self) { @starts.push(@items.size) }

// Adds another's rows after these.
pub fn Rows.append(edit self, other: Rows) {
  offset = @items.size
  for start in other.starts[1..] { @starts.push(offset + start) }
  @items.extend(other.items)
}
