// Unpacks all the lists of a segment at once, which is quicker than looking up each of them.
part of archive

// Returns the links of each list of a segment, as a lookup would give them, but reads each list
// only once. Returns none if one has its source in another segment, or there are over `max_links`
// in all.
pub simd fn Front.unpack_segment(self, window: Window, segment: Size, max_links: Size) -> Rows?
    fails Damage {
  require segment < segment_count(@article_count)

  claim if succeeds and result is some(rows) {
    @has_segment(window, segment, rows) and rows.items.size <= max_links
  }

  claim never panics

  // It refuses a list that's more than three copies from one with no source, as a lookup does.
  claim if succeeds and result is some(rows) {
    every i in 0..rows.count() { @copies_behind(window, list_in(segment, i)) <= 3 }
  } by {
    @copies_are_limited(window, list_in(segment, i), max_copies)
  }

  first = u32(segment * lists_per_segment)
  count = min(@article_count - first, lists_per_segment)
  var rows = try @read_lists(window, first, count, max_links)
  spec as_read = rows
  @restore(edit rows.items)
  prove every i in 0..count { rows.at(i) == as_read.at(i).map(link => @article(link)) }
  spec restored = rows
  sort_rows(edit rows)
  prove every i in 0..count { @gives(window, first + i, rows.at(i)) } by {
    @order_read_is_ignored(window, u32(first + i), as_read.at(i))
  }

  rows
}

// Returns the links of consecutive lists, by their new numbers and in no particular order.
inline fn Front.read_lists(
  self,
  window: Window,
  first: Article,
  count: u32,
  max_links: Size,
) -> Rows? fails Damage {
  proved require first + count <= @article_count
  claim if succeeds and result is some(rows) {
    rows.is_tidy()
      and rows.count() == count
      and rows.items.size <= max_links
      and every i in 0..count {
        @links_as_read(window, u32(first + i), max_copies) returns links
          and is_permutation(rows.at(i), links)
      }
  }

  claim never panics

  offsets = @index.offsets(first, count)
  prove every i in 0..count + 1 { offsets[0] <= offsets[i] }
  stream = @stream(window)
  var reader = lists.Reader.new(min((offsets[count] - offsets[0]) / 5, max_links))
  var starts = List.filled(Int(count) + 1, 0)
  var copies = List.filled(count, u8(0)), is_sorted = List.filled(count, true)
  for i in 0..Int(count) {
    invariant starts.size == count + 1, copies.size == count, is_sorted.size == count
    invariant divides(starts[..i + 1], reader.end()), reader.end() <= max_links
    invariant every j in 0..i {
      @has_read(window, first + j, copies[j], is_sorted[j], row_in(starts, reader.all(), j))
    }

    list = first + u32(i)
    var copy_count = u8(0)
    spec start = reader.end()
    if stream.read_head(list, window.cursor(offsets[i], offsets[i + 1])) is some(head) {
      prove @is_head(window, list, head)
      var place = Place { start: 0, end: 0 }
      if head.distance > 0 {
        source = try Size.of(i - head.distance)
        if copies[source] == max_copies { fail :malformed }
        prove starts[..i + 1][source] <= starts[..i + 1][source + 1] <= reader.end(),
          starts[source] >= 0
        place = Place { start: starts[source], end: starts[source + 1] }
        spec unsorted = reader.all()
        if not is_sorted[source] { lists.sort(edit reader.links_at(place)) }
        proof other_rows_stay(starts, i, unsorted, reader.all(), source)
        (copy_count, is_sorted[source]) = (copies[source] + 1, true)
        prove @has_read(
          window,
          first + source,
          copies[source],
          true,
          reader.all()[place.start..place.end],
        )
        prove every j in 0..i {
          @has_read(window, first + j, copies[j], is_sorted[j], row_in(starts, reader.all(), j))
        }
      }

      proof @reads_from_source(window, head, copy_count)
      spec earlier = reader.all()
      reader.read(stream, head, place)
      proof other_rows_stay(starts, i, earlier, reader.all(), i)
      if reader.end() > max_links { return none }
    } else {
      proof { unfold @links_as_read(window, list, 0) }
    }

    prove @has_read(window, list, copy_count, false, reader.all()[start..])
    prove every j in 0..i {
      @has_read(window, first + j, copies[j], is_sorted[j], row_in(starts, reader.all(), j))
    }

    (starts[i + 1], copies[i], is_sorted[i]) = (reader.end(), copy_count, false)
  }

  prove every i in 0..count {
    @links_as_read(window, u32(first + i), max_copies) returns links
      and is_permutation(row_in(starts, reader.all(), i), links)
  } by {
    @more_copies_change_nothing(window, u32(first + i), copies[i], max_copies)
  }

  Rows { starts, items: reader.finish() }
}

inline fn sort_rows(edit rows: Rows) fails Damage {
  proved require rows.is_tidy()
  claim rows.starts == old rows.starts, rows.items.size == old rows.items.size
  claim if succeeds {
    every i in 0..rows.count() {
      lists.in_order((old rows).at(i)) returns sorted and rows.at(i) == sorted
    }
  }

  claim never panics

  for done in 0..rows.count() {
    invariant every i in done..rows.count() { rows.at(i) == (old rows).at(i) }

    lists.sort(edit rows.row(done))
  }
}
