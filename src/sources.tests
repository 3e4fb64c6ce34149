import ./samples { rows_of }

// Returns how far back each list's source is.
fn choose(rows: Rows, first: Article) -> List<u16> {
  var distances = List<u16>()
  spell_all(rows, first, spelling => distances.push(u16(spelling.distance)))
  distances
}

fn scattered(salt: Int) -> List<Article> { List.filled_by(8, i => u32(i * 100_000 + salt)) }

test "a list copies from the most similar one, however far back that is" {
  others = List.filled_by(3000, i => scattered(i + 10))
  half_alike = (scattered(0)[..4] + scattered(1)[4..]).sorted()
  distances = choose(rows_of([scattered(0), half_alike] + others + [scattered(0)]), 0)
  expect distances == [0, 1] + List.filled(3000, u16(0)) + [3002]
}

test "a list doesn't copy when gaps are cheaper" {
  expect choose(rows_of([[0, 1, 2, 3, 4, 5], [], [3]]), 0) == [0, 0, 0]
}

test "a short list doesn't copy from a huge one" {
  huge = List.filled_by(1000, i => u32(i * 100_000))
  expect choose(rows_of([copy huge[..90], copy huge[..8]]), 0) == [0, 1]
  expect choose(rows_of([huge, copy huge[..8]]), 0) == [0, 0]
}

fn longest_chain(distances: [u16]) -> Int {
  var longest = 0
  for list in 0..distances.size {
    var at = list, length = 0
    while distances[at] > 0 { (at, length) = (at - distances[at], length + 1) }
    longest = max(longest, length)
  }

  longest
}

test "chains stay short, even where each list is most like the one before" {
  sliding = List.filled_by(100, list => List.filled_by(20, i => u32((list + i) * 100_000)))
  expect longest_chain(choose(rows_of(sliding), 0)) == 3
}

type Few = u32 where it < 8

test "chains stay short for any lists" (sets: List<Set<Few>>) {
  lists = sets.map(set => set.map(n => u32(n) * 100_000).sorted())
  expect longest_chain(choose(rows_of(lists), 0)) <= 3
}
