import ./bits
import ./codes { Encoder, Tally }

// Returns the runs and the leftovers. The padding is the links themselves, to be sure it's ignored.
fn compared(links: [Article], source: [Article]) -> (List<u32>, List<Article>) {
  if source.is_empty() { return ([], copy links) }
  var difference = Difference.new()
  difference.compare(links, source + links + List.filled(block_size, 0), source.size)
  (copy difference.runs_used(), copy difference.leftovers_used())
}

fn spelling(
  article: Article,
  links: [Article],
  distance: u32,
  source: [Article],
) -> List<(Context, u32)> {
  (runs, leftovers) = compared(links, source)
  var numbers = List<(Context, u32)>()
  _ = Spelling { article, distance, runs, leftovers }.each_number((context, number) => {
    numbers.push((context, number))
  })

  numbers
}

// Codes the numbers, and reads them as the list of an article.
fn read_back(
  numbers: [(Context, u32)],
  article: Article,
  source: [Article],
  article_count: u32,
) -> List<Article> {
  var tally = Tally.new(), writer = bits.Writer.new()
  for (context, number) in numbers { tally.add(context, number) }
  encoder = Encoder.fitted_to(tally)
  for (context, number) in numbers { encoder.put(edit writer, context, number) }
  whole = Cursor { at: 0, end: writer.bit_count() }
  bytes = writer.finish()
  stored = encoder.stored()
  (decoder, _) = Decoder.read(stored)
  stream = Stream { bytes, decoder, article_count }

  var reader = Reader { links: copy source, size: source.size }
  head = stream.read_head(article, whole) else return []
  reader.read(stream, head, Place { start: 0, end: source.size })
  var links = copy reader.finish()[source.size..]
  sort(edit links)
  links
}

test "the spelling, worked by hand" {
  // It copies 1 and 2, skips 3, copies 9 and skips the rest. That leaves 7, 5, and then 10 and 14.
  numbers = spelling(10, [1, 2, 5, 7, 9, 10, 14], 4, [1, 2, 3, 9, 11, 12])
  expect numbers.map(pair => pair.1) == [4, 3, 2, 0, 0, 2, 2, 1, 0, 3]
  expect spelling(10, [1, 2], 1, [1, 2]).map(pair => pair.1) == [1, 0, 0]
  expect spelling(10, [], 0, []) == []
}

type Small = u32 where it < 12

test "what's spelled reads back the same" (article: Small, links: Set<Small>, source: Set<Small>) {
  wanted: List<Article> = links.map(n => u32(n)).sorted()
  offered: List<Article> = if article > 0 { source.map(n => u32(n)).sorted() } else { [] }
  numbers = spelling(article, wanted, min(article, 1), offered)
  expect read_back(numbers, article, offered, 12) == wanted
}

test "runs longer than a short one read back" {
  source = List.filled_by(100, i => u32(i))
  skipped = each(1, 8, 9, 28, 29)
  wanted = source.filter(link => link % 37 >= skipped)
  expect read_back(spelling(100, wanted, 1, source), 100, source, 101) == wanted
}

test "the highest article and the widest gaps read back" {
  last = u32.max_value() - 1
  article = each(u32(0), 1, last)
  expect read_back(spelling(article, [0, last], 0, []), article, [], last + 1) == [0, last]
}

test "a list that makes no sense is refused" {
  // The source is before the first article.
  expect read_back(spelling(3, [1], 4, [1]), 3, [1], 9) fails :malformed

  // A run is longer than the source.
  expect read_back(spelling(3, [1, 2], 1, [1, 2, 3]), 3, [1], 9) fails :malformed

  // A link is below 0, or past the last article.
  expect read_back(spelling(3, [0], 0, []), 2, [], 9) fails :malformed
  expect read_back(spelling(3, [9], 0, []), 3, [], 9) fails :malformed

  // A link is both copied and left over.
  expect read_back(spelling(3, [1, 2], 1, [1]), 3, [2], 9) fails :malformed
}

// The plain version, which walks down both lists together.
fn plain_compare(links: [Article], source: [Article]) -> (List<u32>, List<Article>) {
  var runs = List<u32>(), leftovers = List<Article>(), next = 0, run = u32(0), is_copying = true
  for offered in source {
    while next < links.size and links[next] < offered {
      leftovers.push(links[next])
      next += 1
    }

    is_wanted = next < links.size and links[next] == offered
    next += Int(is_wanted)
    if is_wanted != is_copying {
      runs.push(run)
      (run, is_copying) = (0, is_wanted)
    }

    run += 1
  }

  leftovers.extend(links[next..])
  (runs, leftovers)
}

// Each digit says whether a number is in the list, in its source, in both or in neither.
test "comparing by blocks agrees with the plain version, for lists of any length" (
  digits: [u8; 40],
  count: u8,
) {
  var links = List<Article>(), source = List<Article>()
  for number in 0..min(Int(count), 160) {
    digit = digits[number / 4] >> (number % 4 * 2)
    if digit & 1 == 0 { links.push(u32(number)) }
    if digit & 2 == 0 { source.push(u32(number)) }
    expect compared(links, source) == plain_compare(links, source)
  }
}
