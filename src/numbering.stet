// New numbers for the articles, and the way back to their original ones.
//
// It's stored as the original number of each new one, in as few bits as the highest of them needs,
// and padded at the end to a whole byte.
import parallel
import ./bits { Width }
import ./envelope { Damage }
import ./graph { Article, max_articles }

// `originals` is indexed by new number, and `new_numbers` by original number.
pub type Numbering {
  pub readonly originals: List<Article>,
  pub readonly new_numbers: List<Article>,
}
  // No two articles get the same new number, and each new number leads back to its own article.
  claim @new_numbers.size == @originals.size
  claim every number, original in @originals {
    original < @new_numbers.size and @new_numbers[original] == number
  }

// Numbers the articles in the order given. Returns none unless each is there exactly once.
pub fn Numbering.new(take order: List<Article>) -> Numbering? {
  new_numbers = try invert(try u32.of(order.size), number => order[number])
  Numbering { originals: order, new_numbers }
}

const unassigned: Article = max_articles

// Places that are far apart in memory are asked for this many steps before they're needed.
const lookahead = 48

inline fn invert(count: u32, original_of: fn(Article) -> Article) -> List<Article>? {
  var new_numbers = List.filled(count, unassigned)
  for number in 0..Int(count) {
    if number + lookahead < count { new_numbers.prefetch(original_of(u32(number + lookahead))) }
    original = original_of(u32(number))
    if original >= count or new_numbers[original] != unassigned { return none }
    new_numbers[original] = u32(number)
  }

  new_numbers
}

fn width_for(count: u32) -> Width {
  if count == 0 { 0 } else { u64(count - 1).bit_width() }
}

pub fn stored_size(count: u32) -> Int { bits.bytes_for(Int(count) * width_for(count)) }

pub fn Numbering.stored(self) -> List<u8> {
  width = width_for(u32(@originals.size))
  var writer = bits.Writer.new()
  for original in @originals { writer.put(original, width) }
  writer.finish()
}

// A numbering in an archive, which is known to be one-to-one. It's read where it lies.
pub type Table { stored: [u8], width: Width, count: u32 }

// Each of these has a bit for every article, so there shouldn't be too many.
const max_check_parts = 4
const numbers_per_step = 65536

pub fn Table.read(stored: [u8], count: u32) -> Table fails Damage {
  require stored.size == stored_size(count)

  // It's one-to-one if every article is there, since there's no room for any to be there twice.
  table = Table { stored, width: width_for(count), count }
  seen = parallel.fold(
    Int(count).ceil_div(numbers_per_step),
    max_check_parts,
    List<u64>(),
    (edit seen, step) => table.mark(step * numbers_per_step, edit seen),
    (edit seen, take more) => {
      seen.grow_to(more.size, 0)
      for i, word in more { seen[i] |= word }
    },
  )

  if seen.sum(word => word.count_ones()) != count { fail :malformed }
  table
}

simd fn Table.mark(self, first: Int, edit seen: List<u64>) fails Damage {
  seen.grow_to(Int(@count).ceil_div(64), 0)
  edit words = seen[..]
  var highest = u32(0)
  @each_original(u32(first), u32(min(first + numbers_per_step, @count)), (_, original) => {
    highest = max(highest, original)
    if edit words.get(original >> 6) is some(word) { word |= u64(1) << (original & 63) }
  })

  if highest >= @count { fail :malformed }
}

// Passes each new number from `first` up to `end` to `visit`, with its original.
pub inline fn Table.each_original(self, first: Article, end: Article, visit: fn(Article, Article)) {
  var position = Int(first) * @width
  for number in first..end {
    visit(u32(number), bits.lowest(bits.peek(@stored, position), @width))
    position += @width
  }
}

pub inline fn Table.original(self, number: Article) -> Article {
  bits.field(@stored, number, @width)
}

// Replaces new numbers with the original ones.
pub simd fn Table.restore(self, edit links: [Article]) {
  for i in 0..links.size {
    if i + lookahead < links.size { @stored.prefetch((Int(links[i + lookahead]) * @width) >> 3) }
    links[i] = @original(links[i])
  }
}

// Returns each article's new number.
pub simd fn Table.new_numbers(self) -> List<Article> {
  invert(@count, number => @original(number)) else panic("it was checked as it was read")
}
