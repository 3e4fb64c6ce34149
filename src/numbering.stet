// New numbers for the articles, and the way back to their original ones.
//
// It's stored as the original number of each new one, in as few bits as the highest of them needs,
// and padded at the end to a whole byte.
import masks
import parallel
import cursor/low_bits { number_at }
import ./bits { Width, is_marked, mark }
import ./envelope { Damage }
import ./graph { Article, max_articles }

// `originals` is indexed by new number, and `new_numbers` by original number.
pub type Numbering {
  pub readonly originals: List<Article>,
  pub readonly new_numbers: List<Article>,
}
  // No two articles get the same new number, and each new number leads back to its own article.
  claim @new_numbers.size == @originals.size <= max_articles
  claim every number, original in @originals {
    original < @new_numbers.size and @new_numbers[original] == number
  }

// Numbers the articles in the order given. Returns none unless each is there exactly once.
pub fn Numbering.new(take order: List<Article>) -> Numbering? {
  new_numbers = try invert(try u32.of(order.size), number => order[number])
  Numbering { originals: order, new_numbers }
}

const unassigned: Article = max_articles

// Places that are far apart in memory are asked for this many steps before they're needed.
const lookahead = 48

inline fn invert(count: u32, original_of: fn(Article) -> Article) -> List<Article>? {
  var new_numbers = List.filled(count, unassigned)
  for number in 0..Int(count) {
    invariant every done in 0..number {
      original_of(u32(done)) < count and new_numbers[original_of(u32(done))] == done
    }

    invariant every article, given in new_numbers {
      given == unassigned or (given < number and original_of(given) == article)
    }

    if number + lookahead < count { new_numbers.prefetch(original_of(u32(number + lookahead))) }
    original = original_of(u32(number))
    if original >= count or new_numbers[original] != unassigned { return none }
    new_numbers[original] = u32(number)
  }

  new_numbers
}

fn width_for(count: u32) -> Width {
  claim count <= 1 << result

  if count == 0 { 0 } else { u64(count - 1).bit_width() }
}

pub fn stored_size(count: u32) -> Int { bits.bytes_for(Int(count) * width_for(count)) }

pub spec fn Numbering.is_stored_as(self, stored: [u8]) -> Bool {
  count = u32(@originals.size)
  stored.size == stored_size(count)
    and every number, original in @originals { entry(stored, count, number) == original }
}

pub fn Numbering.stored(self) -> List<u8> {
  claim @is_stored_as(result)

  width = width_for(u32(@originals.size))
  var writer = bits.Writer.new()
  for done, original in @originals {
    invariant writer.bit_count() == done * width
    invariant every number in 0..done { writer.number(number * width, width) == @originals[number] }

    writer.put(original, width)
  }

  writer.finish()
}

// The original number that a stored numbering has for a new one.
spec fn entry(stored: [u8], count: u32, number: Int) -> Int {
  opaque

  claim 0 <= result <= u32.max_value()

  number_at(stored, number * width_for(count), width_for(count))
}

spec fn has_article(stored: [u8], count: u32, article: Int) -> Bool {
  any number in 0..count { entry(stored, count, number) == article }
}

// A numbering in an archive. It's read where it lies.
pub type Table { stored: [u8], width: Width, pub readonly count: u32 }
  claim @width == width_for(@count)
  // Each article has just one new number, and each new number leads to an article.
  claim every article in 0..@count { has_article(@stored, @count, article) }

// Each of these has a bit for every article, so there shouldn't be too many.
const max_check_parts = 4
const numbers_per_step = 65536

pub fn Table.read(stored: [u8], count: u32) -> Table fails Damage {
  require stored.size == stored_size(count)

  claim succeeds == every article in 0..count { has_article(stored, count, article) }
  claim if succeeds { result.count == count and result.stored == stored }
  claim never panics

  // It's one-to-one if every article is there, since there's no room for any to be there twice.
  part_count = Int(count).ceil_div(numbers_per_step).clamp(1, max_check_parts)
  bounds = List.filled_by(part_count + 1, k => u32(Int(count) * k / part_count))
  parts =
    parallel.filled_by(part_count, k => articles_among(stored, count, bounds[k], bounds[k + 1]))
  if not cover_all(parts, count) { fail :malformed }
  Table { stored, width: width_for(count), count }
}

// Returns a bit for each article, which is set if its new number is from `first` up to `end`.
simd fn articles_among(stored: [u8], count: u32, first: Article, end: Article) -> List<u64> {
  claim result.size == Int(count).ceil_div(64)
  claim every article in 0..count {
    is_marked(result, article)
      == any number in first..end { entry(stored, count, number) == article }
  }

  var seen = List.filled(Int(count).ceil_div(64), u64(0))
  width = width_for(count)
  for number in Int(first)..Int(end) {
    original = bits.field(stored, u32(number), width)
    prove original == entry(stored, count, number)
    mark(edit seen, original)
  }

  seen
}

// Whether each article's bit is set in at least one part.
fn cover_all(parts: [List<u64>], count: u32) -> Bool {
  proved require every part in parts { part.size == Int(count).ceil_div(64) }
  claim result == every article in 0..count {
    any part in parts { is_marked(part, article) }
  }

  for i in 0..Int(count).ceil_div(64) {
    invariant every article in 0..min(64 * i, count) {
      any part in parts { is_marked(part, article) }
    }

    var word = u64(0)
    for done, part in parts {
      invariant every bit in 0..64 {
        has_bit(word, bit) == any k in 0..done { has_bit(parts[k][i], bit) }
      }

      word |= part[i]
    }

    missing = 64 * i + masks.first_set_bit(~word)
    if missing < min(64 * i + 64, count) {
      prove every part in parts { not is_marked(part, missing) }
      return false
    }
  }

  true
}

// The original number of a new one.
pub spec fn Table.article(self, number: Int) -> Article { u32(entry(@stored, @count, number)) }

// The new number of an article.
pub spec fn Table.number(self, article: Int) -> Int {
  opaque

  claim if 0 <= article < @count { 0 <= result < @count and @article(result) == article }

  range_list(0, @count).find_where(number => @article(number) == article) else 0
}

// Each new number leads to an article, and no two lead to the same one.
pub proof fn Table.is_one_to_one(self) {
  claim every number in 0..@count {
    @article(number) < @count and @number(@article(number)) == number
  }

  originals = range_list(0, @count).map(number => Int(@article(number)))
  prove every article in 0..@count { originals[@number(article)] == article }
  pigeonhole(range_list(0, @count), article => article, originals)
}

pub inline fn Table.original(self, number: Article) -> Article {
  claim result == @article(number)

  bits.field(@stored, number, @width)
}

// Replaces new numbers with the original ones.
pub simd fn Table.restore(self, edit links: [Article]) {
  claim links == (old links).map(link => @article(link))

  for i in 0..links.size {
    if i + lookahead < links.size { @stored.prefetch((Int(links[i + lookahead]) * @width) >> 3) }
    links[i] = @original(links[i])
  }
}

// Returns each article's new number.
pub simd fn Table.new_numbers(self) -> List<Article> {
  claim result.size == @count, every article, number in result { number == @number(article) }
  claim never panics

  proof @is_one_to_one()
  invert(@count, number => @original(number)) else panic("it was checked as it was read")
}

// A stored numbering reads back, and leads both ways as it did.
pub proof fn numbering_reads_back(numbering: Numbering, stored: [u8]) {
  require numbering.is_stored_as(stored)

  spec count = u32(numbering.originals.size)
  claim Table.read(stored, count) succeeds
  claim every number, original in numbering.originals {
    Table.read(stored, count).original(u32(number)) == original
  }

  claim Table.read(stored, count).new_numbers() == numbering.new_numbers

  pigeonhole_in_range(numbering.originals, original => Int(original), 0, count)
}
