// New numbers for the articles, and the way back to their original ones.
//
// It's stored as the original number of each new one, in as few bits as the highest of them needs,
// and padded at the end to a whole byte.
import ./bits { Width }
import ./envelope { Damage }
import ./graph { Article, max_articles }

// `originals` is indexed by new number, and `new_numbers` by original number.
pub type Numbering {
  pub readonly originals: List<Article>,
  pub readonly new_numbers: List<Article>,
}
  // No two articles get the same new number, and each new number leads back to its own article.
  claim @new_numbers.size == @originals.size
  claim every number, original in @originals {
    original < @new_numbers.size and @new_numbers[original] == number
  }

// Numbers the articles in the order given. Returns none unless each is there exactly once.
pub fn Numbering.new(take order: List<Article>) -> Numbering? {
  new_numbers = try invert(try u32.of(order.size), number => order[number])
  Numbering { originals: order, new_numbers }
}

const unassigned: Article = max_articles

inline fn invert(count: u32, original_of: fn(Article) -> Article) -> List<Article>? {
  var new_numbers = List.filled(count, unassigned)
  for number in 0..Int(count) {
    original = original_of(u32(number))
    if original >= count or new_numbers[original] != unassigned { return none }
    new_numbers[original] = u32(number)
  }

  new_numbers
}

fn width_for(count: u32) -> Width {
  if count == 0 { 0 } else { u64(count - 1).bit_width() }
}

pub fn stored_size(count: u32) -> Int { bits.bytes_for(Int(count) * width_for(count)) }

pub fn Numbering.stored(self) -> List<u8> {
  width = width_for(u32(@originals.size))
  var writer = bits.Writer.new()
  for original in @originals { writer.put(original, width) }
  writer.finish()
}

// A numbering in an archive. The original numbers are read where they lie, and only the other
// direction takes memory of its own.
pub type Table { stored: [u8], width: Width, new_numbers: List<Article> }

pub fn Table.read(stored: [u8], count: u32) -> Table fails Damage {
  require stored.size == stored_size(count)

  width = width_for(count)
  new_numbers = invert(count, number => bits.field(stored, number, width)) else fail :malformed
  Table { stored, width, new_numbers }
}

pub inline fn Table.new_number(self, original: Article) -> Article { @new_numbers[original] }

pub inline fn Table.original(self, number: Article) -> Article {
  bits.field(@stored, number, @width)
}
