// Spells the lines of a listing, such as `7: 2 40 41`.
//
// A number's digits are looked up four at a time, stored as one word and stepped over by their
// count. So no branch depends on how long a number is.
import ./graph { Article }
import ./rows { Rows }

// A number from here on has too many digits to fit in a word.
const too_long = 100_000_000

pub const links_per_chunk = 65536

// Returns a line for each article, with its row of `links`.
pub simd fn lines(articles: [Article], links: Rows) -> List<u8> {
  require articles.size == links.count()

  // However long the lines are, and however often one comes, the output is never spelled at once.
  proved require links.count() <= 1 or links.items.size <= links_per_chunk

  highest = max(articles.max() else 0, links.items.max() else 0)
  if highest >= too_long { return plain_lines(articles, links) }

  widest = u64(max(highest, 1)).ilog10() + 1
  var text = List.filled((widest + 2) * articles.size + (widest + 1) * links.items.size + 8, u8(0))
  var at: Size = 0
  for i in 0..articles.size {
    at = put(edit text, at, articles[i])
    text[at] = ':'
    at += 1
    for target in links.row(i) {
      text[at] = ' '
      at = put(edit text, at + 1, target)
    }

    text[at] = '\n'
    at += 1
  }

  text.truncate(at)
  text
}

// The four digits of each number below 10,000, in a byte each.
const digit_groups: List<u32> = List.filled_by(10_000, n => {
  u32((n / 1000) | ((n / 100 % 10) << 8) | ((n / 10 % 10) << 16) | ((n % 10) << 24))
})

// Returns where the number ends.
inline fn put(edit text: [u8], at: Size, number: u32) -> Size {
  digits = u64(digit_groups[number / 10_000]) | (u64(digit_groups[number % 10_000]) << 32)
  zeros = (digits | (1 << 56)).trailing_zeros() >> 3
  text.store_le64(at, (digits | 0x3030_3030_3030_3030) >> (8 * zeros))
  at + 8 - zeros
}

fn plain_lines(articles: [Article], links: Rows) -> List<u8> {
  var text = List<u8>()
  for i, article in articles {
    text.extend_number(article, 10)
    text.push(':')
    for target in links.row(i) {
      text.push(' ')
      text.extend_number(target, 10)
    }

    text.push('\n')
  }

  text
}
