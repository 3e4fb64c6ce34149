// Parses a listing, which is a graph as text. There's a line for each article, in order from 0,
// such as `7: 2 40 41`. Blank lines are skipped.
import ./graph { Article, Graph, max_articles }
import ./line_reader { space_or_tab }
import ./rows { Rows }
import ./scanner

// What's wrong with a line of a listing.
pub table Mistake | message: LogLine {
  wrong_label     | "each line has to begin with its article's number and a colon, counting from 0"
  bad_link        | "each link has to be an article's number"
  too_many        | "there are more articles than 32 bits can number"
}

pub data BadLine { line_number: Int, mistake: Mistake }

BadLine is Shown {
  fn text(self) -> LogLine { "line {@line_number}: {@mistake.message}" }
}

// A *chunk* of consecutive lines, which were parsed without knowing how many came before. If
// there's a mistake, it's on the line after the `line_count` that were read.
pub type ParsedLines { first: FirstLine?, lists: Rows, line_count: Size, mistake: Mistake? }

// A chunk's first line that isn't blank.
data FirstLine { blanks_above: Size, label: Int? }

// `text` has one or more whole lines.
pub fn ParsedLines.parse(text: [u8]) -> ParsedLines {
  if parse_label(text.cut(':').0) is some(label)
      and label <= max_articles - text.size
      and scanner.scan(text, label) is some(lists) {
    first = FirstLine { blanks_above: 0, label }
    return ParsedLines { first, line_count: lists.count(), lists, mistake: none }
  }

  lines = text.lines()
  first = lines.find_where(line => not is_blank(line)).map(index => {
    FirstLine { blanks_above: index, label: parse_label(lines[index].cut(':').0) }
  })

  var lists = Rows {}
  for index, line in lines {
    if is_blank(line) { continue }
    parse_line(line, (first?.label else 0) + lists.count(), edit lists) catch mistake {
      return ParsedLines { first, lists, line_count: index, mistake }
    }
  }

  ParsedLines { first, lists, line_count: lines.size, mistake: none }
}

// A line that has any other byte is refused, for the same mistake whatever comes after that byte.
pub const allowed_bytes = ascii_set("0123456789: \t\r\n\u{c}")

fn is_blank(line: [u8]) -> Bool { line.all(byte => space_or_tab.has(byte)) }

fn parse_label(label: [u8]) -> Int? { label.trim_chars(space_or_tab).parse_digits(10) }

fn parse_line(line: [u8], article: Int, edit lists: Rows) fails Mistake {
  if article >= max_articles { fail :too_many }
  (label, rest) = line.cut(':')
  links = rest else fail :wrong_label
  if parse_label(label) != article { fail :wrong_label }
  for word in links.words() { lists.items.push(parse_article(word) else fail :bad_link) }
  lists.end_row()
}

// Takes a chunk at a time, so that the text, which is twice the graph's size, is never held whole.
pub type Parser { lists: Rows, line_count: Size }

pub fn Parser.new() -> Parser { Parser { lists: Rows {}, line_count: 0 } }

pub fn Parser.add(edit self, lines: ParsedLines) fails BadLine {
  if lines.first is some(first) {
    line_number = @line_count + first.blanks_above + 1
    if @lists.count() == max_articles { fail BadLine { line_number, mistake: :too_many } }
    if first.label != @lists.count() { fail BadLine { line_number, mistake: :wrong_label } }
  }

  @line_count += lines.line_count
  if lines.mistake is some(mistake) { fail BadLine { line_number: @line_count + 1, mistake } }
  @lists.append(lines.lists)
}

pub fn Parser.finish(take self) -> Graph { Graph.new(take @lists) }

fn parse_article(word: [u8]) -> Article? { u32.of(try word.parse_digits(10)) }
