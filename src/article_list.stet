// The articles that a user asks about, from the command line or from standard input.
//
// Whether they exist is left to the commands, since only the archive can say.
import cli
import io
import ./line_reader { LineReader, space_or_tab }

// What a command line may have in an article's place.
pub type Operand = number(Int) | out_of_range | dash

pub Operand is Shown {
  fn text(self) -> Text {
    match self {
      :number(article) => "{article}"
      :out_of_range => "{u64.max_value()}"
      :dash => "-"
    }
  }
}

pub Operand is FromText {
  misfit = "has to be an integer"

  fn read(text: Str) -> Operand? {
    if text.to_int() is some(article) { return :number(article) }
    if text == "-" { return :dash }
    if is_decimal(text.trim_prefix("-")) { :out_of_range } else { none }
  }
}

pub fn of_operands(operands: [Operand]) -> List<Int> fails cli.Error {
  claim succeeds == every operand in operands { operand is :number(_) }
  claim if succeeds {
    result.size == operands.size and every i, operand in operands { operand == :number(result[i]) }
  }

  operands.map(operand => match operand {
    :number(article) => article
    :out_of_range => fail cli.invalid("linkpack", "ARTICLES is out of range")
    :dash => fail cli.invalid("linkpack", "- has to stand alone, in place of ARTICLES")
  })
}

fn is_decimal(word: [u8]) -> Bool { not word.is_empty() and word.all(byte => byte.is_digit()) }

// What's wrong with a line of a list.
pub table ListMistake | message: LogLine {
  not_an_article      | "each line has to be one article's number, in digits"
  too_large           | "no article has so large a number"
}

pub data BadListLine { line_number: Int, mistake: ListMistake }

BadListLine is Shown {
  fn text(self) -> LogLine { "line {@line_number}: {@mistake.message}" }
}

const allowed_bytes = ascii_set("0123456789 \t\r\n")

// Reads a number from each line that isn't blank.
pub fn read(take input: io.Reader) -> List<Int> {
  var reader = LineReader.new(input, allowed_bytes), articles = List<Int>(), line_number = 0
  while reader.next_lines(1) is some(text) {
    for line in text.lines() {
      line_number += 1
      found = parse_line(line) catch mistake { fail BadListLine { line_number, mistake } }
      if found is some(article) { articles.push(article) }
    }
  }

  articles
}

// Returns none for a blank line.
fn parse_line(line: [u8]) -> Int? fails ListMistake {
  // Only a blank line is skipped, and digits give just the number that they spell, or a refusal.
  spec bare = line.trim_chars(space_or_tab)
  claim succeeds
    == ((every byte in bare { '0' <= byte <= '9' }) and value_of_digits(bare, 10) < 1 << 63)
  claim if succeeds {
    if result is some(article) {
      bare.size > 0 and article == value_of_digits(bare, 10)
    } else {
      every byte in line { byte == ' ' or byte == '\t' }
    }
  }

  claim never panics

  word = line.trim_chars(space_or_tab)
  if word.is_empty() { return none }
  if not is_decimal(word) { fail :not_an_article }
  word.parse_digits(10) else fail :too_large
}
