import ./graph { BadLink }
import ./listing_writer { text_of }
import ./samples { any_graph, graph_of, refusal, spaces }

// Parses the text in chunks of that many lines.
pub fn parse(text: [u8], lines_per_chunk: Int = 1000) -> Graph {
  var parser = Parser.new()
  for lines in text.split_inclusive('\n').chunks(lines_per_chunk) {
    parser.add(ParsedLines.parse(lines.flat_map(line => copy line)))
  }

  parser.finish()
}

// The plain version, which takes a line at a time.
fn plain_parse(text: [u8]) -> Graph {
  var lists = List<List<Article>>()
  for index, line in text.lines() {
    if line.all(byte => byte is ' ' | '\t') { continue }
    (line_number, article) = (index + 1, lists.size)
    (label, rest) = line.cut(':')
    links = rest else fail BadLine { line_number, mistake: :wrong_label }
    if label.trim_chars(ascii_set(" \t")).parse_digits(10) != article {
      fail BadLine { line_number, mistake: :wrong_label }
    }

    lists.push([])
    for word in links.words() {
      number = word.parse_digits(10) else fail BadLine { line_number, mistake: :bad_link }
      lists[article].push(u32.of(number) else fail BadLine { line_number, mistake: :bad_link })
    }
  }

  graph_of(lists)
}

test "the format, worked by hand" {
  expect text_of(graph_of([[1, 2], [], [0]])) == "0: 1 2\n1:\n2: 0\n".bytes
  expect parse("0:2 \t1 \r\n1:\n2: 0") == graph_of([[1, 2], [], [0]])
  expect parse("") == graph_of([])
}

test "what's written reads back the same" (rows: List<List<u8>>) {
  graph = any_graph(rows)
  expect parse(text_of(graph)) == graph
}

test "a mistake is reported with its line" {
  expect parse("0:\n{each("1", "2:", "0:", ":", "x: 0")}\n") fails BadLine {
    line_number: 2,
    mistake: :wrong_label,
  }
}

test "only spaces and tabs are spacing, and never inside a number" {
  line = each("0 1:", "0\t1:", " :", "\r1:", "1\r:", "\u{c}1:", "\u{b}", "\u{c}", "\r\r", "\u{a0}")
  expect parse("0:\n\n{line}\n", each(1, 2, 3)) fails BadLine {
    line_number: 3,
    mistake: :wrong_label,
  }
}

// Each Bool chooses between a tab and a space, or between CR LF and LF.
data Spacing { blank_lines: List<(List<Bool>, Bool)>, indent: List<Bool>, before_colon: List<Bool> }

// Returns the blank lines and the indent.
fn Spacing.start(self) -> Text {
  lines = @blank_lines.map(((tabs, has_cr)) => spaces(tabs) + (if has_cr { "\r\n" } else { "\n" }))
  lines.join("") + spaces(@indent)
}

test "spacing changes no graph, and only moves a mistake down by the blank lines above it" (
  articles: List<(Spacing, List<u8>)>,
  after: Spacing,
  cut: u8,
) {
  graph = any_graph(articles.map(((_, links)) => links))
  var text = ""
  for article, (spacing, _) in articles {
    links = graph.lists.row(article).map(link => " {link}").join("")
    text.add("{spacing.start()}{article}{spaces(spacing.before_colon)}:{links}\n")
  }

  text.add(after.start())
  lines_per_chunk = Int(cut) + 1
  expect parse(text, lines_per_chunk) == graph

  (line, mistake) = each(
    ("{articles.size + 1}:", Mistake.wrong_label),
    ("x", Mistake.wrong_label),
    ("{articles.size}: x", Mistake.bad_link),
  )

  expect refusal(() => parse("{text}{line}\n", lines_per_chunk))
    == BadLine { line_number: text.count("\n") + 1, mistake }
}

test "a link has to be an article that exists" {
  expect parse("0: {each("-1", "x", "0,0", "4294967296")}") fails BadLine {
    line_number: 1,
    mistake: :bad_link,
  }

  expect parse("0: 4294967295") fails BadLink.dangling(0, 4294967295)
}

test "a spoiled listing gives what the plain version gives, however it's cut into chunks" (
  rows: List<List<u8>>,
  changes: List<(u16, u8)>,
  cut: u8,
) {
  var text = text_of(any_graph(rows + [[0]]))
  for (at, kind) in changes.first_items(2) {
    byte = "0123456789 :\n\r\tx".bytes[kind % 16]
    if kind < 128 {
      text[Int(at) % text.size] = byte
    } else {
      text.insert(Int(at) % text.size, byte)
    }
  }

  fast = text_of(parse(text, Int(cut % 5) + 1)).utf8_lossy() catch e { "{e}" }
  expect fast == (text_of(plain_parse(text)).utf8_lossy() catch e { "{e}" })
}

test "a line past the last that can be numbered is a mistake" {
  expect ParsedLines.parse("4294967294:\n4294967295:\n").mistake == :too_many
}
