import system { FakeDisk }
import ./listing { BadLine }
import ./samples { bytes_read, graph_of, refusal }

with Fs, Disk, FileInfo, FileControl = FakeDisk.new()

// Reads it both as a file and as a stream.
fn read_both_ways(text: Str) -> Graph {
  io.save("listing", text)
  graph = read_file(io.open("listing"))
  expect graph == read_stream(io.reader("listing"))
  graph
}

test "no line is lost between the chunks that are read" {
  set_time_limit(120s)
  count = chunk_size / 4
  text = List.filled_by(count, i => "{i}: {i / 2}\n").join("")
  expect read_both_ways(text) == graph_of(List.filled_by(count, i => [u32(i / 2)]))
}

test "a line may end at any byte near the edge of a chunk, or be longer than one" {
  set_time_limit(120s)
  (start, ending) = each(("", "\n"), ("\u{feff}", ""))
  line_size = each(chunk_size, chunk_size + overlap, 3 * chunk_size) + each(-6, -5, -4, -1, 0, 1)
  first_line = "{start}0: 1{" ".repeat(line_size - start.size - 6)}0\n"
  expect read_both_ways("{first_line}1: 1{ending}") == graph_of([[0, 1], [1]])
}

test "blank lines may fill whole chunks, or cross their edges, and are all counted" {
  set_time_limit(120s)
  blank = each("{" ".repeat(61)}\t\r\n".repeat(chunk_size / 32), "{" ".repeat(2 * chunk_size)}\n")

  // With one space, an edge falls between a CR and its LF.
  text = "{each("", " ")}{blank}0: 1\n{blank}1: 0\n{blank}"
  expect read_both_ways(text) == graph_of([[1], [0]])

  io.save("listing", "{text}3:\n")
  expected = BadLine { line_number: text.count("\n") + 1, mistake: :wrong_label }
  expect refusal(() => read_file(io.open("listing"))) == expected
  expect refusal(() => read_stream(io.reader("listing"))) == expected
}

// Returns the graph or the mistake, as text.
fn verdict<E: Shown>(read_listing: fn() -> Graph fails E) -> Text {
  "{read_listing().lists}" catch e { "{e}" }
}

// The plain version, which holds all the text.
fn read_whole(text: [u8]) -> Graph {
  var parser = Parser.new()
  parser.add(ParsedLines.parse(text))
  parser.finish()
}

test "whatever byte a long line has, it gets the verdict that it would if it were read whole" {
  set_time_limit(120s)
  byte = u8(each(0..256))
  (before, after) = each(("\u{feff}0: 1\n1: 0", "1"), ("0: 1\n", "1: 0"))
  text = concat([before, [byte], " ".repeat(2 * chunk_size), after])
  io.save("listing", text)
  expected = verdict(() => read_whole(text.strip_prefix("\u{feff}") else text))
  expect verdict(() => read_file(io.open("listing"))) == expected
  expect verdict(() => read_stream(io.reader("listing"))) == expected
}

type WrongByte = u8 where it is not '0'..='9' | ':' | ' ' | '\t' | '\r' | '\n' | 12

test "wherever a wrong byte is, and whatever follows, little is read past it" (
  is_labeled: Bool,
  spaces: u32,
  wrong: WrongByte,
  next: List<u8>,
  filler: u8,
) {
  set_time_limit(120s)
  start =
    concat(["0:\n", if is_labeled { "1:" } else { "" }, " ".repeat(spaces % (1 << 20)), [wrong]])
  Fs.files["listing"] = start + next + List.filled(40 * chunk_size, filler)
  expected = BadLine { line_number: 2, mistake: if is_labeled { :bad_link } else { :wrong_label } }
  if each(true, false) {
    expect refusal(() => read_file(io.open("listing"))) == expected
    expect bytes_read() <= 2 * start.size + 20 * chunk_size
  } else {
    expect refusal(() => read_stream(io.reader("listing"))) == expected
    expect bytes_read() <= start.size + 2 * chunk_size
  }
}
