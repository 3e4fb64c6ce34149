import system { FakeDisk }
import ./samples { bytes_read, spaces }

with Fs, Disk, FileInfo, FileControl = FakeDisk.new()

fn read_text(text: [u8]) -> List<Int> {
  io.save("list", text)
  read(io.reader("list"))
}

data SpacedLine { before: List<Bool>, article: u32?, after: List<Bool>, has_cr: Bool }

fn SpacedLine.spelled(self) -> Text {
  number = @article.map(article => "{article}") else ""
  "{spaces(@before)}{number}{spaces(@after)}{if @has_cr { "\r\n" } else { "\n" }}"
}

test "spacing makes no difference to a list, and a bad line's number counts blank ones" (
  has_mark: Bool,
  lines: List<SpacedLine>,
) {
  text = (if has_mark { "\u{feff}" } else { "" }) + lines.map(line => line.spelled()).join("")
  articles = lines.filter_map(line => line.article).map(article => Int(article))
  expect read_text(text) == articles
  expect read_text(text + "7") == articles + [7]
  expect read_text(text + "x\n7\n") fails BadListLine { line_number, .. }
    and line_number == lines.size + 1
}

test "a line with anything but one number in digits is refused" {
  line = each(
    "7 250",
    "7\t8",
    "7:",
    "-1",
    "-0",
    "+1",
    "-",
    "1.0",
    "0x1",
    "1_0",
    "1\r2",
    "\r1",
    "1\r\r",
    "1\r ",
    "\u{b}",
    "\u{c}1",
    "\u{a0}",
    "\u{0}",
    "\u{663}",
    "\u{feff}1",
    "99999999999999999999x",
  )

  expect read_text("0\n{line}\n") fails BadListLine { line_number: 2, mistake: :not_an_article }
}

test "a line that isn't UTF-8 is refused like any other" {
  expect read_text([0xff]) fails BadListLine { line_number: 1, mistake: :not_an_article }
}

test "a number is never wrapped, and its leading zeros count for nothing" {
  expect read_text("4294967296\n9223372036854775807") == [1 << 32, Int.max_value()]
  expect read_text("{"0".repeat(100_000)}7") == [7]
  expect read_text(
    each("9223372036854775808", "18446744073709551617", "9".repeat(100_000))
  ) fails BadListLine { line_number: 1, mistake: :too_large }
}

type WrongByte = u8 where it is not '0'..='9' | ' ' | '\t' | '\r' | '\n'

test "wherever a wrong byte is, and whatever follows, little is read past it" (
  zeros: u32,
  wrong: WrongByte,
  next: List<u8>,
  filler: u8,
) {
  set_time_limit(120s)
  start = concat(["7\n", "0".repeat(zeros % (1 << 18)), [wrong]])
  Fs.files["list"] = start + next + List.filled(1 << 19, filler)
  expect read(io.reader("list")) fails BadListLine { line_number: 2, mistake: :not_an_article }
  expect bytes_read() <= start.size + (1 << 17)
}

test "a long line may have any byte of a list's, and its end may come in a later read" {
  set_time_limit(120s)
  expect read_text("1234567890{"\t ".repeat(100_000)}\r\n8") == [1234567890, 8]
  for size in 4090..4100 { expect read_text("{" ".repeat(size)}7\r\n8") == [7, 8] }
}
