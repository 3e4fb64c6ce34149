fn written(fields: [(u32, Width)]) -> Writer {
  var writer = Writer.new()
  for (value, width) in fields { writer.put(lowest(value, width), width) }
  writer
}

test "the layout, worked by hand" {
  bytes = written([(6, 3), (1, 3), (4, 3)]).finish()
  expect bytes == [0b00_001_110, 0b1]
  expect field(bytes, 0, 3) == 6 and field(bytes, 1, 3) == 1 and field(bytes, 2, 3) == 4
  expect peek(bytes, each(9, 16, 1000)) == 0
}

test "what's written reads back the same" (fields: List<(u32, Width)>) {
  writer = written(fields)
  bytes = writer.finish()
  var position = 0
  for (value, width) in fields {
    expect Int(lowest(peek(bytes, position), width)) == Int(value) % (1 << width)
    position += width
  }

  expect writer.bit_count() == position and bytes.size == (position + 7) / 8
}

test "appending leaves no gap" (first: List<(u32, Width)>, second: List<(u32, Width)>) {
  var joined = written(first)
  joined.append(written(second))
  expect joined.finish() == written(first + second).finish()
}
