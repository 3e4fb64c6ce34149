import ./samples { shuffled }

test "the layout, worked by hand" {
  numbering = Numbering.new([2, 0, 1]) else panic("it's a valid order")
  expect numbering.new_numbers == [1, 2, 0]
  expect numbering.stored() == [0b01_00_10]
}

test "a stored numbering leads both ways" (seed: u64) {
  count = each(0, 1, 2, 3, 64, 65)
  numbering = shuffled(count, seed)
  stored = numbering.stored()
  read_back = Table.read(stored, u32(count))
  for number, original in numbering.originals { expect read_back.original(u32(number)) == original }
  expect read_back.new_numbers() == numbering.new_numbers

  var restored = copy numbering.new_numbers
  read_back.restore(edit restored)
  expect restored == List.filled_by(count, article => u32(article))
}

test "an order that repeats an article or names a missing one is refused" {
  expect Numbering.new([0, 0]) is none and Numbering.new([0, 2]) is none
  expect Table.read([each(u8(0b01_00_00), 0b01_00_11)], 3) fails :malformed
}

test "a repeat is refused even if its two places are checked apart" {
  var originals = List.filled_by(numbers_per_step + 1, number => u32(number))
  originals[numbers_per_step] = 0
  var writer = bits.Writer.new()
  for original in originals { writer.put(original, 17) }
  expect Table.read(writer.finish(), u32(originals.size)) fails :malformed
}
