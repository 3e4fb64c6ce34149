// A slow reader of good archives, which follows the format's description one bit at a time. It
// shares no code with the program, so a mistake that the packer and the real reader had in common
// would show.

pub data Unpacked { lists: List<List<u32>>, longest_chain: Int }

data Input { bytes: [u8], at: Int }

fn Input.number(edit self, width: Int) -> Int {
  var number = 0
  for bit in 0..width {
    number += ((Int(@bytes[(@at + bit) / 8]) >> ((@at + bit) % 8)) & 1) << bit
  }

  @at += width
  number
}

fn Input.skip_padding(edit self) { @at = @at.round_up(8) }

fn width_of(number: Int) -> Int {
  if number <= 0 { 0 } else { 1 + width_of(number / 2) }
}

// The token for each length and code.
type Code = Map<(Int, Int), Int>

fn Input.code(edit self) -> Code {
  var lengths = List<Int>(), code = Code(), next = 0
  for _ in 0..@number(8) { lengths.push(@number(4)) }
  @skip_padding()
  for length in 1..=10 {
    next *= 2
    for token in 0..lengths.size {
      if lengths[token] != length { continue }
      code[(length, next)] = token
      next += 1
    }
  }

  code
}

fn Input.coded(edit self, code: Code) -> Int {
  var so_far = 0
  for length in 1..=10 {
    so_far = 2 * so_far + @number(1)
    token = code.get((length, so_far)) else continue
    if token < 16 { return token }
    raw_width = (token - 16) / 4 + 2
    return ((4 + token % 4) << raw_width) + @number(raw_width)
  }

  panic("that's no code")
}

fn Input.offsets(edit self, count: Int, stream_bits: Int) -> List<Int> {
  low_width = max(width_of(stream_bits / count) - 1, 0)
  var offsets = List<Int>(), high = 0
  for _ in 0..count { offsets.push(@number(low_width)) }
  @skip_padding()
  for edit offset in offsets {
    while @number(1) == 0 { high += 1 }
    offset += high << low_width
  }

  @skip_padding()
  offsets
}

fn Input.copied(edit self, codes: [Code], source: [Int]) -> List<Int> {
  var is_copied = List<Bool>()
  run_count = @coded(codes[1])
  for run in 0..run_count {
    size = if run == 0 { @coded(codes[2]) } else { 1 + @coded(codes[4 - run % 2]) }
    is_copied.grow_by(size, run % 2 == 0)
  }

  is_copied.grow_to(source.size, run_count % 2 == 0)
  var links = List<Int>()
  for i, link in source {
    if is_copied[i] { links.push(link) }
  }

  links
}

fn Input.leftovers(
  edit self,
  codes: [Code],
  article: Int,
  has_source: Bool,
  end: Int,
) -> List<Int> {
  var links = List<Int>(), last = article, context = 7
  for _ in 0..@coded(codes[if has_source { 6 } else { 5 }]) {
    gap = @coded(codes[context])
    (last, context) = (last - gap - 1, 8 + width_of(gap))
    links.push(last)
  }

  (last, context) = (article - 1, 7)
  while @at < end {
    gap = @coded(codes[context])
    (last, context) = (last + gap + 1, 8 + width_of(gap))
    links.push(last)
  }

  links
}

pub fn unpack(sealed: [u8]) -> Unpacked {
  var input = Input { bytes: sealed, at: 16 * 8 }
  count = input.number(32)
  stream_bits = input.number(64)
  is_renumbered = input.number(8) == 1
  var codes = List<Code>(), originals = List.filled_by(count, article => article)
  for _ in 0..64 { codes.push(input.code()) }
  if is_renumbered {
    for edit original in originals { original = input.number(width_of(count - 1)) }
    input.skip_padding()
  }

  offsets = input.offsets(count + 1, stream_bits)
  stream_start = input.at
  var lists = List.filled(count, List<Int>()), chains = List.filled(count, 0)
  for article in 0..count {
    end = stream_start + offsets[article + 1]
    if input.at == end { continue }
    distance = input.coded(codes[0])
    if distance > 0 {
      lists[article] = input.copied(codes, lists[article - distance])
      chains[article] = chains[article - distance] + 1
    }

    lists[article].append(input.leftovers(codes, article, distance > 0, end))
    lists[article].sort()
  }

  var restored = List.filled(count, List<u32>())
  for article, links in lists {
    restored[originals[article]] = links.map(link => u32(originals[link])).sorted()
  }

  Unpacked { lists: restored, longest_chain: chains.max() else 0 }
}
