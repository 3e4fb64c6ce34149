import ./samples { rows_of }

test "it agrees with the plain version, for numbers of any length" (
  drawn: List<(u32, List<u32>)>,
  shift: u8,
) {
  articles = drawn.map(line => line.0 >> (shift % 32))
  links = rows_of(drawn.map(line => line.1.map(link => link >> (shift % 32))))
  expect lines(articles, links) == plain_lines(articles, links)
}

test "it agrees on each side of every power of ten" {
  power = u32(10.pow(each(0..10)))
  links = rows_of([[power - 1], [], [0, power - 1, power]])
  expect lines([power - 1], links.range(0, 1)) == plain_lines([power - 1], links.range(0, 1))
  expect lines([0, power, 1], links) == plain_lines([0, power, 1], links)
}
