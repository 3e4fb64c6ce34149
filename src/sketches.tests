test "no article is lost or repeated" (drawn: List<Sketch>) {
  sketches = drawn.repeat(3)
  everything = List.filled_by(sketches.size, article => u32(article))
  var articles = copy everything, sorter = Sorter.new()
  sorter.reorder(sketches, edit articles)
  expect articles.sorted() == everything
}

test "swaps pull apart two kinds of article that the first sort leaves mixed" {
  var sketches = List.filled(2 * max_unsplit, [u8(0); lane_count])
  for article in 0..max_unsplit {
    sketches[if article % 3 == 0 { max_unsplit + article } else { article }] = [
      1, 0, 1, 1, 1, 1, 1, 1,
    ]
  }

  var articles = List.filled_by(sketches.size, i => u32(i)), sorter = Sorter.new()
  sorter.reorder(sketches, edit articles)
  for half in articles.chunks(max_unsplit) {
    expect half.all(article => sketches[article] == sketches[half[0]])
  }
}

test "the counts fit in the largest group, even if its halves are wholly unlike" {
  sketches = List.filled_by(max_articles, article => [u8(article % 2); lane_count])
  var articles = List.filled_by(max_articles, i => u32(i)), sorter = Sorter.new()
  sorter.reorder(sketches, edit articles)
  expect articles[..max_articles / 2].all(article => article % 2 == 0)
}
