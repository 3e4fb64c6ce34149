test "it knows its members, and how many are below each article" (drawn: List<u8>) {
  set = RankedSet.of(drawn.map(member => u32(member)), 256)
  members = Set.of(drawn)
  for article in 0..256 {
    expect set.has(u32(article)) == members.has(u8(article))
    expect set.rank(u32(article)) == members.count(member => member < article)
  }
}
