import ./plain_invent

type Thousands = u8 where it <= 5

// Graph.new checks that the links are distinct and in range.
test "it has exactly the links asked for, and no article links to itself" (
  thousands: Thousands,
  units: u8,
  seed: u64,
) {
  link_count = u32(thousands) * 1000 + units
  graph = encyclopaedia(link_count, seed)
  expect graph.link_count() == link_count
  for article in 0..graph.article_count() { expect not graph.lists.row(article).has(u32(article)) }
}

test "the seed alone decides the graph" {
  expect encyclopaedia(2000, 1) == encyclopaedia(2000, 1)
  expect encyclopaedia(2000, 1) != encyclopaedia(2000, 2)
}

test "it's clustered, and the numbers don't show it" {
  graph = encyclopaedia(100_000, 1)
  sample_size = graph.article_count() / 10
  var with_neighbor = 0, with_target = 0
  for article in 0..sample_size {
    links = graph.lists.row(article)
    with_neighbor += graph.lists.row(article + 1).count(target => links.has(target))
    if links.first() is some(first) {
      with_target += graph.lists.row(first).count(target => links.has(target))
    }
  }

  expect with_target > 5 * with_neighbor
}

test "it's the graph that the plain version makes" (thousands: Thousands, units: u8, seed: u64) {
  link_count = u32(thousands) * 1000 + units
  expect encyclopaedia(link_count, seed) == plain_invent.encyclopaedia(link_count, seed)
}

test "so is one that takes several tasks, and has more articles than the hash table has slots" {
  set_time_limit(120s)
  graph = encyclopaedia(250_000, 7)
  expect graph.article_count() > slot_count and graph == plain_invent.encyclopaedia(250_000, 7)
}

test "the table of link counts agrees with the formula, at both ends of each slice" {
  for slice in 0..slice_count {
    for uniform in [
      F64(slice) / F64(slice_count),
      F64(slice + 1) / F64(slice_count) - F64.epsilon() / 2.0,
    ] {
      expect own_link_count(uniform) == long_tailed(uniform, 3, max_own_links)
    }
  }
}
