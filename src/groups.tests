import ./samples { any_graph, rows_of, shuffled_topics }

fn own_numbers(count: Size) -> List<Label> { List.filled_by(count, article => u32(article)) }

test "each article is in exactly one group" (rows: List<List<u8>>) {
  members = find(any_graph(rows).lists, own_numbers(rows.size)).members
  expect members.items.sorted() == own_numbers(rows.size)
  for group in 0..members.count() { expect not members.row(group).is_empty() }
}

test "each topic becomes a group" {
  (graph, topic_of) = shuffled_topics(10, 20)
  members = find(graph.lists, own_numbers(200)).members
  expect members.count() == 10
  for group in 0..10 {
    expect members.row(group).all(article => topic_of[article] == topic_of[members.row(group)[0]])
  }
}

type Count = u32 where 1 <= it <= max_voters

test "the winner has as many votes as any other" (
  drawn: [u8; max_voters],
  count: Count,
  salt: u32,
) {
  var ballots = [Label(0); max_voters]
  for k in 0..max_voters { ballots[k] = u32(drawn[k] % 5) }
  cast = ballots[..count]
  winner = commonest(ballots, count, salt)
  for label in cast {
    expect cast.count(it => it == winner) >= cast.count(it => it == label)
  }
}

test "a group links to itself, and to the groups that its articles link to" {
  links = rows_of([[1], [0, 2], [3], [2], []])
  found = Groups.by_label([4, 4, 1, 1, 2])
  expect found.members == rows_of([[2, 3], [4], [0, 1]])
  expect found.links_between(links) == rows_of([[0], [1], [0, 2]])
}
