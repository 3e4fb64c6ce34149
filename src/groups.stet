// Finds groups of articles that mostly link among themselves, by label propagation.
//
// Each article has a label, and in each round it takes the one that's commonest among the articles
// that it links to. Those that end up with the same label are a group.
import masks
import parallel
import sorted/numbers { sort_u32s }
import ./graph { Article }
import ./ranked_set { RankedSet }
import ./rows { Rows }

// A label is any article's number.
pub type Label = u32

pub type Groups {
  pub readonly members: Rows,  // by group, in ascending order
  labels: List<Label>,         // by article
  in_use: RankedSet,           // a label's rank here is the number of its group
}

const round_count = 2

// Articles vote in batches, each of which sees the labels that those before it took. So a label
// spreads further in a round, and the result still doesn't depend on the number of cores.
const batches_per_round = 16
const articles_per_task = 512

// At most this many of an article's links have a vote.
const max_voters = 16

// Two rounds are enough if articles with similar links often have the same first label.
pub fn find(links: Rows, take first_labels: List<Label>) -> Groups {
  require first_labels.size == links.count()

  count = links.count()
  var labels = first_labels
  batch_size = max(count.ceil_div(batches_per_round), 1)
  var winners = List.filled(batch_size, Label(0))
  for round in 0..round_count {
    for start in 0..count by batch_size {
      edit batch = winners[..min(batch_size, count - start)]
      batch.parallel_chunks(articles_per_task, (first, edit chunk) => {
        vote(links, labels, start + first, u32(round), edit chunk)
      })

      labels[start..start + batch.size].copy_from(batch)
    }
  }

  Groups.by_label(labels)
}

// How many articles ahead the voters' labels are asked for, since they're far apart in memory.
const lookahead = 4

simd fn vote(links: Rows, labels: [Label], first: Int, round: u32, edit winners: [Label]) {
  salt = ((round +% 1) *% 0x85eb_ca6b) | 1
  for i, edit winner in winners {
    // The processor is too busy with those to fetch the links ahead by itself.
    for line in 0..2 {
      links.items.prefetch(links.starts[first + i] + 512 + 16 * line)
    }

    if i + lookahead < winners.size {
      each_voter(links.row(first + i + lookahead), round, (_, voter) => labels.prefetch(voter))
    }

    row = links.row(first + i)
    var ballots = [labels[first + i]; max_voters]
    each_voter(row, round, (k, voter) => { ballots[k] = labels[voter] })
    winner = commonest(ballots, u32(min(row.size, max_voters)), salt)
  }
}

// The voters of a long list come from each of its ends in turn. A short list's last link is
// repeated to fill the places, since a loop of fixed length has no branch to mispredict.
inline fn each_voter(links: [Article], round: u32, visit: fn(Int, Article)) {
  if links.is_empty() { return }
  voters = links[max(links.size - max_voters, 0) * Int(round & 1)..]
  for k in 0..max_voters { visit(k, voters[min(k, voters.size - 1)]) }
}

const one_vote: u32 = 1 << 27

// Only the first `count` ballots are counted. A tie goes by a hash, which changes with the salt, so
// that no label wins them all.
inline fn commonest(ballots: [Label; max_voters], count: u32, salt: u32) -> Label {
  var scores = [u32(0); max_voters]
  for k in 0..max_voters { scores[k] = (ballots[k] *% salt) >> 5 }
  for j in 0..max_voters {
    weight = if u32(j) < count { one_vote } else { 0 }
    for k in 0..max_voters {
      scores[k] = scores[k] +% (if ballots[k] == ballots[j] { weight } else { 0 })
    }
  }

  var best = u32(0), winner = Label(0)
  for k in 0..max_voters { best = max(best, scores[k]) }
  for k in 0..max_voters {
    winner = max(winner, if scores[k] == best { ballots[k] } else { 0 })
  }

  winner
}

// Each part reads all the labels, so there shouldn't be too many.
const part_count = 8

fn Groups.by_label(take labels: List<Label>) -> Groups {
  range_size = labels.size.ceil_div(part_count)
  pieces = parallel.filled_by(part_count, part => {
    first = min(part * range_size, labels.size)
    sort_by_label(labels, u32(first), u32(min(range_size, labels.size - first)))
  })

  var members = Rows {}
  members.items.reserve_exact(labels.size)
  for piece in take pieces { members.append(piece) }
  in_use = List.filled_by(members.count(), group => labels[members.row(group)[0]])
  Groups { members, in_use: RankedSet.of(in_use, u32(labels.size)), labels }
}

// Returns a row of articles for each label that's in use, out of `count` from `first` on.
simd fn sort_by_label(labels: [Label], first: Label, count: u32) -> Rows {
  var places = List.filled(count, u32(0)), starts: List<Int> = [0], total = u32(0)
  each_labeled(labels, first, count, (_, label) => { places[label - first] += 1 })
  for edit place in places {
    if place == 0 { continue }
    (place, total) = (total, total + place)
    starts.push(total)
  }

  var items = List.filled(total, Article(0))
  each_labeled(labels, first, count, (article, label) => {
    edit place = places[label - first]
    items[replace(edit place, place + 1)] = u32(article)
  })

  Rows { starts, items }
}

// Visits each article whose label is one of `count` from `first` on.
inline fn each_labeled(labels: [Label], first: Label, count: u32, visit: fn(Int, Label)) {
  whole = labels.size.round_down(64)
  for at in 0..whole by 64 {
    block = labels[at..at + 64]
    var found = masks.bitmask_x64(k => block[k] -% first < count)
    while found != 0 {
      visit(at + masks.first_set_bit(found), block[masks.first_set_bit(found)])
      found = masks.clear_first_set_bit(found)
    }
  }

  for article in whole..labels.size {
    if labels[article] -% first < count { visit(article, labels[article]) }
  }
}

const sampled_members = 16
const groups_per_task = 64

// Returns a row for each group, with itself and the groups that a sample of its articles link to.
pub fn Groups.links_between(self, links: Rows) -> Rows {
  count = @members.count()
  pieces = parallel.filled_by(count.ceil_div(groups_per_task), task => {
    var piece = Rows {}, targets = List<u32>()
    for group in task * groups_per_task..min((task + 1) * groups_per_task, count) {
      @sample_targets(links, group, edit targets)
      for label in targets { piece.items.push(@in_use.rank(label)) }
      piece.end_row()
    }

    piece
  })

  var between = Rows {}
  for piece in take pieces { between.append(piece) }
  between
}

// Replaces `targets` with the labels that a group links to, in ascending order.
fn Groups.sample_targets(self, links: Rows, group: Int, edit targets: List<Label>) {
  members = @members.row(group)
  sample_size = min(members.size, sampled_members)
  for k in 0..sample_size {
    links.starts.prefetch(members[k * members.size / sample_size])
  }

  for k in 0..sample_size {
    links.items.prefetch(links.starts[members[k * members.size / sample_size]])
  }

  targets.clear()
  targets.push(members[0])
  for k in 0..sample_size {
    row = links.row(members[k * members.size / sample_size])
    targets.extend(
      if k % 2 == 0 { row.first_items(max_voters) } else { row.last_items(max_voters) }
    )
  }

  for edit target in targets { target = @labels[target] }
  sort_u32s(edit targets)
  targets.dedup()
}
