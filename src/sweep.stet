// Reads every list of an archive once, on several cores, and hands each to a collector.
//
// Any list might link to an article, so this is how to find what does. Only the lists that are
// being read are held, besides whatever the collector keeps.
part sweep_spec

import parallel
import ./archive { Archive, Front, Lookup, Window, lists_per_segment, segment_count }
import ./envelope { Damage }
import ./graph { Article }
import ./lists { is_ascending }

// It's given each article's links in the archive's order, but under the original numbers.
pub trait Collector: Owned + Copy {
  // All that it's been given.
  spec seen(self) -> [Entry]

  spec goal(self) -> Goal

  pure add(edit self, article: Article, links: [Article])
    proved require is_ascending(links), every link in links { link < @goal().article_count }
    proved require @seen().size < @goal().article_count
    claim @seen() == old @seen() + [Entry { article, links }], @goal() == old @goal()
    claim never panics

  // Takes over what another has collected.
  pure join(edit self, take later: Self)
    proved require later.goal() == @goal()
    proved require @seen().size + later.seen().size <= @goal().article_count
    claim @seen() == old @seen() + later.seen(), @goal() == old @goal()
    claim never panics
}

// The segments are divided into this many *shares*, which are read at the same time. Each has a
// collector of its own, which may have a count for every article, so there shouldn't be too many.
pub const share_count = 4

// A share ends where the next one begins.
pub fn first_segment(front: Front, share: Int) -> Size {
  require 0 <= share <= share_count

  segment_count(front.article_count) * share / share_count
}

// Returns what `empty` becomes once it's been given every list.
pub fn whole<C: Collector>(opened: Archive, empty: C) -> C fails Damage {
  proved require is_new(empty, opened.article_count())

  // It refuses an archive just when a lookup would refuse one of its lists.
  claim succeeds == make_sense(opened.front, opened.lists, 0, opened.article_count())
  claim if succeeds {
    is_all_of(result.seen(), opened) and result.goal() == empty.goal()
  }

  claim never panics

  shares = parallel.filled_by(share_count, share => read_share(opened, share, empty))
  joined(proof_only(opened.front), proof_only(empty.goal()), shares)
}

fn read_share<C: Collector>(opened: Archive, share: Int, empty: C) -> C fails Damage {
  proved require 0 <= share < share_count, is_new(empty, opened.article_count())

  spec start = share_start(opened.front, share)
  spec end = share_start(opened.front, share + 1)
  claim succeeds == make_sense(opened.front, opened.lists, start, end)
  claim if succeeds {
    is_share(result.seen(), opened.front, opened.lists, share) and result.goal() == empty.goal()
  }

  claim never panics

  front = opened.front
  var collector = empty
  for segment in first_segment(front, share)..first_segment(front, share + 1) {
    invariant are_lists(collector.seen(), front, opened.lists, start, first_list(front, segment))

    read_segment(front, opened.lists, segment, edit collector)
  }

  collector
}

pub fn joined<C: Collector>(
  front: ProofOnly<Front>,
  goal: ProofOnly<Goal>,
  take shares: List<C>,
) -> C {
  proved require shares.size == share_count, goal.article_count == front.article_count
  proved require every k, share in shares { fits_share(share, front, goal, k) }

  claim result.goal() == goal
  claim every window: Window {
    if (every k, share in shares { is_share(share.seen(), front, window, k) }) {
      are_lists(result.seen(), front, window, 0, front.article_count)
    }
  }

  claim never panics

  var later = shares
  var all = later.remove(0)
  for done, next in take later {
    invariant all.goal() == goal, all.seen().size == share_start(front, done + 1)
    invariant every window: Window {
      if (every k, share in old shares { is_share(share.seen(), front, window, k) }) {
        are_lists(all.seen(), front, window, 0, share_start(front, done + 1))
      }
    }

    all.join(next)
  }

  all
}

// A segment with more links than this is read a list at a time, which is slower.
const max_links_held = 1 << 20

pub fn read_segment<C: Collector>(front: Front, window: Window, segment: Size, edit collector: C)
    fails Damage {
  require segment < segment_count(front.article_count)
  proved require collector.goal().article_count == front.article_count
  proved require collector.seen().size <= first_list(front, segment)

  spec before = old collector.seen()
  claim collector.goal() == old collector.goal()
  claim succeeds
    == make_sense(front, window, first_list(front, segment), first_list(front, segment + 1))
  claim if succeeds {
    before.is_prefix_of(collector.seen())
      and is_segment(collector.seen()[before.size..], front, window, segment)
  }

  claim never panics

  first = segment * lists_per_segment
  if (front.unpack_segment(window, segment, max_links_held) catch _ { none }) is some(rows) {
    for i in 0..rows.count() {
      invariant are_lists(collector.seen()[before.size..], front, window, first, first + i)

      collector.add(front.article_of(u32(first + i)), rows.row(i))
    }

    return
  }

  // As in `unpack`, it's the lookups that decide whether a list is refused.
  var lookup = Lookup.new()
  for list in first..min(first + lists_per_segment, front.article_count) {
    invariant are_lists(collector.seen()[before.size..], front, window, first, list)

    front.look_up_list(window, u32(list), edit lookup)
    collector.add(front.article_of(u32(list)), lookup.links())
  }
}
