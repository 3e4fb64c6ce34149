// Reads every list of an archive once, on several cores, and hands each to a collector.
//
// Any list might link to an article, so this is how to find what does. Only the lists that are
// being read are held, besides whatever the collector keeps.
import parallel
import ./archive { Archive, Front, Lookup, Window, lists_per_segment, segment_count }
import ./envelope { Damage }
import ./graph { Article }

// It's given each article's links in the archive's order, but under the original numbers.
pub trait Collector: Owned + Copy {
  pure add(edit self, article: Article, links: [Article])

  // Takes over what another has collected.
  pure join(edit self, take later: Self)
}

// The segments are divided into this many *shares*, which are read at the same time. Each has a
// collector of its own, which may have a count for every article, so there shouldn't be too many.
pub const share_count = 4

// A share ends where the next one begins.
pub fn first_segment(front: Front, share: Int) -> Size {
  require 0 <= share <= share_count

  segment_count(front.article_count) * share / share_count
}

// Returns what `empty` becomes once it's been given every list.
pub fn whole<C: Collector>(opened: Archive, empty: C) -> C fails Damage {
  joined(parallel.filled_by(share_count, share => read_share(opened, share, empty)))
}

fn read_share<C: Collector>(opened: Archive, share: Int, empty: C) -> C fails Damage {
  var collector = empty
  for segment in first_segment(opened.front, share)..first_segment(opened.front, share + 1) {
    read_segment(opened.front, opened.lists, segment, edit collector)
  }

  collector
}

pub fn joined<C: Collector>(take shares: List<C>) -> C {
  require shares.size == share_count

  var later = shares
  var all = later.remove(0)
  for share in take later { all.join(share) }
  all
}

// A segment with more links than this is read a list at a time, which is slower.
const max_links_held = 1 << 20

pub fn read_segment<C: Collector>(front: Front, window: Window, segment: Size, edit collector: C)
    fails Damage {
  require segment < segment_count(front.article_count)

  first = segment * lists_per_segment
  if front.unpack_segment(window, segment, max_links_held) is some(rows) {
    for i in 0..rows.count() { collector.add(front.article_of(u32(first + i)), rows.row(i)) }
    return
  }

  var lookup = Lookup.new()
  for list in first..min(first + lists_per_segment, front.article_count) {
    front.look_up(window, u32(list), edit lookup)
    collector.add(front.article_of(u32(list)), lookup.links())
  }
}
