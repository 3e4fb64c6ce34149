// What a sweep hands over, said plainly, for the claims about collectors. None of this is run.
part of sweep

pub spec data Entry { article: Article, links: List<Article> }

// What a collector is made for: an archive's articles, and those whose backlinks it keeps.
pub spec data Goal { article_count: u32, wanted: List<Article> }

pub spec fn is_new<C: Collector>(collector: C, article_count: Int) -> Bool {
  collector.seen().is_empty() and collector.goal().article_count == article_count
}

pub spec fn first_list(front: Front, segment: Int) -> Int {
  min(segment * lists_per_segment, front.article_count)
}

pub spec fn share_start(front: Front, share: Int) -> Int {
  first_list(front, segment_count(front.article_count) * share / share_count)
}

// Whether it has this goal, and has been given as many lists as the share has.
pub spec fn fits_share<C: Collector>(collector: C, front: Front, goal: Goal, share: Int) -> Bool {
  opaque

  collector.goal() == goal
    and collector.seen().size == share_start(front, share + 1) - share_start(front, share)
}

// Whether each of the lists from `first` up to `end` can be looked up.
pub spec fn make_sense(front: Front, window: Window, first: Int, end: Int) -> Bool {
  every list: Article {
    if first <= list < end { front.links_of(window, list) succeeds }
  }
}

// Whether the entries are just those lists.
pub spec fn are_lists(seen: [Entry], front: Front, window: Window, first: Int, end: Int) -> Bool {
  seen.size == end - first and every i, entry in seen {
    front.gives(window, first + i, entry.links) and entry.article == front.article(u32(first + i))
  }
}

pub spec fn is_segment(seen: [Entry], front: Front, window: Window, segment: Int) -> Bool {
  are_lists(seen, front, window, first_list(front, segment), first_list(front, segment + 1))
}

pub spec fn is_share(seen: [Entry], front: Front, window: Window, share: Int) -> Bool {
  are_lists(seen, front, window, share_start(front, share), share_start(front, share + 1))
}

pub spec fn is_all_of(seen: [Entry], opened: Archive) -> Bool {
  are_lists(seen, opened.front, opened.lists, 0, opened.article_count())
}

// Those of the entries' articles that link to `target`.
pub spec fn sources_among(seen: [Entry], target: Article) -> [Article] {
  claim result.size <= seen.size

  seen.filter(entry => entry.links.has(target)).map(entry => entry.article)
}

// A sweep meets an article's backlinks in another order, but misses, invents and repeats none.
pub proof fn finds_backlinks(seen: [Entry], opened: Archive, target: Article) {
  require is_all_of(seen, opened)

  claim is_permutation(sources_among(seen, target), opened.backlinks(target))

  prove every source: Article {
    sources_among(seen, target).count_of(source) == opened.backlinks(target).count_of(source)
  } by {
    finds_link_once(seen, opened, source, target, seen.size)
  }
}

proof fn finds_link_once(
  seen: [Entry],
  opened: Archive,
  source: Article,
  target: Article,
  end: Int,
) {
  require is_all_of(seen, opened), 0 <= end <= seen.size

  claim sources_among(seen[..end], target).count_of(source)
    == Int(opened.has_link(source, target) and opened.front.list(source) < end)

  opened.front.lists_are_one_to_one()
  if end > 0 {
    finds_link_once(seen, opened, source, target, end - 1)
    last = seen[end - 1]
    prove sources_among(seen[..end], target)
      == sources_among(seen[..end - 1], target)
        + if last.links.has(target) { [last.article] } else { [] }
  }
}
