test "the first lane's link is one of the list's" (links: List<u32>) {
  if not links.is_empty() { expect links.has(first_link(of(links))) }
}

test "the order of the links makes no difference" (links: List<u32>) {
  expect of(links.reversed()) == of(links)
}

fn agreement(a: Picks, b: Picks) -> Int {
  List.filled_by(lane_count, lane => Int(a[lane] == b[lane])).sum()
}

test "lists agree in as many lanes as they're alike" {
  links = List.filled_by(1000, i => u32(i * i))
  var alike = 0, unlike = 0
  for at in 0..900 by 30 {
    alike += agreement(of(links[at..at + 30]), of(links[at + 10..at + 40]))
    unlike += agreement(of(links[at..at + 30]), of(links[at + 30..at + 60]))
  }

  // Half of the links that either has are in both, and there are 480 lanes in all.
  expect 210 < alike < 270 and unlike == 0
}
