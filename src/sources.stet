// Chooses the earlier list that each list copies from.
//
// A hash table remembers the last few lists that had each link. A list's links vote for those, and
// the ones with the most votes are tried. So looking back over thousands of lists costs no more
// than looking back over ten.
import ./archive { max_copies }
import ./graph { Article }
import ./lists { Difference }
import ./rows { Rows }

pub const max_lists = 0xffff
const hash_bits = 16
const finalist_count = 3

// Deep in a chain, a list is of less use to later ones. This is what each step down is charged.
const bits_per_copy = 4

// A list's position plus 1, so that 0 can stand for none.
type Ticket = u16

data Candidate { ticket: Ticket = 0, votes: u32 = 0 }

type Search {
  recent: List<[Ticket; 4]>,  // by a link's hash, newest first
  votes: List<u32>,           // by ticket, and all 0 between lists
  copies: List<u8> = [],      // for each list so far, how many copies a lookup of it follows
  difference: Difference = Difference.new(),
}

// Returns how far back each list's source is, or 0 if it's better off without one. The lists belong
// to consecutive articles, starting with `first`.
pub fn choose(lists: Rows, first: Article) -> List<u16> {
  require lists.count() <= max_lists

  var search = Search {
    recent: List.filled(1 << hash_bits, [0; 4]),
    votes: List.filled(lists.count() + 1, 0),
  }

  List.filled_by(lists.count(), list => {
    distance = search.best_distance(lists, list, first + u32(list))
    copies = if distance == 0 { 0 } else { search.copies[list - distance] + 1 }
    search.copies.push(copies)
    if copies < max_copies { search.offer(lists.row(list), u16(list + 1)) }
    u16(distance)
  })
}

fn Search.best_distance(edit self, lists: Rows, list: Int, article: Article) -> Int {
  links = lists.row(list)
  @difference.compare(links, [])
  var best = 0, best_bits = estimated_bits(@difference, article, 0)
  for finalist in @finalists(links) {
    if finalist.votes == 0 { break }
    source = Int(finalist.ticket) - 1
    if lists.row(source).size > longest_source(links.size) { continue }
    @difference.compare(links, lists.row(source))
    bits = estimated_bits(@difference, article, u32(list - source))
      + bits_per_copy * Int(@copies[source])
    if bits < best_bits { (best, best_bits) = (list - source, bits) }
  }

  best
}

// Trying a source takes time in proportion to its size, and so does every lookup that goes through
// it. Without a limit, one article that lists all the others would slow down thousands.
fn longest_source(link_count: Size) -> Int { 4 * link_count + 64 }

// Returns the lists that seem to have most of these links, best first.
fn Search.finalists(edit self, links: [Article]) -> [Candidate; finalist_count] {
  for link in links {
    for ticket in @recent[hash(link)] { @votes[ticket] += u32(ticket != 0) }
  }

  var finalists = [Candidate {}; finalist_count]
  for link in links {
    for ticket in @recent[hash(link)] {
      var candidate = Candidate { ticket, votes: replace(edit @votes[ticket], 0) }
      if candidate.votes <= finalists[finalist_count - 1].votes { continue }
      for edit finalist in finalists {
        if candidate.votes > finalist.votes { swap(edit candidate, edit finalist) }
      }
    }
  }

  finalists
}

// Lets later lists find this one.
fn Search.offer(edit self, links: [Article], ticket: Ticket) {
  for link in links {
    edit recent = @recent[hash(link)]
    if recent[0] != ticket { recent = [ticket, recent[0], recent[1], recent[2]] }
  }
}

inline fn hash(link: Article) -> Int { (link *% 0x9e37_79b1) >> (32 - hash_bits) }

// The codes aren't known yet, but a number's token takes about three bits, and its width the rest.
fn estimated_bits(difference: Difference, article: Article, distance: u32) -> Int {
  var total = 0
  difference.spell(article, distance, (_, number) => { total += 2 + u64(number).bit_width() })
  total
}
