// The encyclopaedia's links, uncompressed.
import parallel
import sorted/numbers { sort_u32s }
import ./rows { Rows }

// Articles are numbered from 0.
pub type Article = u32

pub const max_articles = 0xffff_ffff

// This is above every article's number.
pub const no_article: Article = max_articles

// There's a row for each article. Each is ascending, has no repeats and names only articles that
// exist, which the rest of the program relies on.
pub type Graph { pub readonly lists: Rows } where lists.count() <= max_articles

pub type BadLink = repeated(source: Int, target: Article) | dangling(source: Int, target: Article)

BadLink is Shown {
  fn text(self) -> LogLine {
    match self {
      :repeated(source, target) => "article {source} links to {target} twice"
      :dangling(source, target) => "article {source} links to {target}, which doesn't exist"
    }
  }
}

// Makes a graph from lists whose links may be in any order.
pub fn Graph.new(take lists: Rows) -> Graph fails BadLink {
  require lists.starts.first() == 0, lists.starts.last() == lists.items.size

  count = lists.count()
  bounds = List.filled_by(count.ceil_div(rows_per_task) + 1, task => {
    lists.starts[min(task * rows_per_task, count)]
  })

  Rows { starts, items } = take lists
  var links = items
  parallel.parts(edit links, bounds, (task, edit part) => {
    first = task * rows_per_task
    put_in_order(edit part, starts[first..min(first + rows_per_task, count) + 1], first, count)
  })

  Graph { lists: Rows { starts, items: links } }
}

const rows_per_task = 4096

// Sorts and checks the links of consecutive articles. `part` begins at the first of `starts`.
fn put_in_order(edit part: [Article], starts: [Int], first: Int, article_count: Size)
    fails BadLink {
  if is_in_order(part, starts, article_count) { return }
  for row in 0..starts.size - 1 {
    edit links = part[starts[row] - starts[0]..starts[row + 1] - starts[0]]
    sort_u32s(edit links)
    for i in 1..links.size {
      if links[i - 1] == links[i] { fail :repeated(first + row, links[i]) }
    }

    if links.last() is some(last) and last >= article_count { fail :dangling(first + row, last) }
  }
}

// They are if all the links exist, and each rises from the one before except where a row starts.
simd fn is_in_order(part: [Article], starts: [Int], article_count: Size) -> Bool {
  var highest = part.first() else return true
  var falls = 0
  for i in 1..part.size {
    falls += Int(part[i - 1] >= part[i])
    highest = max(highest, part[i])
  }

  for row in 1..starts.size - 1 {
    at = starts[row] - starts[0]
    if starts[row - 1] < starts[row] and at < part.size { falls -= Int(part[at - 1] >= part[at]) }
  }

  falls == 0 and highest < article_count
}

pub fn Graph.article_count(self) -> Size { @lists.count() }

pub fn Graph.link_count(self) -> Size { @lists.items.size }
