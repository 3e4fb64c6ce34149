// The encyclopaedia's links, uncompressed.
import ./rows { Rows }

// Articles are numbered from 0.
pub type Article = u32

pub const max_articles = 0xffff_ffff

// This is above every article's number.
pub const no_article: Article = max_articles

// There's a row for each article. Each is ascending, has no repeats and names only articles that
// exist, which the rest of the program relies on.
pub type Graph { pub readonly lists: Rows } where lists.count() <= max_articles

pub type BadLink = repeated(source: Int, target: Article) | dangling(source: Int, target: Article)

BadLink is Shown {
  fn text(self) -> LogLine {
    match self {
      :repeated(source, target) => "article {source} links to {target} twice"
      :dangling(source, target) => "article {source} links to {target}, which doesn't exist"
    }
  }
}

// Makes a graph from lists whose links may be in any order.
pub fn Graph.new(take lists: Rows) -> Graph fails BadLink {
  require lists.starts.first() == 0, lists.starts.last() == lists.items.size

  article_count = lists.count()
  for source in 0..article_count {
    edit links = lists.row(source)
    if not links.is_sorted() { links.sort() }
    for i in 1..links.size {
      if links[i - 1] == links[i] { fail :repeated(source, links[i]) }
    }

    if links.last() is some(last) and last >= article_count { fail :dangling(source, last) }
  }

  Graph { lists }
}

pub fn Graph.article_count(self) -> Size { @lists.count() }

pub fn Graph.link_count(self) -> Size { @lists.items.size }

pub fn Graph.links(self, article: Int) -> [Article] { @lists.row(article) }
