// The encyclopaedia's links, uncompressed: four bytes for each link and eight for each article.

// Articles are numbered from 0.
pub type Article = u32

pub const max_articles = 0xffff_ffff

// Article a links to targets[starts[a]..starts[a + 1]]. Each list is ascending, has no repeats and
// names only articles that exist, which the rest of the program relies on.
pub type Graph { pub readonly starts: List<Int>, pub readonly targets: List<Article> }
  where 1 <= starts.size <= max_articles + 1

pub type BadLink = repeated(source: Int, target: Article) | dangling(source: Int, target: Article)

BadLink is Shown {
  fn text(self) -> LogLine {
    match self {
      :repeated(source, target) => "article {source} links to {target} twice"
      :dangling(source, target) => "article {source} links to {target}, which doesn't exist"
    }
  }
}

// Makes a graph from lists whose links may be in any order.
pub fn Graph.new(take starts: List<Int>, take targets: List<Article>) -> Graph fails BadLink {
  require starts.first() == 0, starts.last() == targets.size

  article_count = starts.size - 1
  for source in 0..article_count {
    edit links = targets[starts[source]..starts[source + 1]]
    if not links.is_sorted() { links.sort() }
    for i in 1..links.size {
      if links[i - 1] == links[i] { fail :repeated(source, links[i]) }
    }

    if links.last() is some(last) and last >= article_count { fail :dangling(source, last) }
  }

  Graph { starts, targets }
}

pub fn Graph.article_count(self) -> Size { @starts.size - 1 }

pub fn Graph.link_count(self) -> Size { @targets.size }

pub fn Graph.links(self, article: Int) -> [Article] {
  @targets[@starts[article]..@starts[article + 1]]
}
