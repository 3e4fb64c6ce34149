// What links to an article, found the slow and obvious way, for the other modules' tests.
import ./graph { Article, Graph }

pub fn articles(graph: Graph) -> List<Article> {
  List.filled_by(graph.article_count(), i => u32(i))
}

pub fn backlinks(graph: Graph, target: Article) -> List<Article> {
  articles(graph).filter(source => graph.lists.row(source).has(target))
}

pub fn others_linking(graph: Graph, target: Article) -> Int {
  backlinks(graph, target).count(source => source != target)
}

pub fn orphans(graph: Graph) -> List<Article> {
  articles(graph).filter(article => others_linking(graph, article) == 0)
}

pub fn popular(graph: Graph, top: Int) -> List<(Article, Int)> {
  counts = articles(graph).map(article => others_linking(graph, article))
  var found = List<(Article, Int)>()
  for count in reverse 1..graph.article_count() + 1 {
    for article in articles(graph) {
      if counts[article] == count and found.size < top { found.push((article, count)) }
    }
  }

  found
}
