// Looks up articles by their own numbers, in an archive that's held whole.
import ./archive { Archive, Directory, Lookup }
import ./envelope { Damage }
import ./graph { Article, Graph }
import ./rows { RowSupplier, Rows }

// An archive with its directory, which takes four bytes an article. So make one for many lookups.
pub type Finder { pub readonly opened: read Archive, directory: Directory }
  claim @opened.front.has_directory(@directory)

pub fn Finder.new(opened: read Archive) -> Finder {
  Finder { opened, directory: opened.front.directory() }
}

// Leaves an article's links in `lookup`.
pub inline fn Finder.look_up(self, article: Int, edit lookup: Lookup) fails Damage {
  @opened.front.look_up_list(@opened.lists, @directory[article], edit lookup)
}

// Row i has article i's links, which are looked up when they're asked for.
pub Finder is RowSupplier {
  fn row_count(self) -> Size { @opened.article_count() }

  fn rows_within(self, first: Int, end: Int, max_links: Size) -> Rows fails Damage {
    claim if succeeds {
      every i in 0..result.count() { @opened.says(first + i, result.at(i)) }
    }

    claim if succeeds { result.is_tidy() }
    claim if succeeds and result.count() < end - first {
      @opened.front.links_of(@opened.lists, @directory[first + result.count()]) returns next
        and result.items.size + next.size > max_links
    }

    claim never panics
    claim every graph: Graph {
      if @opened.is_of(graph) { succeeds }
    }

    var rows = Rows {}, lookup = Lookup.new()
    for article in first..end {
      invariant rows.is_tidy(), rows.count() == article - first, rows.items.size <= max_links

      @look_up(article, edit lookup)
      if rows.items.size + lookup.links().size > max_links { break }
      rows.push(lookup.links())
    }

    rows
  }
}

// The links of some articles, which may repeat. There's a row for each different one, and
// `row_numbers` says which is each one's.
pub data Answers { rows: Rows, row_numbers: List<u32> }

pub fn Finder.answers(self, articles: [Article]) -> Answers fails Damage {
  require articles.all(article => article < @opened.article_count())

  claim if succeeds {
    result.row_numbers.size == articles.size and every i, article in articles {
      @opened.says(article, result.rows.at(result.row_numbers[i]))
    }
  }

  claim never panics

  // Every article of an archive that passed `holds` can be looked up.
  claim every graph: Graph {
    if @opened.is_of(graph) { succeeds }
  }

  var different = articles.sorted()
  different.dedup()
  prove every i, article in different { i <= article }
  row_numbers = articles.map(article => u32(different.partition_point(other => other < article)))
  rows = @opened.front.look_up_lists(@opened.lists, different.map(article => @directory[article]))
  Answers { rows, row_numbers }
}

// It supplies a row for each article that was named, repeats included.
pub Answers is RowSupplier {
  fn row_count(self) -> Size { @row_numbers.size }

  fn rows_within(self, first: Int, end: Int, max_links: Size) -> Rows {
    claim every i in 0..result.count() { result.at(i) == @rows.at(@row_numbers[first + i]) }

    var taken = Rows {}
    for row in @row_numbers[first..end] {
      if taken.items.size + @rows.row(row).size > max_links { break }
      taken.push(@rows.row(row))
    }

    taken
  }
}
