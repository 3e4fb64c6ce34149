// The command line.
import cli
import cores
import io
import ./archive
import ./archive_file
import ./article_list { BadListLine, Operand }
import ./backlinks { BacklinkRows, Backlinks, Sieve }
import ./compressor
import ./demo
import ./envelope { Damage }
import ./finder { Finder }
import ./graph { Article, BadLink }
import ./invent
import ./listing { BadLine }
import ./listing_file
import ./listing_writer
import ./popularity { Popularity, Score }
import ./report
import ./rows { RowSupplier }
import ./shortcut
import ./sweep { Collector }

// Shrinks an encyclopaedia's links into an archive in which they can still be looked up.
data Options { command: Command }

type Command =
  | demo(Recipe)  // make up an encyclopaedia, pack it in memory, and report
  | generate(listing: cli.FileOrDash, Recipe)  // make up an encyclopaedia, and write its links
  | pack(listing: cli.FileOrDash, archive: cli.File)  // compress links, and report bits per link
  // write all of an archive's links
  | unpack(archive: cli.File, listing: cli.FileOrDash, Direction)
  // print the links of just these articles (links ARCHIVE - reads them from standard input)
  | links(archive: cli.File, articles: Articles)
  // print what links to these articles (backlinks ARCHIVE - reads them from standard input)
  | backlinks(archive: cli.File, articles: Articles)
  | orphans(archive: cli.File)           // print the articles that no other links to
  | popular(archive: cli.File, Ranking)  // print the articles that the most others link to

// Their numbers, or a lone `-`.
type Articles = List<Operand> where it.size > 0

data Recipe {
  links: u32 = 10_000_000,  // how many links to make up
  seed: u64 = 1,            // the same seed gives the same encyclopaedia
}

data Direction {
  reversed: Bool,  // write what links to each article, and not what it links to
}

data Ranking {
  top: Top = 10,  // how many articles to print, at most
}

type Top = Int where 1 <= it <= 4_294_967_295

Options is cli.Cli { command as "COMMAND" }
Recipe is cli.Cli { links as "--links N", seed as "--seed N" }
Direction is cli.Cli { reversed as "--reversed" }
Ranking is cli.Cli { top as "--top N" }

data NoSuchArticle { article: Int, article_count: Int }
data NoArticles {}
data OutputIsInput {}
data ArchiveIsStdin {}
data ArchiveIsStdout {}

// An archive of no articles is only saved where nothing was found to lose.
claim before io.save(path, saved, _) {
  (archive.open(saved) returns opened and opened.article_count() > 0)
    or (last io.stat(path) returned found
      and if found is some(file) { file.kind != :file or file.size <= 0 })
}

const stdin: Path = "/dev/stdin"
const stdout: Path = "/dev/stdout"

// A terminal or a socket can be both, since writing to it doesn't change what's read.
fn protect(input: Path, output: Path) {
  if not io.is_same_file(input, output) { return }
  if io.stat(input)?.kind is not some(:char_device | :socket) { fail OutputIsInput {} }
}

// It goes to standard output if there's no path.
fn write_listing(to: Path?, lists: any RowSupplier) {
  io.save_or_print(to, add => listing_writer.write_all(lists, add))
}

fn generate(to: Path?, recipe: Recipe) {
  write_listing(to, invent.encyclopaedia(recipe.links, recipe.seed).lists)
}

fn pack(from: Path?, to: Path) {
  // What's saved is an archive of the graph that was read from the user's listing.
  claim before io.save(_, saved, _) {
    any listing_file.read(path) returned graph {
      path == from and archive.open(saved) returns opened and opened.is_of(graph)
    }
  }

  // It goes where the user asked and nowhere else, and it's there if the command succeeds.
  claim before io.save(path, _, durable) { path == to and durable }
  claim if succeeds { io.save returned _ }

  claim never uses files except [files.read, io.save]

  protect(from else stdin, to)
  protect(from else stdin, stdout)
  if io.is_same_file(to, stdout) and io.stat(to)?.kind != :char_device { fail ArchiveIsStdout {} }

  graph = listing_file.read(from)
  (sealed, comparison) = compressor.compress(graph)

  // An empty listing is what's left of a pipe whose writer failed.
  if graph.article_count() == 0 and has_contents(to) { fail NoArticles {} }
  io.save(to, sealed)
  io.with_stdout(add => add("{report.describe(graph, comparison)}\n"))
}

fn has_contents(path: Path) -> Bool {
  io.stat(path) is some(found) and found.kind == :file and found.size > 0
}

fn unpack(from: Path, to: Path?) {
  protect(from, to else stdout)
  if shortcut.unpack(from) is some(found) { return write_listing(to, found) }

  // The shortcut gave up, so the archive is either damaged or better read an article at a time.
  sealed = archive_file.read_whole(from)
  opened = archive.open(sealed)
  write_listing(to, Finder.new(opened))
}

// It takes the operands, so that their memory is free again before the archive is read.
fn articles_named(from: Path, take operands: Articles) -> List<Int> {
  if operands is not [:dash] { return article_list.of_operands(operands) }

  if io.is_same_file(from, stdin) { fail ArchiveIsStdin {} }
  protect(stdin, stdout)
  article_list.read(io.stdin())
}

// Prints nothing unless every article can be looked up.
fn print_links(from: Path, articles: [Int]) {
  // Whichever way the archive is read, it's asked for the articles named, in the order named.
  claim before shortcut.look_up(_, asked) { asked == articles }
  claim before Finder.answers(_, asked) {
    asked.size == articles.size and every i, article in articles { asked[i] == article }
  }

  protect(from, stdout)
  if shortcut.look_up(from, articles) is some(found) { return print_lines(articles, found) }

  sealed = archive_file.read_whole(from)
  opened = archive.open(sealed)
  wanted = existing(articles, opened.article_count())
  print_lines(articles, Finder.new(opened).answers(wanted))
}

// `lists` has a row for each of the articles, which are known to exist.
fn print_lines(articles: [Int], lists: any RowSupplier) {
  io.with_stdout(add => listing_writer.write(lists, i => u32(articles[i]), add))
}

fn existing(articles: [Int], article_count: u32) -> List<Article> {
  for article in articles {
    if not (0 <= article < article_count) { fail NoSuchArticle { article, article_count } }
  }

  articles.map(article => u32(article))
}

// Whether all that's been read of the file, whole or in pieces, agrees with these bytes.
spec fn was_read(from: Path, sealed: [u8]) -> Bool {
  io.holds(from.display(), sealed) and every archive_file.read_whole(path) returned bytes {
    if path == from { bytes == sealed }
  }
}

spec fn was_intact(from: Path) -> Bool {
  every sealed: List<u8> {
    if was_read(from, sealed) { envelope.is_intact(sealed) }
  }
}

// Gives every list of an archive to the collector that `start` makes for its number of articles.
fn collect<C: Collector, E>(from: Path, start: pure fn(u32) -> C fails E) -> C {
  proved require every count: u32 {
    if start(count) returns empty { sweep.is_new(empty, count) }
  }

  claim every sealed: List<u8> {
    if succeeds and was_read(from, sealed) {
      envelope.is_intact(sealed)
        and sweep.is_all_of(result.seen(), archive.open(sealed))
        and result.goal() == start(archive.open(sealed).article_count()).goal()
    }
  }

  claim never uses files except [files.read]

  if shortcut.collect(from, start) is some(collector) { return collector }

  sealed = archive_file.read_whole(from)
  opened = archive.open(sealed)
  sweep.whole(opened, start(opened.article_count()))
}

fn print_backlinks(from: Path, articles: [Int]) {
  // What's handed over to be printed is the archive's backlinks, for the articles named, in order.
  claim before write_backlinks(found, asked, _) {
    asked.size == articles.size
      and (every i, article in articles { asked[i] == article })
      and every sealed: List<u8> {
        if was_read(from, sealed) { found.is_of(archive.open(sealed), asked) }
      }
  }

  claim before io.with_stdout(_) { was_intact(from) }
  claim never uses files except [files.read]

  protect(from, stdout)
  found = collect(from, count => Sieve.new(existing(articles, count), count)).finish()
  io.with_stdout(add => write_backlinks(found, articles.map(article => u32(article)), add))
}

// A backlink takes eight bytes until it's written, so each sweep only looks for some articles'.
const reversing_sweeps = 3

fn unpack_reversed(from: Path, to: Path?) {
  claim before write_backlinks(found, asked, _) {
    any archive_file.read_whole(path) returned bytes {
      path == from and found.is_of(archive.open(bytes), asked)
    }
  }

  claim before io.save_or_print(out, _) {
    out == to and any archive_file.read_whole(path) returned bytes {
      path == from and envelope.is_intact(bytes)
    }
  }

  claim never uses files except [files.read, io.save_or_print]

  protect(from, to else stdout)

  // It's held whole, so no later sweep can find a fault that the first didn't.
  sealed = archive_file.read_whole(from)
  opened = archive.open(sealed)
  io.save_or_print(to, add => {
    count = opened.article_count()
    for k in 0..reversing_sweeps {
      (first, end) = (k * count / reversing_sweeps, (k + 1) * count / reversing_sweeps)
      articles = List.filled_by(end - first, i => u32(first + i))
      write_backlinks(sweep.whole(opened, Sieve.new(articles, count)).finish(), articles, add)
    }
  })
}

fn write_backlinks(found: Backlinks, articles: [Article], add: fn([u8]) fails io.Error) {
  listing_writer.write(BacklinkRows { found, articles }, i => articles[i], add)
}

fn read_popularity(from: Path) -> Popularity {
  claim every sealed: List<u8> {
    if succeeds and was_read(from, sealed) {
      envelope.is_intact(sealed) and result.is_of(archive.open(sealed))
    }
  }

  claim never uses files except [files.read]

  collect(from, count => Popularity.new(count))
}

fn print_orphans(from: Path) {
  claim before print_articles(found) {
    every sealed: List<u8> {
      if was_read(from, sealed) { popularity.are_orphans(found, archive.open(sealed)) }
    }
  }

  claim before io.with_stdout(_) { was_intact(from) }
  claim never uses files except [files.read]

  protect(from, stdout)
  print_articles(read_popularity(from).orphans())
}

fn print_articles(articles: [Article]) {
  io.with_stdout(add => for article in articles { add("{article}\n") })
}

fn print_popular(from: Path, top: Top) {
  claim before print_scores(found) {
    every sealed: List<u8> {
      if was_read(from, sealed) {
        popularity.are_most_popular(found, archive.open(sealed), top)
      }
    }
  }

  claim before io.with_stdout(_) { was_intact(from) }
  claim never uses files except [files.read]

  protect(from, stdout)
  print_scores(read_popularity(from).most_popular(top))
}

fn print_scores(scores: [Score]) {
  io.with_stdout(add => for score in scores { add("{score.article} {score.count}\n") })
}

fn run(take command: Command) {
  // They save about a twentieth of the time, except in a lookup, which touches little memory.
  if command is not :links(_, _) { cores.use_huge_pages() }
  match take command {
    :demo(recipe) => demo.run(recipe.links, recipe.seed)
    :generate(to, recipe) => generate(to.path(), recipe)
    :pack(from, to) => pack(from.path(), to.path())
    :unpack(from, to, direction) if direction.reversed => unpack_reversed(from.path(), to.path())
    :unpack(from, to, _) => unpack(from.path(), to.path())
    :links(from, articles) => print_links(from.path(), articles_named(from.path(), articles))
    :backlinks(from, articles) =>
      print_backlinks(from.path(), articles_named(from.path(), articles))
    :orphans(from) => print_orphans(from.path())
    :popular(from, ranking) => print_popular(from.path(), ranking.top)
  }
}

const refused = 1     // the exit code when the input is wrong
const cannot_run = 2  // the exit code when the command line is, or a file can't be used

fn main() -> u8 {
  options = cli.read<Options>("linkpack") catch e { return cli.report(e) }
  run(take options.command) catch e {
    return match e {
      Damage(damage) => io.report(refused, "linkpack: {damage.message}")
      BadLine(mistake) => io.report(refused, "linkpack: {mistake}")
      BadListLine(mistake) => io.report(refused, "linkpack: {mistake}")
      BadLink(mistake) => io.report(refused, "linkpack: {mistake}")
      NoSuchArticle { article, article_count } => io.report(
        refused,
        "linkpack: there's no article {article}: the archive has {article_count}, counting from 0",
      )
      NoArticles(_) => io.report(
        refused,
        "linkpack: the listing has no articles, so it won't replace a file that isn't empty",
      )
      cli.Error(mistake) => cli.report(mistake)
      OutputIsInput(_) => io.report(cannot_run, "linkpack: the output would overwrite the input")
      ArchiveIsStdin(_) => io.report(
        cannot_run,
        "linkpack: the archive can't come from standard input, since the articles do",
      )
      ArchiveIsStdout(_) => io.report(
        cannot_run,
        "linkpack: the archive can't go to standard output, since the report does",
      )
      io.Error(reason) => io.report(cannot_run, "linkpack: {reason}")
    }
  }

  0
}
