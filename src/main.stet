// The command line. Only this module touches files.
import cli
import io
import ./invent
import ./listing

// Shrinks an encyclopaedia's links into an archive in which they can still be looked up.
data Options { command: Command }

type Command =
  | generate(listing: cli.FileOrDash, Recipe)  // make up an encyclopaedia, and write its links

data Recipe {
  links: u32 = 10_000_000,  // how many links to make up
  seed: u64 = 1,            // the same seed gives the same encyclopaedia
}

Options is cli.Cli { command as "COMMAND" }
Recipe is cli.Cli { links as "--links N", seed as "--seed N" }

fn generate(to: Path?, recipe: Recipe) {
  graph = invent.encyclopaedia(recipe.links, recipe.seed)
  io.save_or_print(to, add => {
    listing.write(
      graph.article_count(),
      (first, end) => listing.format_graph(graph, first, end),
      add,
    )
  })
}

fn run(command: Command) {
  match command {
    :generate(to, recipe) => generate(to.path(), recipe)
  }
}

fn main() -> u8 {
  options = cli.read<Options>("linkpack") catch e { return cli.report(e) }
  run(options.command) catch e { return io.report(2, "linkpack: {e}") }
  0
}
