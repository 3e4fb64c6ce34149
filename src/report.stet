// What packing achieved, as a table for a person to read.
import ./compressor { Comparison }
import ./graph { Graph }

pub fn describe(graph: Graph, comparison: Comparison) -> Text {
  Comparison { plain, renumbered } = comparison
  link_count = graph.link_count()
  var text = "{graph.article_count().with_noun("article")}, {link_count.with_noun("link")}\n\n"
  text.add(row("bits per link", "as numbered", "renumbered"))
  for (part, before, after) in [
    ("  link lists", plain.lists, renumbered.lists),
    ("  index", plain.index, renumbered.index),
    ("  original numbers", plain.numbering, renumbered.numbering),
    ("  codes and header", plain.other, renumbered.other),
    ("  total", plain.total(), renumbered.total()),
  ] {
    text.add(row(part, per_link(before, link_count), per_link(after, link_count)))
  }

  text.add(row("bytes", plain.total().with_commas(), renumbered.total().with_commas()))
  text.add(
    if comparison.renumbering_pays() {
      "\nThe archive is renumbered."
    } else {
      "\nThe archive keeps the original numbers, since renumbering saves nothing."
    }
  )

  text
}

fn row(label: Str, before: Str, after: Str) -> Text {
  "{label.pad_end(18)}{before.pad_start(15)}{after.pad_start(15)}\n"
}

fn per_link(byte_count: Int, link_count: Size) -> Text {
  if link_count == 0 { "-" } else { (8.0 * F64(byte_count) / F64(link_count)).to_fixed(2) }
}
