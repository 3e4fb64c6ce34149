import ./archive { Sizes }
import ./samples { graph_of }

const worse = Sizes { lists: 1000, index: 3, numbering: 0, other: 2 }
const better = Sizes { lists: 9, index: 2, numbering: 1, other: 3 }

test "the table, worked by hand" {
  expect describe(graph_of([[0, 1], [1]]), Comparison { plain: worse, renumbered: better }) == """
    2 articles, 3 links

    bits per link         as numbered     renumbered
      link lists              2666.67          24.00
      index                      8.00           5.33
      original numbers           0.00           2.67
      codes and header           5.33           8.00
      total                   2680.00          40.00
    bytes                       1,005             15

    The archive is renumbered.
    """
}

test "with no links, there are no bits per link" {
  text = describe(graph_of([]), Comparison { plain: better, renumbered: better })
  expect text.contains("  total                         -              -\n")
  expect text.ends_with("keeps the original numbers, since renumbering saves nothing.")
}
