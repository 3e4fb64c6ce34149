// Packs a graph. The codes have to be settled first, by counting the numbers that they're for.
import cores
import parallel
import ./archive { Coded, Sizes, lists_per_segment, segment_count }
import ./codes { Encoder, Tally }
import ./graph { Article, Graph }
import ./lists
import ./numbering { Numbering }
import ./rows { Rows }
import ./sources

// Codes that are fitted to all the lists, which gives the archive's exact size without writing it.
pub data Plan { encoder: Encoder, sizes: Sizes }

pub fn plan(graph: Graph, renumbering: Numbering?) -> Plan {
  count = segment_count(graph.article_count())
  tally = survey(graph, renumbering, count, lists_per_segment, lists_per_segment)
  encoder = Encoder.fitted_to(tally)
  article_count = u32(graph.article_count())
  Plan {
    encoder,
    sizes: Sizes.new(article_count, renumbering is not none, encoder, encoder.bits_for(tally)),
  }
}

// A smaller graph is counted whole, so that no room is wasted on codes that it doesn't need.
const min_sampled = 65536

const lists_per_sample = 1024
const min_samples = 16

// Returns codes that can code all the lists, and saves time by counting only a sample if it can.
pub fn quick_codes(graph: Graph, renumbering: Numbering?) -> Encoder {
  if graph.article_count() >= min_sampled {
    // If the lists use very few numbers, leaving room for all the others can cost too much.
    (encoder, sample) = sampled_codes(graph, renumbering)
    best_bits = Encoder.fitted_to(sample).bits_for(sample)
    if encoder.bits_for(sample) < best_bits + best_bits / 100 { return encoder }
  }

  plan(graph, renumbering).encoder
}

// Returns the sample's own tally too.
fn sampled_codes(graph: Graph, renumbering: Numbering?) -> (Encoder, Tally) {
  article_count = graph.article_count()
  count = max(segment_count(article_count) / 4, min_samples)
  sample = survey(graph, renumbering, count, lists_per_sample, article_count / count)
  var widened = copy sample
  lists.allow_any_list(
    edit widened,
    u32(article_count),
    u32(graph.lists.longest()),
    lists_per_sample,
    lists_per_segment,
  )
  (Encoder.fitted_to(widened), sample)
}

// Each part of a survey has a tally of its own, so there shouldn't be too many.
const max_survey_parts = 64

// Counts the numbers in `count` stretches of `size` lists, which start `stride` apart.
fn survey(graph: Graph, renumbering: Numbering?, count: Size, size: Size, stride: Size) -> Tally {
  parallel.fold(
    count,
    max_survey_parts,
    Tally.new(),
    (edit tally, k) => Segment.new(graph, renumbering, k * stride, size).count(edit tally),
    (edit tally, take later) => tally.merge(later),
  )
}

// The codes have to be ones that were made for this graph and numbering.
pub fn code_lists(graph: Graph, renumbering: Numbering?, encoder: Encoder) -> Coded {
  cores.fold(
    List.filled_by(segment_count(graph.article_count()), k => k * lists_per_segment),
    :in_order,
    Coded {},
    first => Segment.new(graph, renumbering, first, lists_per_segment).write(encoder),
    (edit whole, take piece) => whole.append(piece),
  )
}

// The lists of consecutive articles, starting with `first`, under their new numbers. They're made
// as they're needed, since a renumbered copy of the whole graph would double its memory.
type Segment { first: Article, lists: Rows }

fn Segment.new(graph: Graph, renumbering: Numbering?, first: Size, size: Size) -> Segment {
  end = min(first + size, graph.article_count())
  numbers = renumbering
    else return Segment { first: u32(first), lists: graph.lists.range(first, end) }
  var rows = graph.lists.gather(numbers.originals[first..end])
  rows.translate(numbers.new_numbers)
  Segment { first: u32(first), lists: rows }
}

simd fn Segment.count(take self, edit tally: Tally) {
  sources.spell_all(take @lists, @first, spelling => {
    _ = spelling.each_number((context, number) => tally.add(context, number))
  })
}

simd fn Segment.write(take self, encoder: Encoder) -> Coded {
  var coded = Coded {}
  sources.spell_all(take @lists, @first, spelling => {
    _ = spelling.each_number((context, number) => encoder.put(edit coded.stream, context, number))
    coded.end_list()
  })

  coded
}
