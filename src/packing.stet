// Packs a graph in two passes. The first chooses each list's source and counts the numbers to be
// coded, which settles the codes and the archive's exact size. The second writes them.
import parallel
import ./archive { Sizes, lists_per_segment, segment_count }
import ./bits
import ./codes { Encoder, Tally }
import ./graph { Article, Graph }
import ./numbering { Numbering }
import ./rows { Rows }
import ./sources

// Each part of the first pass has a tally of its own, so there shouldn't be too many.
const max_survey_parts = 64

pub type Plan { renumbering: Numbering?, encoder: Encoder, pub readonly sizes: Sizes }

pub fn plan(graph: Graph, take renumbering: Numbering?) -> Plan {
  tally = parallel.fold(
    segment_count(graph.article_count()),
    max_survey_parts,
    Tally.new(),
    (edit tally, number) => Segment.new(graph, renumbering, number).count(edit tally),
    (edit tally, take later) => tally.merge(later),
  )

  encoder = Encoder.fitted_to(tally)
  sizes =
    Sizes.new(u32(graph.article_count()), renumbering is not none, encoder, encoder.bits_for(tally))
  Plan { renumbering, encoder, sizes }
}

// The coded lists of a segment, and the offset at which each of them ends.
data Piece { stream: bits.Writer, ends: List<Int> }

// `graph` has to be the one that the plan was made for.
pub fn Plan.write(self, graph: Graph) -> List<u8> {
  pieces = parallel.filled_by(
    segment_count(graph.article_count()),
    number => Segment.new(graph, @renumbering, number).write(@encoder),
  )
  var stream = bits.Writer.new(), starts: List<Int> = [0]
  for piece in take pieces {
    for end in piece.ends { starts.push(stream.bit_count() + end) }
    stream.append(piece.stream)
  }

  archive.assemble(@encoder, @renumbering, starts, stream)
}

// The lists of consecutive articles, starting with `first`, under their new numbers. They're made
// afresh for each pass, since a renumbered copy of the whole graph would double its memory.
type Segment { first: Article, lists: Rows }

fn Segment.new(graph: Graph, renumbering: Numbering?, number: Int) -> Segment {
  first = number * lists_per_segment
  end = min(first + lists_per_segment, graph.article_count())
  numbers = renumbering
    else return Segment { first: u32(first), lists: graph.lists.range(first, end) }
  var lists = graph.lists.gather(numbers.originals[first..end])
  lists.translate(numbers.new_numbers)
  Segment { first: u32(first), lists }
}

simd fn Segment.count(take self, edit tally: Tally) {
  sources.spell_all(take @lists, @first, spelling => {
    spelling.each_number((context, number) => tally.add(context, number))
  })
}

simd fn Segment.write(take self, encoder: Encoder) -> Piece {
  var stream = bits.Writer.new(), ends = List<Int>()
  sources.spell_all(take @lists, @first, spelling => {
    spelling.each_number((context, number) => encoder.put(edit stream, context, number))
    ends.push(stream.bit_count())
  })

  Piece { stream, ends }
}
