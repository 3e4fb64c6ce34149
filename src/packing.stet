// Packs a graph in two passes. The first counts the numbers to be coded, which settles the codes
// and the archive's exact size. The second writes them.
import parallel
import ./archive { Sizes }
import ./bits
import ./codes { Context, Encoder, Tally }
import ./graph { Graph }
import ./lists { Difference }

// Each core works on a segment of this many lists at a time.
const lists_per_segment = 8192

// Each has a tally of its own. It's fixed, and so the archive is the same on any number of cores.
const max_survey_parts = 64

pub type Plan { encoder: Encoder, pub readonly sizes: Sizes }

pub fn plan(graph: Graph) -> Plan {
  tally = parallel.fold(
    segment_count(graph),
    max_survey_parts,
    Tally.new(),
    (edit tally, segment) => {
      spell_segment(graph, segment, (context, number) => tally.add(context, number))
    },
    (edit tally, take later) => tally.merge(later),
  )

  encoder = Encoder.fitted_to(tally)
  Plan { sizes: Sizes.new(u32(graph.article_count()), encoder, encoder.bits_for(tally)), encoder }
}

// The coded lists of a segment, and the offset at which each of them ends.
data Piece { stream: bits.Writer, ends: List<Int> }

// `graph` has to be the one that the plan was made for.
pub fn Plan.write(self, graph: Graph) -> List<u8> {
  pieces = parallel.filled_by(segment_count(graph), segment => @write_segment(graph, segment))
  var stream = bits.Writer.new(), starts: List<Int> = [0]
  for piece in take pieces {
    for end in piece.ends { starts.push(stream.bit_count() + end) }
    stream.append(piece.stream)
  }

  archive.assemble(@encoder, starts, stream)
}

fn Plan.write_segment(self, graph: Graph, segment: Int) -> Piece {
  var stream = bits.Writer.new(), ends = List<Int>(), difference = Difference.new()
  (first, end) = segment_range(graph, segment)
  for article in first..end {
    difference.compare(graph.links(article), [])
    difference.spell(
      u32(article),
      0,
      (context, number) => @encoder.put(edit stream, context, number),
    )
    ends.push(stream.bit_count())
  }

  Piece { stream, ends }
}

inline fn spell_segment(graph: Graph, segment: Int, emit: fn(Context, u32)) {
  var difference = Difference.new()
  (first, end) = segment_range(graph, segment)
  for article in first..end {
    difference.compare(graph.links(article), [])
    difference.spell(u32(article), 0, emit)
  }
}

fn segment_count(graph: Graph) -> Int { graph.article_count().ceil_div(lists_per_segment) }

fn segment_range(graph: Graph, segment: Int) -> (Int, Int) {
  (segment * lists_per_segment, min((segment + 1) * lists_per_segment, graph.article_count()))
}
