// Packs a graph in two passes. The first chooses each list's source and counts the numbers to be
// coded, which settles the codes and the archive's exact size. The second writes them.
import parallel
import sorted/numbers { sort_u32s }
import ./archive { Sizes }
import ./bits
import ./codes { Context, Encoder, Tally }
import ./graph { Article, Graph }
import ./lists { Difference }
import ./numbering { Numbering }
import ./rows { Rows }
import ./sources

// A core works on a segment of this many lists at a time, and a source is in the same segment.
const lists_per_segment = 8192

// Each part of the first pass has a tally of its own, so there shouldn't be too many.
const max_survey_parts = 64

// `distances` says how far back each list's source is.
pub type Plan {
  renumbering: Numbering?,
  distances: List<u16>,
  encoder: Encoder,
  pub readonly sizes: Sizes,
}

data Survey { distances: List<u16>, tally: Tally }

pub fn plan(graph: Graph, take renumbering: Numbering?) -> Plan {
  survey = parallel.fold(
    segment_count(graph),
    max_survey_parts,
    Survey { distances: [], tally: Tally.new() },
    (edit survey, number) => survey.add(Segment.new(graph, renumbering, number)),
    (edit survey, take later) => {
      survey.distances.extend(later.distances)
      survey.tally.merge(later.tally)
    },
  )

  encoder = Encoder.fitted_to(survey.tally)
  sizes = Sizes.new(
    u32(graph.article_count()),
    renumbering is not none,
    encoder,
    encoder.bits_for(survey.tally),
  )
  Plan { renumbering, distances: survey.distances, encoder, sizes }
}

fn Survey.add(edit self, take segment: Segment) {
  for list, distance in sources.choose(segment.lists, segment.first) {
    segment.spell(list, distance, (context, number) => @tally.add(context, number))
    @distances.push(distance)
  }
}

// The coded lists of a segment, and the offset at which each of them ends.
data Piece { stream: bits.Writer, ends: List<Int> }

// `graph` has to be the one that the plan was made for.
pub fn Plan.write(self, graph: Graph) -> List<u8> {
  pieces = parallel.filled_by(
    segment_count(graph),
    number => @write_piece(Segment.new(graph, @renumbering, number)),
  )
  var stream = bits.Writer.new(), starts: List<Int> = [0]
  for piece in take pieces {
    for end in piece.ends { starts.push(stream.bit_count() + end) }
    stream.append(piece.stream)
  }

  archive.assemble(@encoder, @renumbering, starts, stream)
}

fn Plan.write_piece(self, take segment: Segment) -> Piece {
  var stream = bits.Writer.new(), ends = List<Int>()
  for list in 0..segment.lists.count() {
    distance = @distances[list + segment.first]
    segment.spell(list, distance, (context, number) => @encoder.put(edit stream, context, number))
    ends.push(stream.bit_count())
  }

  Piece { stream, ends }
}

// The lists of consecutive articles, starting with `first`, under their new numbers. They're made
// afresh for each pass, since a renumbered copy of the whole graph would double its memory.
type Segment { first: Article, lists: Rows, difference: Difference }

fn segment_count(graph: Graph) -> Int { graph.article_count().ceil_div(lists_per_segment) }

fn Segment.new(graph: Graph, renumbering: Numbering?, number: Int) -> Segment {
  first = number * lists_per_segment
  var lists = Rows {}
  for article in first..min(first + lists_per_segment, graph.article_count()) {
    if renumbering is some(numbers) {
      start = lists.items.size
      for link in graph.links(numbers.originals[article]) {
        lists.items.push(numbers.new_numbers[link])
      }

      sort_u32s(edit lists.items[start..])
    } else {
      lists.items.extend(graph.links(article))
    }

    lists.end_row()
  }

  Segment { first: u32(first), lists, difference: Difference.new() }
}

inline fn Segment.spell(edit self, list: Int, distance: u16, emit: fn(Context, u32)) {
  source = if distance == 0 { [] } else { @lists.row(list - distance) }
  @difference.compare(@lists.row(list), source)
  @difference.spell(@first + u32(list), distance, emit)
}
