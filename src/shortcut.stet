// Answers from an archive's file a segment at a time, on all cores, without ever holding all of it.
//
// This is only a shortcut, for a sound archive in a regular file. It returns none for anything
// else. The caller then opens what `archive_file.read_whole` gives, which works or says just what's
// wrong. Nothing is returned until the checksum of the whole file has been found to match.
part shortcut_unpack, shortcut_lookup, shortcut_sweep, shortcut_proofs

import cores
import io
import ./archive { Front, Window, lists_per_segment, segment_count }
import ./envelope
import ./graph { Article }
import ./pieces { PieceReader, Receipt, Unusual }
import ./ranked_set { RankedSet, members_below }
import ./shelves { Shelf, Shelves }
import ./sweep { Collector, first_list, first_segment, share_count, share_start }
import ./unpack_limits { max_segment_links, share_of_pool }

// Returns what `use` makes of the file, or none if anything at all goes wrong.
inline fn with_reader<R: Owned, E>(path: Path, use: fn(PieceReader, Front) -> R fails E) -> R? {
  {
    // A pipe can only be read once.
    if io.stat(path)?.kind != :file { return none }
    file = io.open(path)
    file.fail_if_changed(() => {
      reader = PieceReader.new(file)
      use(reader, reader.front())
    })
  } catch _ {
    none
  }
}

fn segments_of(front: Front) -> List<Size> {
  claim result.size == segment_count(front.article_count),
    every k, segment in result { segment == k }

  List.filled_by(segment_count(front.article_count), k => Size(k))
}
