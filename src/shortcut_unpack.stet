// The shortcut for `unpack`, which unpacks every segment and holds all the links.
//
// It also gives up on a sound archive that's past the limits in unpack_limits.stet, or in which a
// list's source is in another segment.
part of shortcut

// Returns every article's links.
pub fn unpack(path: Path) -> Shelves? {
  // It only answers for a file that would open whole, so not for one that's cut or has a changed
  // byte, and it gives the links that a lookup would there.
  claim every sealed: List<u8> {
    if result is some(found) and io.holds(path.display(), sealed) {
      envelope.is_intact(sealed)
        and found.count() == archive.open(sealed).article_count()
        and every article in 0..found.count() {
          archive.open(sealed).says(article, found.at(article))
        }
    }
  }

  // Past their first million, it holds at most four links for each byte of the archive.
  claim every sealed: List<u8> {
    if result is some(found) and io.holds(path.display(), sealed) {
      found.link_count() <= 4 * sealed.size + (1 << 20)
    }
  }

  // A segment takes about three times its shelf's memory while it's read, so none may be large.
  claim if result is some(found) {
    every shelf in found.shelves { shelf.rows.items.size < 5_000_000 }
  }

  claim never uses files except [files.read]
  claim never panics

  with_reader(path, (reader, front) => unpack_from(reader, front))
}

fn unpack_from(reader: PieceReader, front: Front) -> Shelves {
  claim if succeeds { result.link_count() <= 4 * reader.lists_size() + (1 << 20) }
  claim if succeeds { result.count() == front.article_count }
  claim if succeeds {
    every shelf in result.shelves { shelf.rows.items.size <= max_segment_links }
  }

  claim every sealed: List<u8> {
    if succeeds and reader.is_of(sealed) and reader.has_front(front, sealed) {
      envelope.is_intact(sealed)
        and result.count() == archive.open(sealed).article_count()
        and every article in 0..result.count() {
          archive.open(sealed).says(article, result.at(article))
        }
    }
  } by {
    reader.opens_whole(front, sealed)
  }

  claim never panics

  if unpack_limits.would_leave_cores_idle(front) { fail Unusual {} }
  parts = cores.map(segments_of(front), segment => unpack_segment(reader, front, segment))
  prove every k in 0..parts.size {
    parts[k].1.rows.items.size <= max_segment_links
      and is_allowed(reader, front, k, parts[k].1.rows.items.size)
  }

  prove every sealed: List<u8> {
    if reader.is_of(sealed) {
      every k in 0..parts.size {
        parts[k].0.is_from(sealed)
          and front.has_segment(reader.lists_in(front, sealed), k, parts[k].1.rows)
      }
    }
  }

  found = Shelves { shelves: reader.confirmed(parts), places: front.directory() }
  proof if front.article_count > 0 {
    allowances_add_up(reader, front, found.shelves, found.shelves.size)
  }

  prove every sealed: List<u8> {
    if reader.is_of(sealed) {
      every article in 0..found.count() {
        front.gives(reader.lists_in(front, sealed), front.list(article), found.at(article))
      }
    }
  }

  found
}

fn unpack_segment(reader: PieceReader, front: Front, segment: Size) -> (Receipt, Shelf) {
  require segment < segment_count(front.article_count)

  claim if succeeds {
    result.1.rows.items.size <= max_segment_links
      and is_allowed(reader, front, segment, result.1.rows.items.size)
  }

  claim every sealed: List<u8> {
    if succeeds and reader.is_of(sealed) {
      result.0.is_from(sealed)
        and front.has_segment(reader.lists_in(front, sealed), segment, result.1.rows)
    }
  }

  claim never panics

  piece = reader.read_segment(front, segment)
  max_links = unpack_limits.allowance(front, piece.size(), reader.lists_size())
  rows = front.unpack_segment(piece.window(), segment, max_links) else fail Unusual {}
  prove every sealed: List<u8> {
    if reader.is_of(sealed) {
      front.has_segment(reader.lists_in(front, sealed), segment, rows)
    }
  } by {
    front.windows_agree(piece.window(), reader.lists_in(front, sealed))
  }

  (piece.receipt, Shelf.of(rows, front.article_count))
}
