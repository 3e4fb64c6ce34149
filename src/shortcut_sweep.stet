// The shortcut for `backlinks`, `orphans` and `popular`, which sweeps the file as sweep.stet does
// an archive that's held whole.
part of shortcut

// Gives every list to the collector that `start` makes for the archive's number of articles.
pub fn collect<C: Collector, E>(path: Path, start: pure fn(u32) -> C fails E) -> C? {
  proved require every count: u32 {
    if start(count) returns empty { sweep.is_new(empty, count) }
  }

  // It only answers for a file that would open whole, and the collector has then been given each of
  // that archive's lists once.
  claim every sealed: List<u8> {
    if result is some(collector) and io.holds(path.display(), sealed) {
      envelope.is_intact(sealed)
        and sweep.is_all_of(collector.seen(), archive.open(sealed))
        and collector.goal() == start(archive.open(sealed).article_count()).goal()
    }
  }

  claim never uses files except [files.read]

  with_reader(path, (reader, front) => collect_from(reader, front, start(front.article_count)))
}

fn collect_from<C: Collector>(reader: PieceReader, front: Front, empty: C) -> C {
  proved require sweep.is_new(empty, front.article_count)
  claim if succeeds { result.goal() == empty.goal() }
  claim every sealed: List<u8> {
    if succeeds and reader.is_of(sealed) and reader.has_front(front, sealed) {
      envelope.is_intact(sealed)
        and sweep.is_all_of(result.seen(), archive.open(sealed))
        and archive.open(sealed).article_count() == front.article_count
    }
  } by {
    reader.opens_whole(front, sealed)
  }

  claim never panics

  shares = cores.map(List.filled_by(share_count, k => k), k => read_share(reader, front, k, empty))

  // Each collector has been given as many lists as its share has.
  prove every k in 0..share_count { sweep.fits_share(shares[k].1, front, empty.goal(), k) }

  // They're the file's own lists, and the receipts are the file's too.
  prove every sealed: List<u8> {
    if reader.is_of(sealed) {
      every k in 0..share_count {
        shares[k].0.all(receipt => receipt.is_from(sealed))
          and sweep.is_share(shares[k].1.seen(), front, reader.lists_in(front, sealed), k)
      }
    }
  }

  spec as_read = shares
  collectors = reader.confirmed_groups(shares)

  // Confirming the receipts leaves the collectors as they were.
  prove every k in 0..share_count {
    sweep.fits_share(collectors[k], front, empty.goal(), k)
      and collectors[k].seen() == as_read[k].1.seen()
  }

  sweep.joined(proof_only(front), proof_only(empty.goal()), collectors)
}

fn read_share<C: Collector>(
  reader: PieceReader,
  front: Front,
  share: Int,
  empty: C,
) -> (List<Receipt>, C) {
  proved require 0 <= share < share_count, sweep.is_new(empty, front.article_count)
  claim if succeeds { sweep.fits_share(result.1, front, empty.goal(), share) }

  claim every sealed: List<u8> {
    if succeeds and reader.is_of(sealed) {
      result.0.all(receipt => receipt.is_from(sealed))
        and sweep.is_share(result.1.seen(), front, reader.lists_in(front, sealed), share)
    }
  }

  claim never panics

  spec start = share_start(front, share)
  var receipts = List<Receipt>(), collector = empty
  for segment in first_segment(front, share)..first_segment(front, share + 1) {
    spec reached = first_list(front, segment)

    invariant collector.goal() == empty.goal(), collector.seen().size == reached - start
    invariant every sealed: List<u8> {
      if reader.is_of(sealed) {
        receipts.all(receipt => receipt.is_from(sealed))
          and sweep.are_lists(
            collector.seen(),
            front,
            reader.lists_in(front, sealed),
            start,
            reached,
          )
      }
    }

    piece = reader.read_segment(front, segment)
    sweep.read_segment(front, piece.window(), segment, edit collector)
    spec added = collector.seen()[reached - start..]
    prove every sealed: List<u8> {
      if reader.is_of(sealed) {
        sweep.is_segment(added, front, reader.lists_in(front, sealed), segment)
      }
    } by {
      front.windows_agree(piece.window(), reader.lists_in(front, sealed))
    }

    receipts.push(piece.receipt)
  }

  (receipts, collector)
}
