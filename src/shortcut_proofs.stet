// Steps in the proof that `unpack` holds few links beside the size of the archive.
part of shortcut

// Whether a segment may have this many links.
spec fn is_allowed(reader: PieceReader, front: Front, segment: Int, link_count: Int) -> Bool {
  opaque

  own_bytes = reader.edge(front, segment + 1) - reader.edge(front, segment)
  front.article_count > 0
    and link_count <= 2 * own_bytes + share_of_pool(front, reader.lists_size())
}

proof fn allowances_add_up(reader: PieceReader, front: Front, found: [Shelf], count: Int) {
  require 0 <= count <= found.size, front.article_count > 0
  require every k in 0..found.size { is_allowed(reader, front, k, found[k].rows.items.size) }

  claim found[..count].sum(shelf => shelf.rows.items.size)
    <= 2 * reader.edge(front, count) + count * share_of_pool(front, reader.lists_size())

  if count > 0 { allowances_add_up(reader, front, found, count - 1) }
}
