// Says when `unpack` shouldn't hold an archive's links, and had better look up each article in
// turn.
import ./archive { Front, segment_count }

// Each segment is unpacked on one core. With fewer than `min_segments`, lists that take over
// `max_unshared_bits` are better shared among the cores one by one.
const min_segments = 3
const max_unshared_bits = 1 << 20

pub fn would_leave_cores_idle(front: Front) -> Bool {
  segment_count(front.article_count) < min_segments and front.stream_bits > max_unshared_bits
}

// The links mustn't take far more memory than their archive does. So a segment may have some for
// each of its own bytes, and an equal share of a pool. That has some for each byte of all the
// lists, and a number that any archive gets for free.
const own_links_per_byte = 2
const pooled_links_per_byte = 2
const free_links = 1 << 20

// Lists that are long enough to come to more than this are about as quick to look up in turn.
pub const max_segment_links = 1 << 22

// The most links that a segment of `own_bytes` may have, if all the lists take `all_bytes`.
pub fn allowance(front: Front, own_bytes: Size, all_bytes: Size) -> Size {
  require front.article_count > 0

  min(own_links_per_byte * own_bytes + share_of_pool(front, all_bytes), max_segment_links)
}

pub fn share_of_pool(front: Front, all_bytes: Size) -> Int {
  require front.article_count > 0

  (pooled_links_per_byte * all_bytes + free_links) / segment_count(front.article_count)
}
