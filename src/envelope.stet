// The outside of an archive, which shows whether it's whole and undamaged.
//
//   8 bytes  "LNKPACK1"
//   8 bytes  the size of the whole archive, little-endian
//   …        the contents
//   8 bytes  the CRC-64 of all that comes before
import crc
import ./checksums

const signature = "LNKPACK1"
pub const header_size = 16
pub const checksum_size = 8
pub const overhead = header_size + checksum_size

// An archive is `malformed` if its checksum is right but its contents make no sense, which takes a
// forgery and not an accident.
pub table Damage | message: LogLine {
  not_an_archive | "this isn't an archive of links"
  truncated      | "the archive is cut short"
  too_long       | "the archive has extra bytes at its end"
  wrong_checksum | "the archive is damaged: its checksum doesn't match"
  malformed      | "the archive is damaged: its contents make no sense"
}

// The contents are `front` and then `rest`, whose memory is reused, since it's most of the archive.
pub fn seal(front: [u8], take rest: List<u8>) -> List<u8> {
  claim is_intact(result)

  var start = copy signature.bytes
  start.put_le64(u64(overhead + front.size + rest.size))
  start.extend(front)
  var sealed = rest
  sealed.replace_range(0, 0, start)
  sealed.put_le64(crc.crc64(0, sealed))
  sealed
}

// Refuses what can be told from a file's first bytes and its size. `start` has at least the header,
// unless the file is shorter. A pipe has no size until it's been read.
pub fn check_header(start: [u8], size: Size?) fails Damage {
  // It never refuses a sound archive.
  claim every sealed: List<u8> {
    if is_intact(sealed)
        and start.first_items(header_size) == sealed[..header_size]
        and (size is none or size == sealed.size) {
      succeeds
    }
  }

  claim never panics

  if not signature.bytes.starts_with(start.first_items(signature.size)) { fail :not_an_archive }
  real_size = size else return
  if real_size < overhead or start.size < header_size { fail :truncated }
  stated_size = start.load_le64(signature.size)
  if stated_size > u64(real_size) { fail :truncated }
  if stated_size < u64(real_size) { fail :too_long }
}

// Returns the contents.
pub fn open(sealed: [u8]) -> [u8] fails Damage {
  claim succeeds == is_intact(sealed)
  claim if succeeds { result == sealed[header_size..sealed.size - checksum_size] }
  claim never panics

  check_header(sealed, sealed.size)
  end = sealed.size - checksum_size
  if sealed.load_le64(end) != crc.crc64(0, sealed[..end]) { fail :wrong_checksum }
  sealed[header_size..end]
}

// The checksum of an archive's bytes from `start` up to `end`, for a reader that never has them all
// at once.
pub data Digest { start: Size, end: Size, checksum: u64 } where start <= end

pub spec fn Digest.is_from(self, sealed: [u8]) -> Bool {
  @end <= sealed.size and @checksum == crc.crc64_of(0, sealed[@start..@end])
}

pub fn Digest.of(bytes: [u8], start: Size) -> Digest {
  require start + bytes.size <= 1 << 56

  Digest { start, end: start + bytes.size, checksum: crc.crc64(0, bytes) }
}

// Returns none unless `next` begins where this ends.
pub fn Digest.then(self, next: Digest) -> Digest? {
  // The digests of two pieces make the digest of both.
  claim every sealed: List<u8> {
    if result is some(both) and @is_from(sealed) and next.is_from(sealed) { both.is_from(sealed) }
  } by {
    checksums.checksums_join(sealed[@start..@end], sealed[@end..next.end])
  }

  if next.start != @end { return none }
  checksum = checksums.joined(@checksum, next.checksum, next.end - next.start)
  Digest { start: @start, end: next.end, checksum }
}

// Whether `open` would accept an archive, given its header, a digest of all but its checksum, and
// that.
pub fn accepts(header: [u8], digest: Digest, checksum: [u8]) -> Bool {
  require header.size == header_size, checksum.size == checksum_size

  claim every sealed: List<u8> {
    if sealed.size >= overhead
        and sealed[..header_size] == header
        and digest.start == 0
        and digest.is_from(sealed)
        and sealed[digest.end..] == checksum {
      result == is_intact(sealed)
    }
  }

  header.starts_with(signature)
    and digest.end >= header_size
    and header.load_le64(signature.size) == u64(digest.end) + checksum_size
    and checksum.load_le64(0) == digest.checksum
}

pub spec fn is_intact(sealed: [u8]) -> Bool {
  sealed.size >= 24
    and sealed[..8] == signature.bytes
    and sealed.load_le64(8) == sealed.size
    and sealed.load_le64(sealed.size - 8) == crc.crc64_of(0, sealed[..sealed.size - 8])
}

// An archive that's cut short is never intact, wherever the cut is.
pub proof fn truncation_shows(sealed: [u8], size: Int) {
  require is_intact(sealed), 0 <= size < sealed.size

  claim not is_intact(sealed[..size])
}

// Nor is one with a changed byte, wherever that is.
pub proof fn changed_byte_shows(sealed: [u8], at: Int, byte: u8) {
  require is_intact(sealed), 0 <= at < sealed.size, byte != sealed[at]

  claim not is_intact(sealed.with_item_at(at, byte))

  end = sealed.size - 8
  if at < end { crc.crc64_shows_change(0, sealed[..end], at, byte) }
}
