// Wraps a saved tally so that damage to it is noticed. The numbers are big-endian.
//
//     "tally" | version (2 bytes) | size of the contents (8) | contents | CRC-32 of all that (4)
//
// The size catches every cut and every addition, which a checksum alone would only probably do.

import crc { crc32 }

const signature = "tally"
const version: u16 = 2

// A tally of version 1 only lacks fields that have defaults, so it's read as one of version 2 is.
const oldest_version: u16 = 1

const version_at = 5
const size_at = 7
const contents_at = 15
const checksum_size = 4

pub type BadBytes =
  | empty
  | cut_short
  | followed_by_more
  | damaged
  | not_a_tally
  | unknown_version(Int)

BadBytes is Shown {
  fn text(self) -> Text {
    match self {
      :empty => "there are no bytes to load"
      :cut_short => "the saved tally is cut short"
      :followed_by_more => "the saved tally is followed by more bytes"
      :damaged => "the saved tally doesn't match its checksum"
      :not_a_tally => "the bytes aren't a saved tally"
      :unknown_version(found) => "the saved tally has the unknown format version {found}"
    }
  }
}

pub fn wrap(contents: [u8]) -> List<u8> {
  claim is_sound(result) and contents_of(result) == contents

  var saved = List<u8>()
  saved.reserve(contents_at + contents.size + checksum_size)
  saved.extend(signature)
  saved.put_be16(version)
  saved.put_be64(u64(contents.size))
  saved.extend(contents)
  saved.put_be32(crc32(0, saved))
  saved
}

pub fn unwrap(saved: [u8]) -> [u8] fails BadBytes {
  claim succeeds == is_sound(saved)
  claim if succeeds { result == contents_of(saved) }

  if saved.is_empty() { fail :empty }
  if not signature.bytes.starts_with(saved.first_items(version_at)) { fail :not_a_tally }

  // Another version may lay out the rest differently, so this comes first.
  found = saved.be16(version_at) else fail :cut_short
  if not (oldest_version <= found <= version) { fail :unknown_version(found) }

  stated_size = saved.be64(size_at) else fail :cut_short
  checksum_at = saved.size - checksum_size
  size = u64.of(checksum_at - contents_at) else fail :cut_short
  if size < stated_size { fail :cut_short }
  if size > stated_size { fail :followed_by_more }
  if saved.be32(checksum_at) != crc32(0, saved[..checksum_at]) { fail :damaged }

  saved[contents_at..checksum_at]
}

pub spec fn is_sound(saved: [u8]) -> Bool {
  checksum_at = saved.size - checksum_size
  checksum_at >= contents_at
    and saved[..version_at] == signature.bytes
    and (saved.be16(version_at) is some(found) and oldest_version <= found <= version)
    and (saved.be64(size_at) is some(size) and size == checksum_at - contents_at)
    and saved.be32(checksum_at) == crc.crc32_of(0, saved[..checksum_at])
}

pub spec fn contents_of(saved: [u8]) -> [u8] { saved[contents_at..saved.size - checksum_size] }
