// Detecting bytes that a disk or a connection has changed.
import crc
import io

// A store's files don't hold what was written to them.
pub data Damaged { problem: Text }

pub const seal_size = 4

// Appends a CRC. A page passes its number as the seed, so that it's only valid in its own place.
pub fn seal(take contents: List<u8>, seed: u32 = 0) -> List<u8> {
  contents.put_le32(crc.crc32c(seed, contents))
  contents
}

// Returns what was sealed, or none if it has changed since.
pub fn unseal(sealed: [u8], seed: u32 = 0) -> [u8]? {
  contents = try sealed.slice(0, sealed.size - seal_size)
  if sealed.le32(contents.size) == crc.crc32c(seed, contents) { contents } else { none }
}

// Whether `unseal` would accept the file, which is only read a piece at a time.
pub fn is_sealed(file: io.File) -> Bool {
  size = Size.of(file.size() - seal_size) else return false
  var found: u32 = 0
  file.read_with(max_bytes: size, piece => { found = crc.crc32c(found, piece) })
  stored = file.read_exact(size, seal_size) else return false
  stored.le32(0) == found
}

test "a changed byte, a cut or another seed breaks the seal" {
  var sealed = seal("well".bytes, 7)
  expect unseal(sealed, 7) == "well".bytes
  expect unseal(sealed, 8) is none

  at = each(0..8)
  expect unseal(sealed[..at], 7) is none
  sealed[at] ^= 1
  expect unseal(sealed, 7) is none
}
