// Damage that still decoded could make two copies differ for good, so all bytes carry a checksum.

import crc

pub fn append(take body: List<u8>) -> List<u8> {
  claim strip(result) == some(old body)

  body.put_le32(crc.crc32c(0, body))
  body
}

// Returns the bytes without their checksum, or none if it's wrong.
pub fn strip(sealed: [u8]) -> [u8]? {
  size = sealed.size - 4
  body = try sealed.slice(0, size)
  if sealed.le32(size) == crc.crc32c(0, body) { body } else { none }
}
