// Adds a checksum to bytes that go over the radio or onto a disk. Without one, a flipped bit could
// read as a receipt or as a larger allowance.

import crc

pub fn frame(take contents: List<u8>) -> List<u8> {
  checksum = crc.crc32(0, contents)
  contents.put_le32(checksum)
  contents
}

// Returns the contents, or none if the frame is damaged.
pub fn unframe(framed: [u8]) -> [u8]? {
  end = framed.size - 4
  checksum = try framed.le32(end)
  if crc.crc32(0, framed[..end]) == checksum { framed[..end] } else { none }
}
