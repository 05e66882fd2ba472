import crc

// The first `size` bytes of a file. It's a place to resume from, and the checksum tells whether
// everything before that place is still as it was.
pub data Prefix { size: Size = 0, checksum: u64 = 0 }

// This is `shorter` followed by `more`.
pub spec fn Prefix.extends(self, shorter: Prefix, more: [u8]) -> Bool {
  @size == shorter.size + more.size and @checksum == crc.crc64_of(shorter.checksum, more)
}

pub fn Prefix.extend(edit self, more: [u8]) {
  claim @extends(old self, more)

  @size += more.size
  @checksum = crc.crc64(@checksum, more)
}

test "it doesn't matter where the bytes were split" (first: List<u8>, second: List<u8>) {
  var in_pieces = Prefix {}, whole = Prefix {}
  in_pieces.extend(first)
  in_pieces.extend(second)
  whole.extend(first + second)
  expect in_pieces == whole
}
