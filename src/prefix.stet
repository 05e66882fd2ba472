import crc
import io

// The first `size` bytes of a file. It's a place to resume from, and the checksum tells whether
// everything before that place is still as it was.
pub data Prefix { size: Size = 0, checksum: u64 = 0 }

// This is `shorter` followed by `more`.
pub spec fn Prefix.extends(self, shorter: Prefix, more: [u8]) -> Bool {
  @size == shorter.size + more.size and @checksum == crc.crc64_of(shorter.checksum, more)
}

pub fn Prefix.extend(edit self, more: [u8]) {
  claim @extends(old self, more)

  @size += more.size
  @checksum = crc.crc64(@checksum, more)
}

// Reads the file back.
pub fn Prefix.is_start_of(self, file: io.File) -> Bool {
  var found = Prefix {}
  file.read_with(max_bytes: @size, chunk => found.extend(chunk)) catch e {
    if file.size() >= @size { fail e }  // Otherwise it was cut while it was read.
  }

  found == self
}

pub fn Prefix.is_all_of(self, file: io.File) -> Bool {
  claim if succeeds and result {
    Prefix.is_start_of(self, _) returned true and any io.File.size returned size { size == @size }
  }

  file.size() == @size and @is_start_of(file)
}

// This is `is_all_of` for a file that isn't open yet, and is false if it's missing.
pub fn Prefix.is_all_of_file_at(self, path: Path) -> Bool {
  claim before io.open(opening) { opening == path }
  claim if succeeds and result {
    Prefix.is_start_of(self, _) returned true
      and any io.stat(asked) returned found { asked == path and found?.size == @size }
  }

  if io.stat(path)?.size != @size { return false }
  file = io.open(path) catch io.Error { reason: :missing, .. } { return false }
  @is_start_of(file)
}

test "a prefix is the same wherever its bytes were split" (first: List<u8>, second: List<u8>) {
  var in_pieces = Prefix {}, whole = Prefix {}
  in_pieces.extend(first)
  in_pieces.extend(second)
  whole.extend(first + second)
  expect in_pieces == whole
}
