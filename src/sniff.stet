// Tells from how a file begins whether it may be somebody's schedule, even one that can't be used.
import io

type Encoding = utf8 | utf16_le | utf16_be

// It's an ordinary file, and its first character after any byte-order mark and white space is {.
pub fn looks_like_schedule(path: Path) -> Bool {
  // Reading a pipe or a device could wait, or take what's meant for someone else.
  if io.stat(path)?.kind != :file { return false }

  var file = io.reader(path)
  _ = file.fill(2)
  encoding: Encoding = match file.buffered() {
    [0xff, 0xfe, ..] => :utf16_le
    [0xfe, 0xff, ..] => :utf16_be
    else => :utf8
  }

  while file.fill(4) > 0 {
    (c, size) = encoding.first_char(file.buffered()) else break
    if c != '\u{feff}' and not c.is_space() { return c == '{' }
    file.skip(size)
  }

  false
}

// Returns the character and its size in bytes.
fn Encoding.first_char(self, bytes: [u8]) -> (Char, Size)? {
  match self {
    :utf8 => bytes.decode_char(0)
    :utf16_le => (try Char.of(try bytes.le16(0)), 2)
    :utf16_be => (try Char.of(try bytes.be16(0)), 2)
  }
}
