// Tells the files that no output may replace.
import io

const byte_order_marks: List<List<u8>> = [
  [0xef, 0xbb, 0xbf],
  [0xff, 0xfe],
  [0xfe, 0xff],
  [0, 0, 0xfe, 0xff],
]

// Whether it's an ordinary file that begins with a brace, after any byte-order mark and white
// space. This goes by what the file holds, since a pipe doesn't say where its scene came from, and
// may have changed it on the way.
pub fn may_be_scene(file: Path) -> Bool {
  if io.stat(file)?.kind != :file { return false }

  var reader = io.reader(file)
  _ = reader.fill(4)
  mark = byte_order_marks.find_where(it => reader.buffered().starts_with(it))
  if mark is some(i) { reader.skip(byte_order_marks[i].size) }
  for chunk in take reader {
    // UTF-16 and UTF-32 pad each of these characters with zeros.
    first = chunk.first_where(byte => not byte.is_space() and (byte != 0 or mark is none))
    if first is some(byte) { return byte == '{' }
  }

  false
}
