// Shortens a long command line. A linker's can run to megabytes, and its two ends are enough to
// recognize it by.

// These count the line's own bytes, which needn't be UTF-8.
const max_whole_size = 2048
const end_size = 1000

pub fn of(line: [u8]) -> Text {
  if line.size <= max_whole_size { return line.utf8_lossy() }
  (first, _) = cut_at(line, end_size)
  (_, last) = cut_at(line, line.size - end_size)
  "{first.utf8_lossy()} … {last.utf8_lossy()}"
}

// A character that the cut splits is in neither part.
fn cut_at(line: [u8], cut: Int) -> ([u8], [u8]) {
  for start in cut - 3..cut {
    if line.decode_char(start) is some((_, size)) and start + size > cut {
      return (line[..start], line[start + size..])
    }
  }

  (line[..cut], line[cut..])
}

test "a byte that only looks like the start of a character isn't dropped" {
  expect of(List.filled(2049, u8(0xe9))) == "{"\u{fffd}".repeat(1000)} … {"\u{fffd}".repeat(1000)}"
}
