// Examines the end of an output file, which a kill may have cut anywhere.
import io
import ./marks { Mark }
import ./search

// A place just after a whole read: its offset in the file, and that read's mark.
pub data End { size: Size, mark: Mark }

pub const empty = End { size: 0, mark: Mark { pair: 0, rank: 0, input_offset: 0 } }

// The file doesn't end as one of ours can.
pub data Damaged { file: Text }

Damaged is Shown {
  fn text(self) -> LogLine {
    "{@file}: something else has changed it. Remove it, and run this again"
  }
}

const lines_per_read = 4
const first_window_bytes = 1024

// Returns the end of the last whole read in the file's first `limit` bytes.
pub fn last_whole(file: io.File, limit: Size) -> End {
  var window = first_window_bytes
  loop {
    start = max(limit - window, 0)
    bytes = file.read_exact(start, limit - start) else fail file.error(:changed)
    found = last_in_window(bytes, start) catch NoHeader {} { fail Damaged { file: file.name } }
    if found is some(end) { return end }
    window *= 2
  }
}

data NoHeader {}

// `bytes` are at offset `start` in their file. Returns none if it takes earlier bytes to tell.
fn last_in_window(bytes: [u8], start: Size) -> End? {
  // These are the offsets at which the last whole lines end, the latest first.
  var line_ends = List<Size>(), rest = bytes[..line_start(bytes)]
  while not rest.is_empty() {
    line_ends.push(rest.size)
    begin = line_start(rest[..rest.size - 1])
    if begin == 0 and start > 0 { return none }
    if line_ends.size >= lines_per_read {
      if marks.parse(rest[begin..rest.size - 1]) is some(mark) {
        return End { size: start + line_ends[line_ends.size - lines_per_read], mark }
      }

      // A torn read has at most three whole lines, and the one before it has four.
      if begin == 0 or line_ends.size == 2 * lines_per_read - 1 { fail NoHeader {} }
    }

    rest = rest[..begin]
  }

  if start == 0 { empty } else { none }
}

// Returns where the unfinished line at the end of `bytes` begins.
fn line_start(bytes: [u8]) -> Size { bytes.find_last('\n').map(at => at + 1) else 0 }

// Returns the end of the last read, up to `end`, that belongs to pair number `pair` or an earlier
// one.
pub fn rewind(file: io.File, end: End, pair: Size) -> End {
  last_whole(
    file,
    search.last_passing(end.size, limit => last_whole(file, limit).mark.pair <= pair),
  )
}
