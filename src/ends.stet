// Examines the end of an output file, which a kill may have cut anywhere.
part proofs/ends

import io
import ./fastq { Read }
import ./plan { Plan, text_grows }
import ./marks { Mark }
import ./search { Search }

// A place just after a whole read: its offset in the file, and that read's mark.
pub data End { size: Size, mark: Mark }

pub const empty = End { size: 0, mark: Mark { pair: 0, rank: 0, input_offset: 0 } }

// The file holds something that one of ours can't.
pub data Damaged { file: Text }

Damaged is Shown {
  fn text(self) -> LogLine {
    "{@file}: something else has changed it. Remove it, and run this again"
  }
}

// For claims: one of a plan's files, of which only the first `size` bytes have been written.
pub spec data Output { plan: Plan, bin: Int, mate: Int, size: Size } where 0 <= mate < 2

pub spec fn Output.is_sound(self) -> Bool {
  @plan.is_well_formed() and @size <= @plan.text(@bin, @mate, @plan.pairs.size).size
}

pub spec fn Output.contents(self) -> [u8] {
  require @is_sound()

  @plan.text(@bin, @mate, @plan.pairs.size)[..@size]
}

// Whether that's what the file with this name has held whenever it was read.
pub spec fn Output.is_read_from(self, name: Str) -> Bool {
  @is_sound() and io.holds(name, @contents())
}

// The end of the last read that's within `limit` bytes, and is from the first `n` pairs.
pub spec fn Output.last_end(self, limit: Size, n: Int) -> End {
  decreases n
  claim result.size <= limit and result.mark.pair <= min(max(n, 0), @plan.pairs.size)
  claim result.size == @plan.text(@bin, @mate, result.mark.pair).size
  claim result.mark.rank == @plan.share(@bin, result.mark.pair)
  claim if result.mark.pair == 0 {
    result == empty
  } else {
    @plan.bin_of[result.mark.pair - 1] == @bin
      and result.mark.input_offset == @plan.pairs[result.mark.pair - 1].end.offsets[@mate]
  }

  if n <= 0 { return empty }
  if n > @plan.pairs.size or @plan.bin_of[n - 1] != @bin { return @last_end(limit, n - 1) }
  size = @plan.text(@bin, @mate, n).size
  if size > limit { return @last_end(limit, n - 1) }
  input_offset = @plan.pairs[n - 1].end.offsets[@mate]
  End { size, mark: Mark { pair: n, rank: @plan.share(@bin, n), input_offset } }
}

// Whether no read from the first `pair` pairs comes after `end`.
pub spec fn Output.can_rewind(self, end: End, pair: Int) -> Bool {
  end == @last_end(@size, max(end.mark.pair, pair))
}

pub const lines_per_read = 4
const first_window_bytes = 1024

// Returns the end of the last whole read in the file's first `limit` bytes.
pub fn last_whole(file: io.File, limit: Size) -> End {
  claim never uses files except [files.read]

  // Wherever a kill has cut the file, the right read is found, and the file isn't called damaged.
  claim every output: Output {
    if output.is_read_from(file.name) and limit <= output.size {
      fails io.Error or (succeeds and result == output.last_end(limit, output.plan.pairs.size))
    }
  }

  prove every output: Output {
    if output.is_sound() and limit <= output.size { output.ending(limit).is_right() }
  } by {
    ending_is_right(output, limit)
  }

  var window = first_window_bytes
  loop {
    start = max(limit - window, 0)
    bytes = file.read_exact(start, limit - start) else fail file.error(:changed)
    found = last_in_window(bytes, start) catch NoHeader {} { fail Damaged { file: file.name } }
    if found is some(end) { return end }
    window *= 2
  }
}

data NoHeader {}

// `bytes` are at offset `start` in their file. Returns none if it takes earlier bytes to tell.
fn last_in_window(bytes: [u8], start: Size) -> End? {
  claim every ending: Ending {
    if ending.has_window(bytes, start) {
      succeeds and (result == ending.end or (result is none and start > 0))
    }
  }

  // These are the offsets at which the last whole lines end, the latest first.
  var line_ends = List<Size>(), rest = bytes[..line_start(bytes)]
  while not rest.is_empty() {
    invariant rest.size <= bytes.size and rest == bytes[..rest.size]
    invariant every ending: Ending {
      if ending.has_window(bytes, start) {
        ((start > 0 and rest.is_empty())
            or start + rest.size == lines_end(ending.text, line_ends.size))
          and line_ends.size <= ending.torn + (if ending.end.size == 0 { 0 } else { 3 })
          and every later, at in line_ends { start + at == lines_end(ending.text, later) }
      }
    }

    line_ends.push(rest.size)
    begin = line_start(rest[..rest.size - 1])
    if begin == 0 and start > 0 { return none }
    prove every ending: Ending {
      if ending.has_window(bytes, start) {
        start + begin == lines_end(ending.text, line_ends.size)
          and rest[begin..rest.size - 1] == line_from_end(ending.text, line_ends.size - 1)
      }
    }

    if line_ends.size >= lines_per_read {
      if marks.parse(rest[begin..rest.size - 1]) is some(mark) {
        [.., fourth, third, second, first] = line_ends else panic("there are four lines")
        if is_whole_read(
          bytes[first..second - 1],
          bytes[second..third - 1],
          bytes[third..fourth - 1],
        ) {
          return End { size: start + fourth, mark }
        }

        line_ends.clear()  // It's torn, so the search goes on as if the file ended before it.
      } else if begin == 0 or line_ends.size == 2 * lines_per_read - 1 {
        // A kill leaves at most three whole lines of a read, and the one before it has four.
        fail NoHeader {}
      }
    }

    rest = rest[..begin]
  }

  if start == 0 { empty } else { none }
}

// A torn read may have four lines too, since an editor ends a file's last line when it saves it.
fn is_whole_read(bases: [u8], divider: [u8], qualities: [u8]) -> Bool {
  divider == "+".bytes and qualities.size == bases.size and not qualities.ends_with("\r")
}

// Returns the end of a torn file as it may have been before an editor saved it.
pub fn without_line_ending(bytes: [u8]) -> [u8] {
  bytes.strip_suffix("\r\n") else bytes.strip_suffix("\n") else bytes
}

// Returns where the unfinished line at the end of `bytes` begins.
fn line_start(bytes: [u8]) -> Size { bytes.find_last('\n').map(at => at + 1) else 0 }

// Returns the end of the last read, up to `end`, that belongs to pair number `pair` or an earlier
// one.
pub fn rewind(file: io.File, end: End, pair: Size) -> End {
  claim never uses files except [files.read]
  claim every output: Output {
    if output.is_read_from(file.name) and output.can_rewind(end, pair) {
      fails io.Error or (succeeds and result == output.last_end(output.size, pair))
    }
  }

  var search = Search(end.size)
  while search.guess() is some(limit) {
    invariant search.high <= end.size
    invariant every output: Output {
      if output.is_read_from(file.name) and end.size <= output.size {
        (search.low == 0 or output.last_pair(search.low) <= pair)
          and (search.high == end.size or output.last_pair(search.high + 1) > pair)
      }
    }

    search.narrow(last_whole(file, limit).mark.pair <= pair)
  }

  prove every output: Output {
    if output.is_read_from(file.name) and output.can_rewind(end, pair) {
      output.last_end(search.low, output.plan.pairs.size) == output.last_end(output.size, pair)
    }
  } by {
    boundary_is_last(output, end, search.low, pair)
  }

  last_whole(file, search.low)
}
