// Reads the two input files in step.
import io
import ./fastq { Read }

// A place between two pairs: how many pairs come before it, and its offset in each file.
pub data Position { pairs: Size = 0, offsets: [Size; 2] = [0, 0] }

// The two reads of a pair, and the position just after them.
pub data Pair { reads: [Read; 2], end: Position }

pub type Problem = malformed(fastq.Problem) | missing_read | different_name

pub data BadInput { file: Text, pair: Size, problem: Problem }

BadInput is Shown {
  fn text(self) -> LogLine {
    message: LogLine = match @problem {
      :malformed(problem) => problem.message
      :missing_read => "the file has ended, but the other has more reads"
      :different_name => "its name differs from that of its mate"
    }

    "{@file}: read {@pair}: {message}"
  }
}

const min_fill_bytes = 1 << 16

// One of the two files. `is_all_buffered` says that the reader has reached its end.
type Input { reader: io.Reader, is_all_buffered: Bool = false }

fn Input.buffered_read(self, pair: Size) -> (Read, Size)? {
  fastq.parse(@reader.buffered(), @is_all_buffered) catch problem {
    fail @error(pair, :malformed(problem))
  }
}

// Doubling the buffer keeps a very long read from being parsed many times.
fn Input.fill(edit self) {
  wanted = max(2 * @reader.buffered().size, min_fill_bytes)
  @is_all_buffered = @reader.fill(wanted) < wanted
}

fn Input.error(self, pair: Size, problem: Problem) -> BadInput {
  BadInput { file: @reader.name, pair, problem }
}

// The pairs after `position`. Call `fill`, then `peek` and `skip` until there's none, and so on.
pub type Pairs { first: Input, second: Input, pub readonly position: Position }

pub fn Pairs.new(files: [io.File; 2], start: Position) -> Pairs {
  Pairs {
    first: Input { reader: files[0].reader(at: start.offsets[0]) },
    second: Input { reader: files[1].reader(at: start.offsets[1]) },
    position: start,
  }
}

// Reads until the next pair is buffered. Returns false if both files have ended.
pub fn Pairs.fill(edit self) -> Bool {
  pair = @position.pairs + 1
  loop {
    match (@first.buffered_read(pair), @second.buffered_read(pair)) {
      (some(_), some(_)) => return true
      (none, _) if not @first.is_all_buffered => @first.fill()
      (_, none) if not @second.is_all_buffered => @second.fill()
      (none, some(_)) => fail @first.error(pair, :missing_read)
      (some(_), none) => fail @second.error(pair, :missing_read)
      (none, none) => return false
    }
  }
}

// Returns the next pair, if it's buffered.
pub fn Pairs.peek(self) -> Pair? {
  pair = @position.pairs + 1
  (read1, size1) = try @first.buffered_read(pair)
  (read2, size2) = try @second.buffered_read(pair)
  if read1.name() != read2.name() { fail @second.error(pair, :different_name) }
  offsets: [Size; 2] = [@position.offsets[0] + size1, @position.offsets[1] + size2]
  Pair { reads: [read1, read2], end: Position { pairs: pair, offsets } }
}

// Moves to the end of the pair that `peek` returned.
pub fn Pairs.skip(edit self, end: Position) {
  @first.reader.skip(end.offsets[0] - @position.offsets[0])
  @second.reader.skip(end.offsets[1] - @position.offsets[1])
  @position = end
}
