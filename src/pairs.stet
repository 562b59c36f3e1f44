// Reads the two input files in step.
import io
import ./fastq { Read }
import ./job { Format }
import ./plan { Plan }
import ./spans { Span }
import ./unpacker { Unpacker }

// A place between two pairs: how many pairs come before it, and its offset in each file's text.
pub data Position { pairs: Size = 0, offsets: [Size; 2] = [0, 0] }

// The two reads of a pair, and the position just after them.
pub data Pair { reads: [Read; 2], end: Position }

pub type Problem = malformed(fastq.Problem) | missing_read | different_name

pub data BadInput { file: Text, pair: Size, problem: Problem }

BadInput is Shown {
  fn text(self) -> LogLine {
    message: LogLine = match @problem {
      :malformed(problem) => problem.message
      :missing_read => "the file has ended, but the other has more reads"
      :different_name => "its name differs from that of its mate"
    }

    "{@file}: read {@pair}: {message}"
  }
}

// For claims: how the two files are stored, the texts that they hold, and a plan of all the pairs
// in them.
pub spec data Source { formats: [Format; 2], texts: [List<u8>; 2], plan: Plan }

// Whether the plan has just the files' reads, each of which begins where the one before it ends.
pub spec fn Source.is_planned(self) -> Bool {
  every mate in 0..2 { is_planned(@texts[mate], @plan, mate) }
}

spec fn is_planned(text: [u8], plan: Plan, mate: Int) -> Bool {
  require 0 <= mate < 2

  text.size <= Size.max_items()
    and (every n in 0..=plan.pairs.size { plan.offset(mate, n) <= text.size })
    and fastq.is_blank(text[plan.offset(mate, plan.pairs.size)..])
    and every n, pair in plan.pairs {
      fastq.is_first_read(
        pair.reads[mate],
        pair.end.offsets[mate] - plan.offset(mate, n),
        text[plan.offset(mate, n)..],
      )
    }
}

// Whether the files with these names have held the texts whenever they were read.
pub spec fn Source.is_in(self, first: Str, second: Str) -> Bool {
  @is_planned() and holds(first, @formats[0], @texts[0]) and holds(second, @formats[1], @texts[1])
}

spec fn holds(name: Str, format: Format, text: [u8]) -> Bool {
  if format is :gzip { unpacker.has_given(name, text) } else { io.holds(name, text) }
}

const min_fill_bytes = 1 << 16

// Damage to a gzip file, such as zeros in place of its end, may unpack to a line that never ends.
// So more than this is buffered for a read only once the whole file is known to be sound.
const max_unchecked_bytes = 16 << 20

// One of the two files. `span` is all that the reader has read, and `is_all_buffered` says that it
// has reached its end. A gzip file's text is in its unpacker, and a plain one's in its reader.
type Input {
  file: read io.File,
  reader: io.Reader,
  unpacker: Unpacker?,
  span: Span,
  is_all_buffered: Bool = false,
  is_checked: Bool = false,
}

fn Input.new(file: io.File, format: Format, offset: Size) -> Input {
  match format {
    :plain => Input {
      file,
      reader: file.reader(at: offset),
      unpacker: none,
      span: Span.empty_at(offset),
    }
    :gzip => Input {
      file,
      reader: file.reader(),
      unpacker: Unpacker(offset),
      span: Span.empty_at(0),
    }
  }
}

inline fn Input.buffered(self) -> [u8] {
  if @unpacker is some(unpacker) { unpacker.text.buffered() } else { @reader.buffered() }
}

inline fn Input.skip(edit self, size: Int) {
  if edit @unpacker is some(unpacker) { unpacker.text.skip(size) } else { @reader.skip(size) }
}

spec fn Input.format(self) -> Format {
  if @unpacker is none { :plain } else { :gzip }
}

spec fn Input.offset(self) -> Int {
  if @unpacker is some(unpacker) { unpacker.text.position() } else { @reader.position() }
}

spec fn Input.is_at(self, text: [u8], offset: Int) -> Bool {
  0 <= offset <= text.size <= @reader.end
    and @offset() == offset
    and fastq.is_start_of(text[offset..], @buffered(), @is_all_buffered)
}

spec fn Input.has_ended(self) -> Bool { @is_all_buffered and fastq.is_blank(@buffered()) }

inline fn Input.buffered_read(self, pair: Size) -> (Read, Size)? {
  claim if succeeds and result is some((found, size)) { found.is_well_formed() and size > 0 }
  claim if succeeds and result is none and @is_all_buffered { @has_ended() }
  claim every text: List<u8> {
    if succeeds and @is_at(text, @offset()) {
      rest = text[@offset()..]
      if result is some((found, size)) {
        fastq.is_first_read(found, size, rest)
      } else {
        not @is_all_buffered or fastq.is_blank(rest)
      }
    }
  }

  fastq.parse(@buffered(), @is_all_buffered) catch problem {
    fail @error(pair, :malformed(problem))
  }
}

// Doubling the buffer keeps a very long read from being parsed many times.
fn Input.fill(edit self) {
  claim @reader.name == old @reader.name and @format() == (old self).format()
  claim every text: List<u8> {
    if succeeds
        and holds(@reader.name, @format(), text)
        and (old self).is_at(text, (old self).offset()) {
      @is_at(text, (old self).offset())
    }
  }

  had = @buffered().size
  wanted = max(2 * had, min_fill_bytes)
  if @unpacker is not none and wanted > max_unchecked_bytes and not @is_checked {
    unpacker.check(@file)
    @is_checked = true
  }

  if edit @unpacker is some(unpacker) {
    unpacker.fill(edit @reader, edit @span, wanted)
  } else {
    _ = @reader.fill(wanted)
    @span.add(@reader.buffered()[had..])
  }

  @is_all_buffered = @buffered().size < wanted
}

fn Input.error(self, pair: Size, problem: Problem) -> BadInput {
  BadInput { file: @reader.name, pair, problem }
}

// The pairs after `position`. Call `fill`, then `peek` and `skip` until there's none, and so on.
pub type Pairs { first: Input, second: Input, pub readonly position: Position }

// Whether the position is between two of the source's pairs, and what's buffered comes next.
pub spec fn Pairs.is_in(self, source: Source) -> Bool {
  source.plan.has_position(@position)
    and source.formats == [@first.format(), @second.format()]
    and @first.is_at(source.texts[0], @position.offsets[0])
    and @second.is_at(source.texts[1], @position.offsets[1])
}

pub spec fn Pairs.names(self) -> (Text, Text) { (@first.reader.name, @second.reader.name) }

pub fn Pairs.new(files: [io.File; 2], formats: [Format; 2], start: Position) -> Pairs {
  claim result.position == start and result.names() == (files[0].name, files[1].name)
  claim every source: Source {
    if source.formats == formats and source.is_planned() and source.plan.has_position(start) {
      result.is_in(source)
    }
  }

  Pairs {
    first: Input(files[0], formats[0], start.offsets[0]),
    second: Input(files[1], formats[1], start.offsets[1]),
    position: start,
  }
}

// Returns the sizes that the files had at the start, which is where the reading will end.
pub fn Pairs.sizes(self) -> [Size?; 2] { [@first.reader.size(), @second.reader.size()] }

// Returns what has been read of each file so far, which may go beyond the position.
pub fn Pairs.spans(self) -> [Span; 2] { [@first.span, @second.span] }

// Reads until the next pair is buffered. Returns false if both files have ended.
pub fn Pairs.fill(edit self) -> Bool {
  claim never uses files except [files.read]
  claim @position == old @position and @names() == (old self).names()
  claim every source: Source {
    if succeeds and source.is_in(@names().0, @names().1) and (old self).is_in(source) {
      @is_in(source) and (result or @position.pairs == source.plan.pairs.size)
    }
  }

  // No plan fits files with unequal numbers of reads. Neither is left unread in that case either.
  claim if succeeds and not result { @first.has_ended() and @second.has_ended() }

  pair = @position.pairs + 1
  loop {
    match (@first.buffered_read(pair), @second.buffered_read(pair)) {
      (some(_), some(_)) => return true
      (none, _) if not @first.is_all_buffered => @first.fill()
      (_, none) if not @second.is_all_buffered => @second.fill()
      (none, some(_)) => fail @first.error(pair, :missing_read)
      (some(_), none) => fail @second.error(pair, :missing_read)
      (none, none) => return false
    }
  }
}

// Returns the next pair, if it's buffered.
pub fn Pairs.peek(self) -> Pair? {
  claim if succeeds and result is some(pair) {
    pair.end.pairs == @position.pairs + 1
      and pair.reads[0].is_well_formed()
      and pair.reads[1].is_well_formed()
      and pair.reads[0].name() == pair.reads[1].name()
  }

  claim every source: Source {
    if succeeds and result is some(pair) and source.is_planned() and @is_in(source) {
      @position.pairs < source.plan.pairs.size
        and pair.reads == source.plan.pairs[@position.pairs].reads
        and source.plan.has_position(pair.end)
    }
  }

  pair = @position.pairs + 1
  (read1, size1) = try @first.buffered_read(pair)
  (read2, size2) = try @second.buffered_read(pair)
  if read1.name() != read2.name() { fail @second.error(pair, :different_name) }
  offsets: [Size; 2] = [@position.offsets[0] + size1, @position.offsets[1] + size2]
  Pair { reads: [read1, read2], end: Position { pairs: pair, offsets } }
}

// Moves to the end of the pair that `peek` returned.
pub fn Pairs.skip(edit self, end: Position) {
  claim @position == end and @names() == (old self).names()
  claim every source: Source {
    if (old self).is_in(source) and source.plan.has_position(end) { @is_in(source) }
  }

  @first.skip(end.offsets[0] - @position.offsets[0])
  @second.skip(end.offsets[1] - @position.offsets[1])
  @position = end
}

// Reads R1 alone, from its start, which is all that it takes to get the pairs' barcodes.
pub type R1Reader { input: Input, pub readonly pairs: Size = 0 }

pub spec fn R1Reader.name(self) -> Text { @input.reader.name }

// Whether what's buffered comes just after the first `pairs` of the source's pairs.
pub spec fn R1Reader.is_in(self, source: Source) -> Bool {
  @pairs <= source.plan.pairs.size
    and source.formats[0] == @input.format()
    and @input.is_at(source.texts[0], source.plan.offset(0, @pairs))
}

pub spec fn Source.is_first_in(self, name: Str) -> Bool {
  @is_planned() and holds(name, @formats[0], @texts[0])
}

pub fn R1Reader.new(first: io.File, format: Format) -> R1Reader {
  claim result.pairs == 0 and result.name() == first.name
  claim every source: Source {
    if source.formats[0] == format and source.is_planned() { result.is_in(source) }
  }

  R1Reader { input: Input(first, format, 0) }
}

// Returns what has been read of the file so far.
pub fn R1Reader.span(self) -> Span { @input.span }

// Returns the next pair's barcode, or none if the file has ended.
pub fn R1Reader.next_barcode(edit self) -> List<u8>? {
  claim never uses files except [files.read]
  claim @name() == (old self).name()
  claim if succeeds { @pairs == old @pairs + Int(result is not none) }
  claim every source: Source {
    if succeeds and source.is_first_in(@name()) and (old self).is_in(source) {
      @is_in(source)
        and if result is some(barcode) {
          barcode == source.plan.pairs[old @pairs].reads[0].barcode()
        } else {
          @pairs == source.plan.pairs.size
        }
    }
  }

  loop {
    invariant @name() == (old self).name() and @pairs == old @pairs
    invariant every source: Source {
      if source.is_first_in(@name()) and (old self).is_in(source) { @is_in(source) }
    }

    if @input.buffered_read(@pairs + 1) is some((found, size)) {
      barcode = copy found.barcode()
      @input.skip(size)
      @pairs += 1
      return barcode
    }

    if @input.is_all_buffered { return none }
    @input.fill()
  }
}
