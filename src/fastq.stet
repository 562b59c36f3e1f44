// The FASTQ format, in which each read is a record of four lines.
import ./gzip/decoder
import ./marks

// The lines of a read, without their line endings.
pub data Read { header: [u8], bases: [u8], divider: [u8], qualities: [u8] }

// What recovery needs of a read: it has just four lines, only the first can both begin with @ and
// have a space, and it has a quality for each base.
pub spec fn Read.is_well_formed(self) -> Bool {
  @header.starts_with("@")
    and not @header.has('\n')
    and not @bases.has(' ')
    and not @bases.has('\n')
    and @divider.starts_with("+")
    and not @divider.has('\n')
    and not @qualities.has(' ')
    and not @qualities.has('\n')
    and not @qualities.has('\r')
    and @qualities.size == @bases.size
}

// An input that begins as gzip is unpacked before it's parsed. So `compressed` is for one that was
// compressed twice, or that has a gzip file straight after a read, as `cat a.fastq b.fastq.gz`
// gives.
pub table Problem | message: LogLine {
  bad_header      | "expected a header that begins with @"
  compressed      | "the file is compressed, and has to be unpacked first"
  bad_divider     | "expected a third line that begins with +"
  unequal_lengths | "the bases and their qualities differ in length"
  bad_character   | "the bases or qualities have a space, or a character that isn't printable ASCII"
  zero_byte       | "it has a zero byte"
  cut_short       | "the file ends in the middle of the read"
}

const line_endings = ascii_set("\r\n")
const blanks = ascii_set(" \t")

// Where the line that begins at `at` ends, with its LF if it has one.
spec fn line_end(text: [u8], at: Int) -> Int {
  require 0 <= at <= text.size
  claim at <= result <= text.size

  if text[at..].find('\n') is some(length) { at + length + 1 } else { text.size }
}

spec fn line_at(text: [u8], at: Int) -> [u8] {
  require 0 <= at <= text.size

  line = text[at..].cut('\n').0
  line.strip_suffix("\r") else line
}

pub spec fn is_blank(text: [u8]) -> Bool { text.skip(0, line_endings) == text.size }

// Whether `found` is the first four lines of `text` after any blank ones, which end at `end`.
pub spec fn is_first_read(found: Read, end: Int, text: [u8]) -> Bool {
  first = text.skip(0, line_endings)
  second = line_end(text, first)
  third = line_end(text, second)
  fourth = line_end(text, third)
  first < text.size
    and found.header == line_at(text, first)
    and found.bases == line_at(text, second)
    and found.divider == line_at(text, third)
    and found.qualities == line_at(text, fourth)
    and end == line_end(text, fourth)
}

// Whether `bytes` are the start of `text`, and all of it if `is_all` says so.
pub spec fn is_start_of(text: [u8], bytes: [u8], is_all: Bool) -> Bool {
  bytes.is_prefix_of(text) and (not is_all or bytes.size == text.size)
}

// Returns the first read in `bytes` and the offset at which it ends, or none if `bytes` don't hold
// a whole one. `is_all` says that no more bytes will come.
pub inline fn parse(bytes: [u8], is_all: Bool) -> (Read, Size)? {
  claim if succeeds and result is some((found, end)) {
    found.is_well_formed() and 0 < end <= bytes.size
  }

  // The read is the same wherever the buffer happens to end, and none is dropped at the very end.
  claim every text: List<u8> {
    if succeeds and result is some((found, end)) and is_start_of(text, bytes, is_all) {
      is_first_read(found, end, text)
    }
  }

  claim if succeeds and result is none and is_all { is_blank(bytes) }

  // No read has a zero byte, and no more bytes are asked for once there's one in sight. So an
  // input's zeros can't make its buffer grow.
  claim if succeeds { not bytes[..result?.1 else bytes.size].has(0) }

  var at: Size = bytes.skip(0, line_endings)
  if at == bytes.size { return none }

  if bytes[at] != '@' {
    fail if bytes.starts_with(decoder.magic) { Problem.compressed } else { Problem.bad_header }
  }

  header = try next_line(bytes, edit at, is_all)
  bases = try next_line(bytes, edit at, is_all)
  divider = try next_line(bytes, edit at, is_all)
  if not divider.starts_with("+") { fail Problem.bad_divider }
  qualities = try next_line(bytes, edit at, is_all)
  if header.has(0) or divider[1..].has(0) { fail Problem.zero_byte }
  if bases.size != qualities.size { fail Problem.unequal_lengths }
  if not (is_visible(bases) and is_visible(qualities)) { fail Problem.bad_character }
  (Read { header, bases, divider, qualities }, at)
}

// `bytes` begin with the read. The last line of a file needn't have a line ending.
inline fn next_line(bytes: [u8], edit at: Size, is_all: Bool) -> [u8]? {
  from bytes
  require at <= bytes.size
  claim old at <= at <= bytes.size
  claim if succeeds and is_all { result is not none }
  claim if succeeds and result is some(line) {
    line == line_at(bytes, old at) and at == line_end(bytes, old at) and not line.has('\n')
  }

  claim every text: List<u8> {
    if succeeds and result is some(line) and is_start_of(text, bytes, is_all) {
      line == line_at(text, old at) and at == line_end(text, old at)
    }
  }

  (line, rest) = bytes[at..].cut('\n')
  if rest is none and bytes.has(0) { fail Problem.zero_byte }
  if rest is none and not is_all { return none }
  if rest is none and line.is_empty() { fail Problem.cut_short }
  at += line.size + Int(rest is not none)
  line.strip_suffix("\r") else line
}

// This has no early exit, so that it's vectorized.
simd fn is_visible(line: [u8]) -> Bool {
  claim result == every byte in line { '!' <= byte <= '~' }

  var invisible: u8 = 0
  for byte in line { invisible |= u8(byte < '!') | u8(byte > '~') }
  invisible == 0
}

// Returns the part of the header that both reads of a pair share: its first word, less any /1 or
// /2.
pub fn Read.name(self) -> [u8] {
  word = first_word(@header)
  word.strip_suffix("/1") else word.strip_suffix("/2") else word
}

// Returns what follows the last colon of the header's second word, as in `@name 1:N:0:ACGT`. It's
// empty if there's no such word, or if that's an earlier split's mark.
pub fn Read.barcode(self) -> [u8] {
  comment = first_word(@header[@header.skip(first_word(@header).size, blanks)..])
  if marks.is_mark(comment) { return [] }
  comment.cut_last(':').1 else comment
}

fn first_word(text: [u8]) -> [u8] { text[..text.find_in(blanks) else text.size] }
