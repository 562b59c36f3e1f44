// The FASTQ format, in which each read is a record of four lines.

// The lines of a read, without their line endings.
pub data Read { header: [u8], bases: [u8], divider: [u8], qualities: [u8] }

// What recovery needs of a read: it has just four lines, and only the first can both begin with @
// and have a space.
pub spec fn Read.is_well_formed(self) -> Bool {
  @header.starts_with("@")
    and not @header.has('\n')
    and not @bases.has(' ')
    and not @bases.has('\n')
    and @divider.starts_with("+")
    and not @divider.has('\n')
    and not @qualities.has(' ')
    and not @qualities.has('\n')
}

pub table Problem | message: LogLine {
  bad_header      | "expected a header that begins with @"
  compressed      | "the file is compressed, and has to be unpacked first"
  bad_divider     | "expected a third line that begins with +"
  unequal_lengths | "the bases and their qualities differ in length"
  bad_character   | "the bases or qualities have a space, or a character that isn't printable ASCII"
  cut_short       | "the file ends in the middle of the read"
}

const gzip_signature: [u8] = [0x1f, 0x8b]
const line_endings = ascii_set("\r\n")
const blanks = ascii_set(" \t")

// Returns the first read in `bytes` and the offset at which it ends, or none if `bytes` don't hold
// a whole one. `is_all` says that no more bytes will come.
pub fn parse(bytes: [u8], is_all: Bool) -> (Read, Size)? {
  claim if succeeds and result is some((found, end)) {
    found.is_well_formed() and 0 < end <= bytes.size
  }

  var at: Size = bytes.skip(0, line_endings)
  if at == bytes.size { return none }
  if bytes[at] != '@' {
    fail if bytes.starts_with(gzip_signature) { Problem.compressed } else { Problem.bad_header }
  }

  header = try next_line(bytes, edit at, is_all)
  bases = try next_line(bytes, edit at, is_all)
  divider = try next_line(bytes, edit at, is_all)
  if not divider.starts_with("+") { fail Problem.bad_divider }
  qualities = try next_line(bytes, edit at, is_all)
  if bases.size != qualities.size { fail Problem.unequal_lengths }
  if not (is_visible(bases) and is_visible(qualities)) { fail Problem.bad_character }
  (Read { header, bases, divider, qualities }, at)
}

// The last line of a file needn't have a line ending.
fn next_line(bytes: [u8], edit at: Size, is_all: Bool) -> [u8]? {
  from bytes

  (line, rest) = bytes[at..].cut('\n')
  if rest is none and not is_all { return none }
  if rest is none and line.is_empty() { fail Problem.cut_short }
  at += line.size + Int(rest is not none)
  line.strip_suffix("\r") else line
}

// This has no early exit, so that it's vectorized.
simd fn is_visible(line: [u8]) -> Bool {
  claim result == every byte in line { '!' <= byte <= '~' }

  var invisible: u8 = 0
  for byte in line { invisible |= u8(byte < '!') | u8(byte > '~') }
  invisible == 0
}

// Returns the part of the header that both reads of a pair share: its first word, less any /1 or
// /2.
pub fn Read.name(self) -> [u8] {
  word = first_word(@header)
  word.strip_suffix("/1") else word.strip_suffix("/2") else word
}

// Returns what follows the last colon of the header's second word, as in `@name 1:N:0:ACGT`. It's
// empty if there's no such word.
pub fn Read.barcode(self) -> [u8] {
  comment = first_word(@header[@header.skip(first_word(@header).size, blanks)..])
  comment.cut_last(':').1 else comment
}

fn first_word(text: [u8]) -> [u8] { text[..text.find_in(blanks) else text.size] }
