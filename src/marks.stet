// The note that's added to the header of each read that's written, as in ` split=1042,7,361880`.
import ./fastq { Read }

// - `pair`: which pair of the input this read belongs to, counting from 1.
// - `rank`: how many reads its output file has, up to and including this one.
// - `input_offset`: where it ends in its input file, once that's unpacked.
pub data Mark { pair: Size, rank: Size, input_offset: Size }

const label = "split="

// What a mark adds to the end of a header.
pub spec fn spelled(pair: Int, rank: Int, input_offset: Int) -> [u8] {
  numbers =
    signed_decimal(pair) + [','] + signed_decimal(rank) + [','] + signed_decimal(input_offset)
  " split=".bytes + numbers
}

// A read's four lines, with a mark as the last word of the header. FASTQ wants the third line to be
// a bare + or to repeat the header, so what the input had there is left out.
pub spec fn marked(original: Read, pair: Int, rank: Int, input_offset: Int) -> [u8] {
  original.header
    + spelled(pair, rank, input_offset)
    + ['\n']
    + original.bases
    + ['\n']
    + ['+']
    + ['\n']
    + original.qualities
    + ['\n']
}

pub proof fn has_four_lines(original: Read, pair: Size, rank: Size, input_offset: Size) {
  require original.is_well_formed()
  claim not spelled(pair, rank, input_offset).has('\n')
  claim marked(original, pair, rank, input_offset).count(byte => byte == '\n') == 4

  number_reads_back(pair, 0)
  number_reads_back(rank, 0)
  number_reads_back(input_offset, 0)
}

pub fn add_read(edit out: List<u8>, original: Read, mark: Mark) {
  claim out == old out + marked(original, mark.pair, mark.rank, mark.input_offset)

  out.extend(original.header)
  out.push(' ')
  out.extend(label)
  out.extend_number(mark.pair, 10)
  out.push(',')
  out.extend_number(mark.rank, 10)
  out.push(',')
  out.extend_number(mark.input_offset, 10)
  out.push('\n')
  out.extend(original.bases)
  out.extend("\n+\n")
  out.extend(original.qualities)
  out.push('\n')
}

pub spec fn is_header_with(line: [u8], mark: Mark) -> Bool {
  line.starts_with("@") and line.ends_with(spelled(mark.pair, mark.rank, mark.input_offset))
}

pub spec fn may_be_header(line: [u8]) -> Bool { line.starts_with("@") and line.has(' ') }

// Returns the mark in a line of output, or none if the line isn't a header. Bases and qualities can
// begin with @ too, but `fastq.parse` has made sure that they have no space.
pub fn parse(line: [u8]) -> Mark? {
  // The mark that was written is read back, whatever the header had in it already.
  claim every mark: Mark {
    if is_header_with(line, mark) { result == mark }
  }

  // None of a well-formed read's other lines is taken for a header.
  claim if result is not none { may_be_header(line) }

  prove every mark: Mark {
    if is_header_with(line, mark) {
      line.cut_last(' ').1 == spelled(mark.pair, mark.rank, mark.input_offset)[1..]
    }
  }

  if not line.starts_with("@") { return none }
  last_word = try line.cut_last(' ').1
  (pair, some(rest)) = (try last_word.strip_prefix(label)).cut(',') else return none
  (rank, some(offset)) = rest.cut(',') else return none
  Mark { pair: try number(pair), rank: try number(rank), input_offset: try number(offset) }
}

fn number(digits: [u8]) -> Size? { Size.of(try digits.parse_digits(10)) }

// Whether a word of an input's header is spelled as a mark, however large its numbers are.
pub fn is_mark(word: [u8]) -> Bool {
  numbers = (word.strip_prefix(label) else return false).split(',').list()
  numbers.size == 3
    and numbers.all(digits => not digits.is_empty() and digits.all(byte => byte.is_digit()))
}
