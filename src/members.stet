// A gzip output is a series of members, each of which holds whole reads. So it can be cut back to
// the end of any member, and one member can be unpacked without those before it.
import crc
import io
import parallel
import streams
import ./ends { Damaged, End }
import ./fastq
import ./gzip/decoder { Decoder, lookahead }
import ./gzip/deflate
import ./marks { Mark }

// Every member begins with this. It has the flag that says "probably text", which gzip and bgzip
// never set, so it also tells an output from a gzip file of the user's.
pub const header: [u8] = [0x1f, 0x8b, 8, 1, 0, 0, 0, 0, 0, 3]

// A large buffer is divided, so that all cores can work on it and a recovery needn't unpack it all.
const member_bytes = 1 << 20

// Returns members that unpack to these reads. If there are none, that's one empty member.
pub fn pack(reads: [u8], piece_bytes: Size = member_bytes) -> List<u8> {
  claim unpacks_to(result, reads)

  packed = parallel.map(pieces(reads, piece_bytes), piece => member(piece)).join([])

  // The user may delete the inputs after this, so a slip of the encoder mustn't reach the disk.
  if not unpacks_to(packed, reads) { panic("compression has changed the reads") }
  packed
}

pub fn unpacks_to(packed: [u8], reads: [u8]) -> Bool {
  (decoder.unpack(packed) catch _ { return false }) == reads
}

// Each piece but the last ends with the read that takes it over `piece_bytes`.
fn pieces(reads: [u8], piece_bytes: Size) -> List<[u8]> {
  var found = List<[u8]>(), rest = reads
  while rest.size > piece_bytes {
    var size = piece_bytes
    for _ in rest[..size].count(byte => byte == '\n') % ends.lines_per_read..ends.lines_per_read {
      size += 1 + (rest[size..].find('\n') else panic("the reads are whole"))
    }

    if size == rest.size { break }
    found.push(rest[..size])
    rest = rest[size..]
  }

  found + [rest]
}

fn member(text: [u8]) -> List<u8> {
  concat([
    header,
    deflate.deflate(text),
    crc.crc32(0, text).le_bytes(),
    u32.wrap(text.size).le_bytes(),
  ])
}

// Returns the end of the last whole member in the file's first `limit` bytes, with the mark of its
// last read. Fails unless what follows it is the start of another, which may have gained a line
// ending.
pub fn last_whole(file: io.File, limit: Size) -> End {
  end = last_up_to(file, limit, Size.largest())
  start = max(end.size, limit - "\r\n".size)
  last_bytes = file.read_exact(start, limit - start) else fail file.error(:changed)
  tear = start + ends.without_line_ending(last_bytes).size
  if end.size < tear and examine(file, end.size, tear) is not :torn {
    fail Damaged { file: file.name }
  }

  if end.mark == ends.empty.mark { ends.empty } else { end }
}

// Returns the end of the last member before the one at `end` whose reads all belong to pair number
// `pair` or earlier ones.
pub fn rewind(file: io.File, end: End, pair: Size) -> End {
  claim if succeeds { result.mark.pair <= pair }

  last_up_to(file, header_before(file, end.size) else 0, pair)
}

// Compressed bytes may happen to look like a header, but what follows then isn't a whole member.
fn last_up_to(file: io.File, limit: Size, pair: Size) -> End {
  claim if succeeds { result.mark.pair <= pair }

  var before = limit
  while header_before(file, before) is some(start) {
    if examine(file, start, limit) is :whole(end) and end.mark.pair <= pair { return end }
    before = start
  }

  ends.empty
}

const min_window_bytes = 1 << 10
const max_window_bytes = 1 << 16

// Returns the offset of the last header in the file's first `limit` bytes.
fn header_before(file: io.File, limit: Size) -> Size? {
  var end = limit, window = min_window_bytes
  loop {
    start = max(end - window, 0)
    bytes = file.read_exact(start, end - start) else fail file.error(:changed)
    if bytes.find_last_bytes(header) is some(at) { return start + at }
    if start == 0 { return none }
    (end, window) = (start + header.size - 1, min(2 * window, max_window_bytes))
  }
}

type Member = whole(End) | torn | foreign

// Unpacks the member at `start`, in a file that's taken to end at `limit`.
fn examine(file: io.File, start: Size, limit: Size) -> Member {
  var input = streams.Buffer.starting_at(start)
  fill(edit input, file, limit)
  if not header.starts_with(input.buffered().first_items(header.size)) { return :foreign }

  var decoder = Decoder(), text = List<u8>()
  loop {
    used = decoder.step(input.buffered(), edit text) catch damage {
      return if damage is :cut_short and last_read(text) is not none { :torn } else { :foreign }
    }

    input.skip(used)
    if decoder.may_end() { break }
    fill(edit input, file, limit)
  }

  (mark, size) = last_read(text) else return :foreign
  if size < text.size or (size == 0 and start > 0) { return :foreign }
  :whole(End { size: input.position(), mark })
}

// Buffers enough for a step of the decoder, and nothing beyond `limit`.
fn fill(edit input: streams.Buffer, file: io.File, limit: Size) {
  at = input.end_position()
  if input.size() >= lookahead or at == limit { return }
  input.push(file.read_exact(at, min(limit - at, max_window_bytes)) else fail file.error(:changed))
}

// Returns the last whole read's mark and where it ends, or none unless each whole read has a mark.
fn last_read(text: [u8]) -> (Mark, Size)? {
  var mark = ends.empty.mark, at: Size = 0
  while (fastq.parse(text[at..], false) catch _ { return none }) is some((found, size)) {
    mark = try marks.parse(found.header)
    at += size
  }

  (mark, at)
}
