import codec
import ./stored

// Gives each step as little input as it may.
fn unpack_in_pieces(file: [u8]) -> List<u8> {
  var decoder = Decoder(), text = List<u8>(), at: Size = 0
  while at < file.size or not decoder.may_end() {
    at += decoder.step(file[at..].first_items(lookahead), edit text)
  }

  text
}

test "a file that gzip made is read, and so is the empty member that bgzip ends with" {
  file =
    codec.from_hex("1f8b08082a533f6b000372007348e47274760f81612e6d2e4f24c00500e19528201f000000")
  ending = codec.from_hex("1f8b08040000000000ff0600424302001b0003000000000000000000")
  expect unpack(try file + try ending) == "@a\nACGTACGTACGT\n+\nIIIIIIIIIIII\n".bytes
}

test "all members are read, and zeros may follow them" (
  text: List<u8>,
  sizes: List<u8>,
  zeros: u16,
) {
  file = stored.members(text, sizes.map(size => Size(size))) + List.filled(zeros, u8(0))
  expect unpack(file) == text and unpack_in_pieces(file) == text
}

// Has the fields that the flags name. All but the checksum have this size.
fn header_with(flags: u8, size: u16) -> List<u8> {
  var header = stored.plain_header
  header[3] = flags
  if flags & 4 != 0 {
    header.extend(concat([size.le_bytes(), List.filled(size, u8(0))]))
  }

  for flag in [u8(8), 16] {
    if flags & flag != 0 { header.extend(concat(["x".repeat(size), [0]])) }
  }

  if flags & 2 != 0 { header.put_le16(u16.wrap(crc.crc32(0, header))) }
  header
}

test "a header may have any of its fields, however long" {
  header = header_with(u8(each(0..32)), each(0, 3, 5000))
  expect unpack_in_pieces(stored.member("text", header)) == "text".bytes
}

test "a file that's cut anywhere but between members is cut short" {
  first = stored.member("one", header_with(31, 3))
  file = first + stored.member("two")
  for size in 1..file.size {
    if size != first.size { expect unpack(file[..size]) fails :cut_short }
  }
}

fn with_flipped_bit(take file: List<u8>, bit: Size) -> List<u8> {
  file[bit / 8] ^= u8(1 << (bit % 8))
  file
}

test "each kind of damage is told" {
  file = stored.member("text")
  expect unpack(with_flipped_bit(file, 8 * 2)) fails :undecodable
  expect unpack(with_flipped_bit(file, 8 * 3 + each(5..8))) fails :undecodable
  expect unpack(with_flipped_bit(file, 8 * 11)) fails :undecodable
  expect unpack(with_flipped_bit(file, 8 * 15)) fails :wrong_checksum
  expect unpack(with_flipped_bit(file, 8 * (file.size - 1))) fails :wrong_length
  expect unpack(file + "\n".bytes) fails :trailing_bytes
  expect unpack_in_pieces(file + List.filled(each(1, 3000), u8(0)) + file) fails :trailing_bytes
  expect unpack(with_flipped_bit(stored.member("", header_with(2, 0)), 8 * 4)) fails :wrong_checksum
}

test "no flipped bit gives another text" {
  file = stored.members("some text", [4, 0])
  for bit in 0..8 * file.size {
    text = unpack(with_flipped_bit(file, bit)) catch _ { continue }
    expect text == "some text".bytes
  }
}
