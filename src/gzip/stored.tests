// Makes gzip files for tests, with none of the program's code. Their blocks aren't compressed, so a
// file's size depends only on its text's.
import crc

pub const plain_header: List<u8> = [0x1f, 0x8b, 8, 0, 0, 0, 0, 0, 0, 3]

pub fn member(text: [u8], header: [u8] = plain_header) -> List<u8> {
  var out = copy header
  for block in text.chunks(0xffff) {
    out.push(0)
    out.put_le16(u16(block.size))
    out.put_le16(~u16(block.size))
    out.extend(block)
  }

  out.extend([1, 0, 0, 0xff, 0xff])
  out.put_le32(crc.crc32(0, text))
  out.put_le32(u32(text.size))
  out
}

// The members hold this many bytes of the text each, and the last has the rest.
pub fn members(text: [u8], sizes: [Size]) -> List<u8> {
  var out = List<u8>(), rest = text
  for size in sizes {
    out.extend(member(rest.first_items(size)))
    rest = rest[min(size, rest.size)..]
  }

  out + member(rest)
}
