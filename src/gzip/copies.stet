// Finds the stretches of a text that repeat earlier ones.
import ./symbols { max_copy, max_distance }

// The `size` bytes from offset `at` are the same as those that begin `distance` bytes before.
pub data Repeat { at: Size, size: u16, distance: u16 }

// Short runs of bases repeat by chance, and take fewer bits as literals than as copies.
const min_copy = 6

// The text is read a word at a time, so its last few bytes are left as literals.
const word_bytes = 8

// Returns repeats that don't overlap, in order.
pub fn find(text: [u8]) -> List<Repeat> {
  // This has the latest offset for each hash. It keeps just 16 bits of it, so it's only a guess.
  var latest = List.filled(1 << min(text.size.bit_width() + 2, 16), u16(0))
  var found = List<Repeat>(), at: Size = 0
  while at + word_bytes <= text.size {
    distance = u16.wrap(at) -% note(edit latest, text, at)
    size = if 0 < distance <= min(at, max_distance) {
      common_size(text, at - distance, at)
    } else {
      0
    }

    if size < min_copy {
      at += 1
      continue
    }

    found.push(Repeat { at, size: u16(size), distance })
    for inside in at + 1..min(at + size, text.size - word_bytes) {
      _ = note(edit latest, text, inside)
    }

    at += size
  }

  found
}

// Notes an offset under the hash of its `min_copy` bytes, and returns the one that was there.
inline fn note(edit latest: [u16], text: [u8], at: Size) -> u16 {
  hash = (text.load_le64(at) <<% (8 * (word_bytes - min_copy))) *% 0x9e37_79b9_7f4a_7c15
  replace(edit latest[Int(hash >> 48) & (latest.size - 1)], u16.wrap(at))
}

// How many bytes are the same from these two offsets on.
inline fn common_size(text: [u8], from: Int, at: Int) -> Int {
  var size = 0
  while size < max_copy and at + size + word_bytes <= text.size {
    difference = text.load_le64(from + size) ^ text.load_le64(at + size)
    if difference != 0 { return min(size + difference.trailing_zeros() / 8, max_copy) }
    size += word_bytes
  }

  min(size, max_copy)
}
