import random
import ./inflate { Inflater }

fn expect_round_trip(text: [u8]) {
  stream = deflate(text)
  var inflater = Inflater(), out = List<u8>(), at: Size = 0
  while not inflater.is_done() { at += inflater.step(stream[at..], edit out) }
  expect out == text and at == stream.size
}

expect deflate([]) == [3, 0]

type Piece = bytes(List<u8>) | repeat(distance: u8, size: u16)

test "a text is decoded as it was" (pieces: List<Piece>) {
  var text: List<u8> = [0]
  for piece in pieces {
    match piece {
      :bytes(bytes) => text.extend(bytes)
      :repeat(distance, size) => for _ in 0..size % 600 {
        text.push(text[text.size - 1 - Int(distance) % text.size])
      }
    }
  }

  expect_round_trip(text[1..])
}

fn drawn(size: Size, letters: Int) -> List<u8> {
  var rng = random.new(1)
  List.filled_by(size, _ => u8(rng.below(letters)))
}

test "a text that repeats from just inside or outside the window is decoded as it was" {
  start = drawn(each(32767, 32768, 32769, 65535, 65536, 65537), each(4, 256))
  expect_round_trip(start + start[..1000])
}

test "bases are compressed, and a repeated read takes next to nothing" {
  expect deflate(drawn(20_000, 4)).size < 6700  // This is what `gzip -1` makes of them.
  expect deflate(drawn(200, 4).repeat(100)).size < 300
}
