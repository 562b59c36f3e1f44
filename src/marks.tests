fn written(header: Str, mark: Mark) -> List<u8> {
  var out = List<u8>()
  original = Read {
    header: header.bytes,
    bases: "AC".bytes,
    divider: "+".bytes,
    qualities: "@I".bytes,
  }

  add_read(edit out, original, mark)
  out
}

test "a read is written as it came, but for its mark" {
  expect written("@a 1:N:0:GG", Mark { pair: 12, rank: 3, input_offset: 400 })
    == "@a 1:N:0:GG split=12,3,400\nAC\n+\n@I\n".bytes
}

test "a mark reads back, even after one from an earlier split" (mark: Mark) {
  out = written(each("@a", "@a 1:N:0:GG", "@a split=1,1,1"), mark)
  expect parse(out.cut('\n').0) == mark
}

test "a line that isn't a marked header has no mark" {
  expect parse(each("", "@split=1,1,1", "+a split=1,1,1", "@a split=1,1", "@a split=1,1,x")) is none
}

// The pieces that headers are made of.
table Piece | text: Str {
  name      | "r/1"
  space     | " "
  tab       | "\t"
  comment   | "1:N:0:"
  bases     | "ACGT"
  old_mark  | " split=1,1,14"
}

test "being written changes neither a read's name nor its barcode" (
  pieces: List<Piece>,
  mark: Mark,
) {
  header = "@" + pieces.map(piece => piece.text).join("")
  original = Read { header: header.bytes, bases: [], divider: [], qualities: [] }
  out = written(header, mark)
  (again, _) = try fastq.parse(out, true)
  expect again.name() == original.name() and again.barcode() == original.barcode()
}
