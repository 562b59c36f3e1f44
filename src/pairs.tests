import crc
import system { FakeDisk }
import ./gzip/stored

with Fs, Disk, FileInfo, FileControl = FakeDisk.new()

fn record(name: Str, length: Size = 1) -> Text {
  "@{name}\n{"A".repeat(length)}\n+\n{"I".repeat(length)}\n"
}

// Returns the position after each pair. It also checks that every byte was hashed, once, by the
// time that its pair was given out, and that gzip files of the texts give the same positions.
fn positions(first: Str, second: Str, start: Position = Position {}) -> List<Position> {
  Fs.files["r1"] = copy first.bytes
  Fs.files["r2"] = copy second.bytes
  var ends = List<Position>()
  files = [io.open("r1"), io.open("r2")]
  var input = Pairs(files, [:plain, :plain], start)
  while input.fill() {
    while input.peek() is some(pair) {
      for mate, span in input.spans() { expect span.end >= pair.end.offsets[mate] }
      ends.push(pair.end)
      input.skip(pair.end)
    }
  }

  for mate, text in [first, second] {
    from = start.offsets[mate]
    expect input.spans()[mate]
      == Span { start: from, end: text.size, hash: crc.crc64(0, text[from..]) }
  }

  expect gzip_positions(first, second, start) == ends
  ends
}

// The files are hashed from their starts, wherever the reading begins.
fn gzip_positions(first: Str, second: Str, start: Position) -> List<Position> {
  packed = [stored.members(first, [5, 0, 9]), stored.member(second) + [0, 0]]
  (Fs.files["r1.gz"], Fs.files["r2.gz"]) = (packed[0], packed[1])
  var ends = List<Position>()
  files = [io.open("r1.gz"), io.open("r2.gz")]
  var input = Pairs(files, [:gzip, :gzip], start)
  while input.fill() {
    while input.peek() is some(pair) {
      ends.push(pair.end)
      input.skip(pair.end)
    }
  }

  for mate, file in packed {
    expect input.spans()[mate] == Span { start: 0, end: file.size, hash: crc.crc64(0, file) }
  }

  ends
}

test "a gzip file that ends before the starting point isn't taken to have no more reads" {
  start = Position { pairs: 2, offsets: [18, 18] }
  expect gzip_positions(record("a"), record("a"), start) fails io.Error { reason: :changed, .. }
}

test "reading can begin after any pair" {
  first = record("a/1") + record("b/1")
  second = record("a/2", 2) + record("b/2", 2)
  ends = [Position { pairs: 1, offsets: [11, 13] }, Position { pairs: 2, offsets: [22, 26] }]
  expect positions(first, second) == ends
  expect positions(first, second, ends[0]) == [ends[1]]
  expect positions(first, second, ends[1]) == []
}

test "a read may be longer than the buffer" {
  first = record("a", 200_000) + record("b")
  second = record("a") + record("b", 70_000)
  expect positions(first, second).last()
    == Position { pairs: 2, offsets: [first.size, second.size] }
}

test "a buffer may end at any byte of a read, even between its CR and LF" {
  second_read = "\r\n@b\r\nAC\r\n+b\r\nII\r\n"
  first_size = min_fill_bytes - each(0..=second_read.size)
  first_read = "@a {"x".repeat(first_size - 10)}\nA\n+\nI\n"
  ends = positions(first_read + second_read, record("a") + record("b"))
  expect ends.map(end => end.offsets[0]) == [first_size, first_size + second_read.size]
}

test "files that don't match are refused" {
  (one, two) = (record("a"), record("a") + record("b"))
  expect positions(one, two) fails BadInput { file: "r1", pair: 2, problem: :missing_read }
  expect positions("", one) fails BadInput { file: "r1", pair: 1, problem: :missing_read }
  expect positions(one, "") fails BadInput { file: "r2", pair: 1, problem: :missing_read }
  expect positions(two, one) fails BadInput { file: "r2", pair: 2, problem: :missing_read }
  expect positions(two, one + one) fails BadInput { file: "r2", pair: 2, problem: :different_name }
  expect positions(one + "@b\n", two) fails BadInput {
    file: "r1",
    pair: 2,
    problem: :malformed(:cut_short),
  }
}

test "R1 alone gives each pair's barcode, and is hashed to its end" {
  text = record("a 1:N:0:ACgt", 200_000) + "\r\n" + record("b") + "@c 1:T+G\r\nA\r\n+\r\nI"
  format = each(Format.all)
  file = if format is :gzip { stored.members(text, [5, 0, 9]) + [0, 0] } else { copy text.bytes }
  Fs.files["r1"] = file
  opened = io.open("r1")
  var input = R1Reader(opened, format)
  for barcode in ["ACgt", "", "T+G"] { expect input.next_barcode() == barcode.bytes }
  expect input.next_barcode() is none
  expect input.span() == Span { start: 0, end: file.size, hash: crc.crc64(0, file) }
}
