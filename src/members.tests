import codec
import random
import system { FakeDisk }
import ./gzip/stored

with Fs, Disk, FileInfo, FileControl = FakeDisk.new()

fn file_with(bytes: [u8]) -> io.File {
  Fs.files["out"] = copy bytes
  io.open("out")
}

fn mark_of(rank: Size) -> Mark { Mark { pair: 10 * rank, rank, input_offset: 123 } }

fn record(rank: Size, length: Size) -> List<u8> {
  var rng = random.new(u64(rank))
  line = List.filled_by(length, _ => u8('!' + rng.below(90)))
  concat(["@p split={10 * rank},{rank},123\n", line, "\n+\n", line, "\n"])
}

// Makes a file whose members have two reads each, of these lengths. Returns all of its ends.
fn packed_reads(lengths: [Size]) -> (List<u8>, List<End>) {
  var bytes = List<u8>(), found: List<End> = [ends.empty]
  for index, length in lengths {
    bytes.extend(pack(record(2 * index + 1, length) + record(2 * index + 2, length)))
    found.push(End { size: bytes.size, mark: mark_of(2 * index + 2) })
  }

  (bytes, found)
}

test "a buffer is divided only between reads" (lengths: List<u8>, piece_bytes: u8) {
  records = List.filled_by(lengths.size, at => record(at + 1, lengths[at]))
  reads = records.join([])
  expect decoder.unpack(pack(reads, piece_bytes)) == reads

  var size = 0
  for piece in pieces(reads, piece_bytes) {
    size += piece.size
    expect last_read(piece) is some((_, end)) and end == piece.size
    expect piece.size > piece_bytes or size == reads.size
    expect piece.size <= piece_bytes + (records.map(one => one.size).max() else 0)
  }
}

test "wherever a file is cut, its last whole member is found" {
  (bytes, found) = packed_reads([3, 0, 700, 5])
  file = file_with(bytes)
  for limit in 0..=bytes.size {
    expect last_whole(file, limit) == found.last_where(end => end.size <= limit)
  }
}

test "a file's last whole member is found though a line ending has been added" {
  (bytes, found) = packed_reads([3, 0, 70])
  saved = concat([bytes[..each(0..=bytes.size)], each("\n", "\r\n")])
  expect last_whole(file_with(saved), saved.size)
    == found.last_where(end => saved.starts_with(bytes[..end.size]))
}

test "an empty sample's file counts as having nothing, wherever it's cut" {
  file = file_with(pack([]))
  for limit in 0..=file.size() { expect last_whole(file, limit) == ends.empty }
}

test "a file is rewound to the last member that has no later pair" {
  (bytes, found) = packed_reads([3, 0, 700, 5])
  pair = each(0, 10, 19, 20, 21, 40, 59, 60, 79)
  expect rewind(file_with(bytes), found[4], pair) == found[pair / 20]
}

test "a header among a member's own bytes isn't taken for its start" {
  // This has one read. Its block gives each byte a code of eight bits, and the read's name was
  // chosen so that its codes spell a header.
  hex = "1f8b08010000000000030560002480ffffffffffffffffffffffffffffffffffffffffffffffffffffffff"
    + "ffffff7ffc1f8b0801000000000003f84ef6d616ce3c0cf4d40cd40c8c4c90029054901290ff6839fd9e21000000"
  bytes = codec.from_hex(hex) else panic("it's hex")
  expect bytes[1..].contains(header)
  expect last_whole(file_with(bytes), bytes.size) == End { size: bytes.size, mark: mark_of(1) }
}

test "a gzip output's ending that no kill could leave is reported" {
  mine = "@mine\nA\n+\nI\n"
  (whole, _) = packed_reads([3, 50])
  endings: List<List<u8>> = [
    concat([mine]),
    [0],
    stored.member(mine),
    stored.member(record(5, 1)),
    pack(mine),
    pack([]),
    pack(record(5, 1) + "@".bytes),
    concat([pack(record(5, 90))[..80], stored.member(mine.repeat(20))]),
  ]
  file = file_with(whole + endings[each(0..endings.size)])
  expect last_whole(file, file.size()) fails Damaged { file: "out" }
}
