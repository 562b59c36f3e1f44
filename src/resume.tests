import system { FakeDisk }
import ./model { Kind, Kinds }

with Fs, Disk, FileInfo, FileControl = FakeDisk.new()

// A number of bytes to take off the end of one of the model's files.
data Cut { file: u8, bytes: u8 }

// Counts the pairs before the first one that lacks a whole read in either of its files.
fn first_gap(kinds: [Kind]) -> Int {
  var pairs = 0
  while pairs < kinds.size {
    expected = model.outputs(kinds[..pairs + 1])
    if not expected.all(((name, text)) => Fs.files["out/{name}"].starts_with(text)) { break }
    pairs += 1
  }

  pairs
}

fn write_outputs(kinds: [Kind]) {
  for (name, text) in model.outputs(kinds) { Fs.files["out/{name}"] = copy text.bytes }
}

fn expect_point(kinds: [Kind], pairs: Int) {
  point = find(io.Folder.open_to_read("out"), model.bins)
  done = kinds[..pairs]
  expect point.position
    == Position { pairs, offsets: [model.input(done, 1).size, model.input(done, 2).size] }
  expect point.bins.flat_map(bin => [bin[0].size, bin[1].size])
    == model.outputs(done).map(file => file.1.size)
}

test "however the files are cut, the point is just before the first missing read" (
  kinds: Kinds,
  cuts: List<Cut>,
) {
  write_outputs(kinds)
  names = outputs.file_names(model.bins)
  for cut in cuts {
    edit bytes = Fs.files["out/{names[Int(cut.file) % names.size]}"]
    bytes.truncate(max(bytes.size - cut.bytes, 0))
  }

  expect_point(kinds, first_gap(kinds))
}

test "a sample with no pairs, or with none for a long time, doesn't hold the point back" {
  write_outputs(model.mixed)
  expect_point(model.mixed, model.mixed.size)
}

test "a file that's missing counts as empty" {
  write_outputs(model.mixed)
  io.remove("out/b_R2.fastq")
  expect_point(model.mixed, 2)
}
