import system { FakeDisk }
import ./model { Kind, Kinds, Style }

with Fs, Disk, FileInfo, FileControl = FakeDisk.new()

// A number of bytes to take off the end of one of the model's files.
data Cut { file: u8, bytes: u8 }

// Counts the pairs before the first one that lacks a whole read in either of its files.
fn first_gap(kinds: [Kind], style: Style) -> Int {
  var pairs = 0
  while pairs < kinds.size {
    expected = model.outputs_up_to(pairs + 1, kinds, style)
    if not expected.all(((name, text)) => Fs.files["out/{name}"].starts_with(text)) { break }
    pairs += 1
  }

  pairs
}

fn write_outputs(kinds: [Kind], style: Style = Style {}) {
  for (name, text) in model.outputs(kinds, style) { Fs.files["out/{name}"] = copy text.bytes }
}

fn expect_point(kinds: [Kind], pairs: Int, style: Style = Style {}) {
  point = find(io.Folder.open_to_read("out"), model.bins, :plain)
  (first, second) =
    (model.input_up_to(pairs, kinds, 1, style), model.input_up_to(pairs, kinds, 2, style))
  expect point.position == Position { pairs, offsets: [first.size, second.size] }
  expect point.bins.flat_map(bin => [bin[0].size, bin[1].size])
    == model.outputs_up_to(pairs, kinds, style).map(file => file.1.size)
}

test "however the files are cut, the point is just before the first missing read" (
  kinds: Kinds,
  style: Style,
  cuts: List<Cut>,
) {
  write_outputs(kinds, style)
  names = outputs.file_names(model.bins, :plain)
  for cut in cuts {
    edit bytes = Fs.files["out/{names[Int(cut.file) % names.size]}"]
    bytes.truncate(max(bytes.size - cut.bytes, 0))
  }

  expect_point(kinds, first_gap(kinds, style), style)
}

test "a sample with no pairs, or with none for a long time, doesn't hold the point back" {
  write_outputs(model.mixed)
  expect_point(model.mixed, model.mixed.size)
}

test "a file that's missing counts as empty" {
  write_outputs(model.mixed)
  io.remove("out/b_R2.fastq")
  expect_point(model.mixed, 2)
}
