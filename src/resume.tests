import system { FakeDisk }
import ./members
import ./model { Kind, Kinds, Style }

with Fs, Disk, FileInfo, FileControl = FakeDisk.new()

// A number of bytes to take off the end of one of the model's files.
data Cut { file: u8, bytes: u8 }

// Counts the pairs before the first one that lacks a whole read in either of its files.
fn first_gap(kinds: [Kind], style: Style) -> Int {
  var pairs = 0
  while pairs < kinds.size {
    expected = model.outputs_up_to(pairs + 1, kinds, style)
    if not expected.all(((name, text)) => Fs.files["out/{name}"].starts_with(text)) { break }
    pairs += 1
  }

  pairs
}

fn write_outputs(kinds: [Kind], style: Style = Style {}) {
  for (name, text) in model.outputs(kinds, style) { Fs.files["out/{name}"] = copy text.bytes }
}

fn expect_point(kinds: [Kind], pairs: Int, style: Style = Style {}) {
  point = find(io.Folder.open_to_read("out"), model.bins, :plain)
  (first, second) =
    (model.input_up_to(pairs, kinds, 1, style), model.input_up_to(pairs, kinds, 2, style))
  expect point.position == Position { pairs, offsets: [first.size, second.size] }
  expect point.bins.flat_map(bin => [bin[0].size, bin[1].size])
    == model.outputs_up_to(pairs, kinds, style).map(file => file.1.size)
}

test "however the files are cut, the point is just before the first missing read" (
  kinds: Kinds,
  style: Style,
  cuts: List<Cut>,
) {
  write_outputs(kinds, style)
  names = outputs.file_names(model.bins, :plain)
  for cut in cuts {
    edit bytes = Fs.files["out/{names[Int(cut.file) % names.size]}"]
    bytes.truncate(max(bytes.size - cut.bytes, 0))
  }

  expect_point(kinds, first_gap(kinds, style), style)
}

test "a sample with no pairs, or with none for a long time, doesn't hold the point back" {
  write_outputs(model.mixed)
  expect_point(model.mixed, model.mixed.size)
}

test "a file that's missing counts as empty" {
  write_outputs(model.mixed)
  io.remove("out/b_R2.fastq")
  expect_point(model.mixed, 2)
}

// Writes a gzip file for each of the model's, with a member after each of the pairs that `is_break`
// chooses for it. Returns, for each file, the members' ends in its text and in its bytes.
fn write_gzip_outputs(kinds: [Kind], is_break: fn(Int, Int) -> Bool) -> List<Map<Int, Int>> {
  var found = List<Map<Int, Int>>()
  for file, (name, text) in model.outputs(kinds) {
    var bytes = List<u8>(), sizes = Map<Int, Int>(), done = 0
    sizes[0] = 0
    for pairs in 1..=kinds.size {
      size = model.outputs_up_to(pairs, kinds, Style {})[file].1.size
      if size > done and (pairs == kinds.size or is_break(file, pairs)) {
        bytes.extend(members.pack(text[done..size]))
        sizes[size] = bytes.size
        done = size
      }
    }

    Fs.files["out/{name}.gz"] = bytes
    found.push(sizes)
  }

  found
}

// Each bit of a number says whether members end after that pair: in every file, or in just one.
test "in gzip files, the point is the last that every file can be cut back to" (
  kinds: Kinds,
  buffers: u32,
  pieces: [u32; 10],
  cuts: List<Cut>,
) {
  sizes = write_gzip_outputs(kinds, (file, pairs) => ((buffers | pieces[file]) >> pairs) & 1 == 1)
  names = outputs.file_names(model.bins, :gzip)
  for cut in cuts {
    edit bytes = Fs.files["out/{names[Int(cut.file) % names.size]}"]
    bytes.truncate(max(bytes.size - cut.bytes, 0))
  }

  point = find(io.Folder.open_to_read("out"), model.bins, :gzip)
  for pairs in reverse 0..kinds.size + 1 {
    var wanted = List<Int>()
    for file, (_, text) in model.outputs_up_to(pairs, kinds, Style {}) {
      size = sizes[file].get(text.size) else continue
      if size <= Fs.files["out/{names[file]}"].size { wanted.push(size) }
    }

    if wanted.size < names.size { continue }
    offsets = [1, 2].map(mate => model.input_up_to(pairs, kinds, mate, Style {}).size)
    expect point.position == Position { pairs, offsets: [offsets[0], offsets[1]] }
    expect point.bins.flat_map(bin => [bin[0].size, bin[1].size]) == wanted
    break
  }
}
