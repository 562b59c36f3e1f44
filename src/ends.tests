import system { FakeDisk }

with Fs, Disk, FileInfo, FileControl = FakeDisk.new()

fn file_with(text: Str) -> io.File {
  Fs.files["out"] = copy text.bytes
  io.open("out")
}

// Makes a file with reads of these lengths, from pairs 10, 20 and so on. Returns all of its ends.
fn file_with_reads(lengths: [Int]) -> (io.File, List<End>) {
  var text = "", ends: List<End> = [empty]
  for index, length in lengths {
    mark = Mark { pair: 10 * (index + 1), rank: index + 1, input_offset: 123 }
    header = "p split={mark.pair},{mark.rank},123"

    // Every line looks as much like a header as it can.
    text += "@{header}\n{"@".repeat(length)}\n+\n{"@".repeat(length)}\n"
    ends.push(End { size: text.size, mark })
  }

  (file_with(text), ends)
}

test "wherever a file is cut, its last whole read is found" {
  (file, ends) = file_with_reads([3, 0, 1100, 0, 5])
  for limit in 0..=file.size() {
    expect last_whole(file, limit) == ends.last_where(end => end.size <= limit)
  }
}

test "a file's last whole read is found though line endings have been added to a torn one" {
  run_as_written()  // The test above tries the same code on damaged files, in far fewer runs.
  (file, ends) = file_with_reads([3, 0, 600, 2])
  text = file.read_all().utf8_lossy()
  saved = text[..each(0..=text.size)] + each("\n", "\r\n", "\n\n")
  expect last_whole(file_with(saved), saved.size)
    == ends.last_where(end => saved.starts_with(text[..end.size]))
}

test "a file is rewound to any pair" {
  (file, ends) = file_with_reads([3, 0, 1100, 0, 5])
  pair = each(0, 9, 10, 11, 29, 30, 40, 49, 50, 51)
  expect rewind(file, ends[5], pair) == ends[pair / 10]
}

test "lines that no kill could leave are reported" {
  file = file_with(each("@a\nA\n+\nI\n", "@a split=1,1,9\nA\n+\nI\n1\n2\n3\n4\n"))
  expect last_whole(file, file.size()) fails Damaged { file: "out" }
}
