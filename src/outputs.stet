// The two files of each bin. At most one of them is open at a time, and they only grow at their
// ends, so a kill leaves each with the beginning of what it will hold when it's finished.
import io
import ./batch { Batch }
import ./ends

pub spec fn name_for(bin: [u8], mate: Int) -> [u8] {
  bin + if mate == 0 { "_R1.fastq".bytes } else { "_R2.fastq".bytes }
}

pub fn file_name(bin: Str, mate: Size) -> Text {
  claim if mate < 2 { result == name_for(bin, mate) }

  "{bin}_R{mate + 1}.fastq"
}

pub fn file_names(bins: [Text]) -> List<Text> {
  bins.flat_map(bin => [file_name(bin, 0), file_name(bin, 1)])
}

// The system accepted some writes, and it or another program may have undone them since.
pub data LostWrites { cause: io.Error }

pub type Outputs { folder: read io.Folder, bins: [Text], sizes: List<[Size; 2]> }

// Creates the files that are missing, and cuts each to its size in `sizes`.
pub fn Outputs.trim(folder: io.Folder, bins: [Text], take sizes: List<[Size; 2]>) -> Outputs {
  require sizes.size == bins.size

  for index, bin in bins {
    for mate in 0..2 {
      file = folder.open_to_write(file_name(bin, mate), durable: false)
      file.resize(sizes[index][mate])
      check_no_hole(file, sizes[index][mate])
      close(file)
    }
  }

  Outputs { folder, bins, sizes }
}

// Adds the batch's reads to the files, and empties it.
pub fn Outputs.write(edit self, edit batch: Batch) {
  for index, bin in batch.bins {
    for mate, reads in bin.unwritten {
      if reads.is_empty() { continue }
      file = @folder.open_to_write(file_name(@bins[index], mate), create: false)
      edit size = @sizes[index][mate]
      check_size(file, size)
      file.write_at(size, reads)
      check_no_hole(file, size)
      close(file)
      size += reads.size
    }
  }

  batch.clear()
}

pub fn Outputs.sync(self) {
  claim if succeeds {
    every name in file_names(@bins) { io.Folder.sync(_, name) returned _ }
  }

  for name in file_names(@bins) {
    @folder.sync(name) catch cause { fail LostWrites { cause } }
  }

  @folder.sync()

  // This comes last, since the syncs can take minutes.
  for index, bin in @bins {
    for mate in 0..2 {
      check_size(@folder.open(file_name(bin, mate)), @sizes[index][mate])
    }
  }
}

// Fails if something else has cut the file or added to it.
fn check_size(file: io.File, size: Size) {
  actual = file.size()
  if actual == size { return }

  // If it holds someone else's lines, this fails, and so does each run until it's removed.
  // Otherwise its end may look right to the next run, which mustn't go on from there.
  _ = ends.last_whole(file, actual)
  fail LostWrites { cause: file.error(:changed) }
}

// If something else cut the file just before it was resized or written at `size`, the system has
// filled the gap with zeros.
fn check_no_hole(file: io.File, size: Size) {
  if size > 0 and file.read_exact(size - 1, 1) is not some(['\n']) {
    fail LostWrites { cause: file.error(:changed) }
  }
}

// A network disk may report a failed write only here.
fn close(take file: io.File) {
  file.close() catch cause { fail LostWrites { cause } }
}
