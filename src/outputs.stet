// The two files of each bin. At most one of them is open at a time, and they only grow at their
// ends, so a kill leaves each with the beginning of what it will hold when it's finished.
import io
import ./batch { Batch }

pub fn file_name(bin: Str, mate: Size) -> Text { "{bin}_R{mate + 1}.fastq" }

pub fn file_names(bins: [Text]) -> List<Text> {
  bins.flat_map(bin => [file_name(bin, 0), file_name(bin, 1)])
}

// The system accepted some writes, and may have lost them since.
pub data LostWrites { cause: io.Error }

pub type Outputs { folder: read io.Folder, bins: [Text], sizes: List<[Size; 2]> }

// Creates the files that are missing, and cuts each to its size in `sizes`.
pub fn Outputs.trim(folder: io.Folder, bins: [Text], take sizes: List<[Size; 2]>) -> Outputs {
  require sizes.size == bins.size

  for index, bin in bins {
    for mate in 0..2 {
      file = folder.open_to_write(file_name(bin, mate), durable: false)
      file.resize(sizes[index][mate])
      close(file)
    }
  }

  Outputs { folder, bins, sizes }
}

// Adds the batch's reads to the files, and empties it.
pub fn Outputs.write(edit self, edit batch: Batch) {
  for index, bin in batch.bins {
    for mate, reads in bin.unwritten {
      if reads.is_empty() { continue }
      file = @folder.open_to_write(file_name(@bins[index], mate), create: false)
      edit size = @sizes[index][mate]
      if file.size() != size { fail file.error(:changed) }
      file.write_at(size, reads)
      close(file)
      size += reads.size
    }
  }

  batch.clear()
}

pub fn Outputs.sync(self) {
  claim if succeeds {
    every name in file_names(@bins) { io.Folder.sync(_, name) returned _ }
  }

  for name in file_names(@bins) {
    @folder.sync(name) catch cause { fail LostWrites { cause } }
  }

  @folder.sync()
}

// A network disk may report a failed write only here.
fn close(take file: io.File) {
  file.close() catch cause { fail LostWrites { cause } }
}
