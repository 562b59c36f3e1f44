// The two files of each bin. At most one of them is open at a time, and they only grow at their
// ends, so a kill leaves each with the beginning of what it will hold when it's finished.
import io
import parallel
import ./batch { Batch }
import ./ends { End }
import ./gzip/decoder
import ./job { Format }
import ./members

pub spec fn name_for(bin: [u8], mate: Int, format: Format) -> [u8] {
  plain = bin + if mate == 0 { "_R1.fastq".bytes } else { "_R2.fastq".bytes }
  if format is :gzip { plain + ".gz".bytes } else { plain }
}

pub fn file_name(bin: Str, mate: Size, format: Format) -> Text {
  claim if mate < 2 { result == name_for(bin, mate, format) }

  "{bin}_R{mate + 1}.fastq{format.extension}"
}

pub fn file_names(bins: [Text], format: Format) -> List<Text> {
  claim every bin in bins {
    result.has(file_name(bin, 0, format)) and result.has(file_name(bin, 1, format))
  }

  bins.flat_map(bin => [file_name(bin, 0, format), file_name(bin, 1, format)])
}

// Returns the last place in the file's first `limit` bytes that it could be cut back to.
pub fn last_whole(file: io.File, limit: Size, format: Format) -> End {
  if format is :gzip { members.last_whole(file, limit) } else { ends.last_whole(file, limit) }
}

// Returns the last such place before `end` that leaves no read of a later pair than `pair`.
pub fn rewind(file: io.File, end: End, pair: Size, format: Format) -> End {
  if format is :gzip { members.rewind(file, end, pair) } else { ends.rewind(file, end, pair) }
}

// The system accepted some writes, and it or another program may have undone them since.
pub data LostWrites { cause: io.Error }

// `sizes` are in bytes on the disk. The files have the reads of the input's first `pairs` pairs.
pub type Outputs {
  folder: read io.Folder,
  pub readonly bins: [Text],
  pub readonly format: Format,
  pub readonly sizes: List<[Size; 2]>,
  pub readonly pairs: Size,
}
  claim @sizes.size == @bins.size

// Creates the files that are missing, and cuts each to its size in `sizes`.
pub fn Outputs.trim(
  folder: io.Folder,
  bins: [Text],
  format: Format,
  take sizes: List<[Size; 2]>,
  pairs: Size,
) -> Outputs {
  require sizes.size == bins.size
  claim never uses files except [cut]
  claim if succeeds {
    result.bins == bins
      and result.format == format
      and result.sizes == sizes
      and result.pairs == pairs
  }

  // Each file is cut to its own size, and no other file is.
  claim before cut(_, name, size) {
    any bin in 0..bins.size {
      any mate in 0..2 {
        name == name_for(bins[bin], mate, format) and size == sizes[bin][mate]
      }
    }
  }

  claim if succeeds {
    every bin in 0..bins.size {
      every mate in 0..2 { was_cut(name_for(bins[bin], mate, format), sizes[bin][mate]) }
    }
  }

  for index, bin in bins {
    cut(folder, file_name(bin, 0, format), sizes[index][0], format)
    cut(folder, file_name(bin, 1, format), sizes[index][1], format)
  }

  Outputs { folder, bins, format, sizes, pairs }
}

spec fn was_cut(file: [u8], size: Int) -> Bool {
  any cut(_, name, to) returned _ { name == file and to == size }
}

fn cut(folder: io.Folder, name: Str, size: Size, format: Format) {
  claim before io.File.resize(resized, to) { is_opened_as(resized, name) and to == size }
  claim if succeeds { io.File.resize returned _ }

  file = folder.open_to_write(name, durable: false)
  ending = ending_at(file, size, format)
  file.resize(size)
  check_no_hole(file, size, ending)
  close(file)
}

spec fn is_opened_as(file: io.File, name: Str) -> Bool {
  any io.Folder.open_to_write(_, path) returned opened { path == name and opened.name == file.name }
}

// What a buffer adds to its file.
spec fn stored(buffer: List<u8>, format: Format) -> List<u8> {
  if format is :gzip and not buffer.is_empty() { members.pack(buffer) } else { buffer }
}

// Adds the batch's reads to the files, and empties it. They go up to pair number `pairs`.
pub fn Outputs.write(edit self, edit batch: Batch, pairs: Size) {
  spec bins = old @bins
  spec format = old @format
  spec sizes = old @sizes
  spec buffers = old batch.bins
  require batch.bins.size == @bins.size
  claim never uses files except [append]
  claim @bins == bins and @format == format and batch.bins.size == bins.size

  // Each buffer goes to the end of its own file, and nothing else is written.
  claim before append(_, name, at, reads) {
    any bin in 0..bins.size {
      any mate in 0..2 {
        name == name_for(bins[bin], mate, format)
          and at == sizes[bin][mate]
          and reads == stored(buffers[bin].unwritten[mate], format)
      }
    }
  }

  claim if succeeds {
    every bin in 0..bins.size {
      every mate in 0..2 {
        was_appended(
          name_for(bins[bin], mate, format),
          sizes[bin][mate],
          stored(buffers[bin].unwritten[mate], format),
        )
      }
    }
  }

  // So the next batch goes just after this one.
  claim if succeeds { @pairs == pairs }
  claim if succeeds {
    every bin in 0..bins.size {
      batch.bins[bin].pairs == buffers[bin].pairs and every mate in 0..2 {
        @sizes[bin][mate] == sizes[bin][mate] + stored(buffers[bin].unwritten[mate], format).size
          and batch.bins[bin].unwritten[mate].is_empty()
      }
    }
  }

  packed = if @format is :gzip { pack_all(batch) } else { [] }
  for index, bin in batch.bins {
    invariant every other in 0..bins.size {
      every mate in 0..2 {
        @sizes[other][mate]
          == sizes[other][mate]
            + if other < index { stored(buffers[other].unwritten[mate], format).size } else { 0 }
      }
    }

    for mate in 0..2 {
      reads = bin.unwritten[mate]
      if reads.is_empty() { continue }
      data = if @format is :gzip { packed[2 * index + mate] } else { reads }
      append(@folder, file_name(@bins[index], mate, @format), @sizes[index][mate], data, @format)
      @sizes[index][mate] += data.size
    }
  }

  batch.clear()
  @pairs = pairs
}

// Compresses each bin's two buffers, on all cores.
fn pack_all(batch: Batch) -> List<List<u8>> {
  claim result.size == 2 * batch.bins.size
  claim every index, bin in batch.bins {
    every mate in 0..2 {
      result[2 * index + mate] == stored(bin.unwritten[mate], :gzip)
    }
  }

  parallel.filled_by(2 * batch.bins.size, at => {
    reads = batch.bins[at / 2].unwritten[at % 2]
    if reads.is_empty() { [] } else { members.pack(reads) }
  })
}

// Call this after the last write. A gzip file needs a member, even if it has no reads.
pub fn Outputs.fill_empty(edit self) {
  claim never uses files except [append]
  claim @bins == old @bins and @format == old @format and @pairs == old @pairs
  claim if @format is :plain { @sizes == old @sizes and append never called }

  // It adds no reads, and only to files that have nothing.
  claim before append(_, name, at, data) {
    at == 0 and data == members.pack([]) and any bin in 0..(old @bins).size {
      any mate in 0..2 {
        name == name_for((old @bins)[bin], mate, :gzip) and (old @sizes)[bin][mate] == 0
      }
    }
  }

  if @format is :plain { return }
  nothing = members.pack([])
  for index, bin in @bins {
    for mate in 0..2 {
      if @sizes[index][mate] > 0 { continue }
      append(@folder, file_name(bin, mate, @format), 0, nothing, @format)
      @sizes[index][mate] = nothing.size
    }
  }
}

spec fn was_appended(file: [u8], size: Int, buffer: [u8]) -> Bool {
  buffer.is_empty()
    or any append(_, name, at, reads) returned _ { name == file and at == size and reads == buffer }
}

// `size` is where the file should end so far.
fn append(folder: io.Folder, name: Str, size: Size, reads: [u8], format: Format) {
  claim before io.File.write_at(written, at, data) {
    is_opened_as(written, name) and at == size and data == reads
  }

  claim if succeeds { io.File.write_at returned _ }

  file = folder.open_to_write(name, create: false)
  check_size(file, size, format)
  ending = ending_at(file, size, format)
  file.write_at(size, reads)
  check_no_hole(file, size, ending)
  close(file)
}

pub fn Outputs.sync(self) {
  claim if succeeds {
    every name in file_names(@bins, @format) { io.Folder.sync(_, name) returned _ }
  }

  // The files' names are on the disk too, or a power cut could keep the summary and lose them.
  claim if succeeds { io.Folder.sync(_, "") returned _ }

  // Each file had the size that it should, when it was last looked at.
  claim if succeeds {
    every bin in 0..@bins.size {
      every mate in 0..2 {
        was_checked(name_for(@bins[bin], mate, @format), @sizes[bin][mate])
      }
    }
  }

  claim before io.Folder.sync(_, _) { check_file never called }

  for name in file_names(@bins, @format) {
    @folder.sync(name) catch cause { fail LostWrites { cause } }
  }

  @folder.sync()

  // This comes last, since the syncs can take minutes.
  for index, bin in @bins {
    for mate in 0..2 {
      check_file(@folder, file_name(bin, mate, @format), @sizes[index][mate], @format)
    }
  }
}

spec fn was_checked(file: [u8], size: Int) -> Bool {
  any check_file(_, name, wanted) returned _ { name == file and wanted == size }
}

fn check_file(folder: io.Folder, name: Str, size: Size, format: Format) {
  claim if succeeds {
    io.Folder.open(_, name) returned _ and io.File.size returned size
  }

  check_size(folder.open(name), size, format)
}

// Fails if something else has cut the file or added to it.
fn check_size(file: io.File, size: Size, format: Format) {
  claim if succeeds { io.File.size returned size }

  actual = file.size()
  if actual == size { return }

  // If it holds someone else's lines, this fails, and so does each run until it's removed.
  // Otherwise its end may look right to the next run, which mustn't go on from there.
  _ = last_whole(file, actual, format)
  fail LostWrites { cause: file.error(:changed) }
}

// Returns the last bytes that a file of this size should have. A member's vary, so they're read.
fn ending_at(file: io.File, size: Size, format: Format) -> List<u8> {
  if size == 0 { return [] }
  if format is :plain { return ['\n'] }
  trailer = file.read_exact(size - decoder.trailer_bytes, decoder.trailer_bytes)
  trailer else fail LostWrites { cause: file.error(:changed) }
}

// If something else cut the file just before it was resized or written at `size`, the system has
// filled the gap with zeros.
fn check_no_hole(file: io.File, size: Size, ending: [u8]) {
  if size > 0 and file.read_exact(size - ending.size, ending.size) != ending {
    fail LostWrites { cause: file.error(:changed) }
  }
}

// A network disk may report a failed write only here.
fn close(take file: io.File) {
  file.close() catch cause { fail LostWrites { cause } }
}
