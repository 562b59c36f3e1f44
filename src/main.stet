import cli
import file_details
import io
import ./boot
import ./job { Format, Job }
import ./split
import ./summary
import ./unknown

// Sorts paired FASTQ reads into two files for each sample. If it's stopped, run it again.
data Options {
  sheet: cli.File,
  first: cli.File,
  second: cli.File,
  folder: cli.File,
  mismatches: Size = 1,  // let a barcode differ from its sample's in up to N places
  buffer: Size = 32 << 20,  // collect N bytes of reads between writes
  gzip: Bool,  // compress the outputs, as NAME_R1.fastq.gz and NAME_R2.fastq.gz
  unknown: Limit = Limit { lines: 0 },  // list the N commonest barcodes of unassigned pairs
}

Options is cli.Cli {
  sheet as "SAMPLES",
  first as "R1",
  second as "R2",
  folder as "FOLDER",
  mismatches as "-m --mismatches",
  unknown as "--unknown N"
}

// A whole number from 0 up. No list can reach one that's too large for a Size, so that's no error.
data Limit { lines: Size }

Limit is Shown {
  fn text(self) -> Text { "{@lines}" }
}

Limit is FromText {
  misfit = "has to be a whole number from 0 up"

  fn read(text: Str) -> Limit? {
    if text.to_int() is some(number) and Size.of(number) is some(lines) { return Limit { lines } }
    digits = text.trim_prefix("+").bytes
    if digits.is_empty() or not digits.all(byte => byte.is_digit()) { return none }
    Limit { lines: Size.max_items() }
  }
}

claim never uses files except [files.read, io.Folder.open_or_create, split.run]

// The limits let this program read anything, so that links work. But only the first five of these
// take a path, and `run` says which. The others stay inside a folder or a file that's open.
claim never uses files except [
  io.read_text,
  io.read,
  io.open,
  io.stat,
  io.Folder.open_or_create,
  io.Folder.exists,
  io.Folder.lock,
  io.Folder.open,
  io.Folder.open_to_write,
  io.Folder.read,
  io.Folder.remove,
  io.Folder.save,
  io.Folder.save_new,
  io.Folder.sync,
  io.File.close,
  io.File.read_all,
  io.File.read_exact,
  io.File.read_with,
  io.File.reader,
  io.File.resize,
  io.File.size,
  io.File.stat,
  io.File.write_at,
  io.Reader.fill,
  file_details.metadata_of,
]

fn run(options: Options) {
  // Outside the output folder, only the files that were named are read, and the boot's id.
  claim before io.read_text(path, _) { path == options.sheet.path() }
  claim before io.read(path, _) { path == boot.id_path() }
  claim before io.Folder.open_or_create(path) { path == options.folder.path() }
  claim before io.open(path) {
    path == options.first.path() or path == options.second.path()
  }

  claim before io.stat(path) {
    path == options.first.path() or path == options.second.path()
  }

  job = Job.open(
    options.sheet.path(),
    options.first.path(),
    options.second.path(),
    options.mismatches,
    if options.gzip { Format.gzip } else { Format.plain },
  )
  folder = io.Folder.open_or_create(options.folder.path())
  finished = split.run(job, folder, options.buffer)
  limit = options.unknown.lines
  list = if limit > 0 { unknown.list(job, finished, limit) } else { [] }
  io.write_stdout(concat([summary.format(job.bins(), finished.counts), list]))
}

fn main() -> u8 {
  options = cli.read<Options>("pairsplit") catch e { return cli.report(e) }
  run(options) catch e { return io.report(1, "pairsplit: {e}") }
  0
}
