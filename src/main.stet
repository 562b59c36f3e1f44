import cli
import io
import ./job { Format, Job }
import ./split

// Sorts paired FASTQ reads into two files for each sample. If it's stopped, run it again.
data Options {
  sheet: cli.File,
  first: cli.File,
  second: cli.File,
  folder: cli.File,
  mismatches: Size = 1,     // let a barcode differ from its sample's in up to N places
  buffer: Size = 32 << 20,  // collect N bytes of reads between writes
  gzip: Bool,               // compress the outputs, as NAME_R1.fastq.gz and NAME_R2.fastq.gz
}

Options is cli.Cli {
  sheet as "SAMPLES",
  first as "R1",
  second as "R2",
  folder as "FOLDER",
  mismatches as "-m --mismatches"
}

claim never uses files except [files.read, io.Folder.open_or_create, split.run]

fn run(options: Options) {
  job = Job.open(
    options.sheet.path(),
    options.first.path(),
    options.second.path(),
    options.mismatches,
    if options.gzip { Format.gzip } else { Format.plain },
  )
  folder = io.Folder.open_or_create(options.folder.path())
  io.write_stdout(split.run(job, folder, options.buffer))
}

fn main() -> u8 {
  options = cli.read<Options>("pairsplit") catch e { return cli.report(e) }
  run(options) catch e { return io.report(1, "pairsplit: {e}") }
  0
}
