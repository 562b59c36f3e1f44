// What a split is asked to do. These things alone decide what its finished files hold.
import file_details
import io
import system { FileTime }
import xxh
import ./barcodes { Barcode, Matcher }
import ./gzip/decoder
import ./sheet { Sample }

// How a FASTQ file is stored, and what that adds to an output's name.
pub table Format | extension: Str {
  plain          | ""
  gzip           | ".gz"
}

// The fingerprints are those that the inputs had when they were opened.
pub data Job {
  paths: [Path; 2],
  inputs: [io.File; 2],
  fingerprints: [Fingerprint; 2],
  samples: List<Sample>,
  max_mismatches: Size,
  output_format: Format,
}

// R1 and R2 often have the same size and time, so it takes a hash of their first bytes to notice
// that they're swapped.
pub data Fingerprint { size: Size, modified: FileTime, start: u64, format: Format }

pub table Refusal | message: LogLine {
  no_samples      | "the sample sheet lists no samples"
  same_input      | "R1 and R2 are the same file"
  other_job       | "the folder holds a split of other inputs, samples or mismatches"
  other_version   | "the folder has a job.txt that this version of pairsplit didn't write"
  begun_earlier   | "the folder holds an unfinished split that an earlier version of pairsplit began"
  begun_with_gzip | "the folder holds a split of other inputs or settings: it was begun with --gzip"
  begun_plain     | "the folder holds a split of other inputs or settings: it was begun without --gzip"
  in_use          | "another run is using the folder"
  input_changed   | "an input changed while it was being read"
  other_count     | "summary.tsv and R1 differ in their numbers of unassigned pairs"
}

Refusal is Shown {
  fn text(self) -> LogLine { @message }
}

pub fn Job.open(
  sheet_path: Path,
  first: Path,
  second: Path,
  max_mismatches: Size,
  output_format: Format,
) -> Job {
  samples = sheet.parse(io.read_text(sheet_path))
  if samples.is_empty() { fail Refusal.no_samples }
  inputs = [open_input(first), open_input(second)]
  if inputs[0].stat().is_same_file(inputs[1].stat()) { fail Refusal.same_input }
  fingerprints = [fingerprint(inputs[0]), fingerprint(inputs[1])]
  Job { paths: [first, second], inputs, fingerprints, samples, max_mismatches, output_format }
}

// A pipe won't do, since a run has to be able to begin in the middle.
fn open_input(path: Path) -> io.File {
  file = io.open(path)
  if file.stat().kind is not :file { fail file.error(:not_file) }
  file
}

// Returns the name of each bin. The samples' come in their order, and the unassigned one is last.
pub fn Job.bins(self) -> List<Text> {
  claim result.size == @samples.size + 1 and result[@samples.size] == "unassigned"
  claim every index, sample in @samples { result[index] == sample.name }

  @samples.map(sample => sample.name) + [sheet.unassigned]
}

// For claims: the samples' barcodes, in their order.
pub spec fn Job.barcodes(self) -> [Barcode] { @samples.map(sample => sample.barcode.bytes) }

pub fn Job.matcher(self) -> Matcher {
  claim result.samples == @barcodes() and result.max_mismatches == @max_mismatches

  Matcher(@samples.map(sample => copy sample.barcode.bytes), @max_mismatches)
}

const hashed_bytes = 1 << 16

fn fingerprint(input: io.File) -> Fingerprint {
  stat = input.stat()
  start = input.read_exact(0, min(stat.size, hashed_bytes)) else fail input.error(:changed)
  format = if start.starts_with(decoder.magic) { Format.gzip } else { Format.plain }
  Fingerprint { size: Size(stat.size), modified: stat.modified, start: xxh.xxh64(start), format }
}

pub fn Job.input_formats(self) -> [Format; 2] { [@fingerprints[0].format, @fingerprints[1].format] }

pub fn Job.check_fingerprint(self, mate: Size, file: io.File) {
  if fingerprint(file) != @fingerprints[mate] { fail Refusal.input_changed }
}

// Returns the file that has taken an input's place since it was opened, as an editor's or a
// backup's new copy does. If the input was just renamed, an unrelated file may have its old name.
pub fn Job.replacement(self, mate: Size) -> io.File? {
  opened = @inputs[mate]
  named = try (io.stat(@paths[mate]) catch io.Error { reason: :denied, .. } { none })
  if named.is_same_file(opened.stat()) { return none }

  was = @fingerprints[mate]
  is_alike = named.size == was.size and named.modified == was.modified
  if is_alike or file_details.metadata_of(opened).links == 0 {
    open_input(@paths[mate])
  } else {
    none
  }
}
