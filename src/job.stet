// What a split is asked to do. These things alone decide what its finished files hold.
import file_details
import io
import xxh
import ./sheet { Sample }

pub data Job { inputs: [io.File; 2], samples: List<Sample>, max_mismatches: Size }

pub table Refusal | message: LogLine {
  no_samples      | "the sample sheet lists no samples"
  same_input      | "R1 and R2 are the same file"
  other_job       | "the folder holds a split of other inputs, samples or mismatches"
  other_version   | "the folder has a job.txt that this version of pairsplit didn't write"
  in_use          | "another run is using the folder"
  input_changed   | "an input changed while it was being read"
}

Refusal is Shown {
  fn text(self) -> LogLine { @message }
}

pub fn Job.open(sheet_path: Path, first: Path, second: Path, max_mismatches: Size) -> Job {
  samples = sheet.parse(io.read_text(sheet_path))
  if samples.is_empty() { fail Refusal.no_samples }
  inputs = [open_input(first), open_input(second)]
  if inputs[0].stat().is_same_file(inputs[1].stat()) { fail Refusal.same_input }
  Job { inputs, samples, max_mismatches }
}

// A pipe won't do, since a run has to be able to begin in the middle.
fn open_input(path: Path) -> io.File {
  file = io.open(path)
  if file.stat().kind is not :file { fail file.error(:not_file) }
  file
}

// Returns the name of each bin. The samples' come in their order, and the unassigned one is last.
pub fn Job.bins(self) -> List<Text> {
  claim result.size == @samples.size + 1 and result[@samples.size] == "unassigned"
  claim every index, sample in @samples { result[index] == sample.name }

  @samples.map(sample => sample.name) + [sheet.unassigned]
}

const hashed_bytes = 1 << 16

// Change the version if the same job would come to write other files.
pub const description_heading = "pairsplit job, version 2\n"

// Returns a text that tells this job from others.
pub fn Job.description(self) -> Text {
  var text: Text = description_heading
  for mate, input in @inputs { text.add("R{mate + 1} {fingerprint(input)}\n") }
  text.add("mismatches {@max_mismatches}\n")
  for sample in @samples { text.add("sample {sample.name} {sample.barcode}\n") }
  text
}

// Returns a text that changes whenever an input is written or replaced, even if its size and its
// modification time are kept. It also changes with an input's name or permissions, so it's only a
// reason to doubt earlier work, and no part of the description.
pub fn Job.stamp(self) -> Text {
  var text = ""
  for mate, input in @inputs {
    metadata = file_details.metadata_of(input)
    text.add("R{mate + 1} inode={metadata.inode} changed={metadata.changed}\n")
  }

  text
}

// R1 and R2 often have the same size and time, so it takes the hash to notice that they're swapped.
fn fingerprint(input: io.File) -> Text {
  stat = input.stat()
  start = input.read_exact(0, min(stat.size, hashed_bytes)) else fail input.error(:changed)
  "size={stat.size} modified={stat.modified} start={xxh.xxh64(start).hex(16)}"
}
