// What a split is asked to do. These things alone decide what its finished files hold.
import io
import ./sheet { Sample }

pub data Job { inputs: [io.File; 2], samples: List<Sample>, max_mismatches: Size }

pub table Refusal | message: LogLine {
  no_samples      | "the sample sheet lists no samples"
  same_input      | "R1 and R2 are the same file"
}

Refusal is Shown {
  fn text(self) -> LogLine { @message }
}

pub fn Job.open(sheet_path: Path, first: Path, second: Path, max_mismatches: Size) -> Job {
  samples = sheet.parse(io.read_text(sheet_path))
  if samples.is_empty() { fail Refusal.no_samples }
  inputs = [open_input(first), open_input(second)]
  if inputs[0].stat().is_same_file(inputs[1].stat()) { fail Refusal.same_input }
  Job { inputs, samples, max_mismatches }
}

// A pipe won't do, since a run has to be able to begin in the middle.
fn open_input(path: Path) -> io.File {
  file = io.open(path)
  if file.stat().kind is not :file { fail file.error(:not_file) }
  file
}

// Returns the name of each bin. The samples' come in their order, and the unassigned one is last.
pub fn Job.bins(self) -> List<Text> { @samples.map(sample => sample.name) + [sheet.unassigned] }
