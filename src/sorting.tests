import io
import system { FakeDisk }
import ./history
import ./model { mixed }
import ./resume

with Fs, Disk, FileInfo, FileControl = FakeDisk.new()

test "inputs that are empty just when the reading begins aren't taken to have ended" {
  Fs.files["samples"] = copy model.sheet().bytes
  for mate in 1..=2 { Fs.files["r{mate}"] = copy model.input(mixed, mate).bytes }
  job = Job.open("samples", "r1", "r2", 1, :plain)
  folder = io.Folder.open_or_create("out")
  files = Outputs.trim(folder, model.bins, :plain, List.filled(model.bins.size, [0, 0]), 0)
  var recorder = Recorder(folder, history.begin(job))

  for mate in 1..=2 { io.open_to_write("./r{mate}").resize(0) }
  expect finish(
    job,
    resume.beginning(model.bins.size),
    100,
    files,
    edit recorder,
  ) fails Refusal.input_changed
}
