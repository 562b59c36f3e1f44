// job.txt says which job the other files in its folder belong to. It's saved first, and holds no
// progress. When the split is complete, the inputs' histories are added, which have to outlast the
// boot's record.
import io
import ./history { Histories }
import ./job { Job, Refusal }
import ./summary

pub const name = "job.txt"

// Change the version if the same job would come to write other files.
const heading = "pairsplit job, version 3\n"
const version_2_heading = "pairsplit job, version 2\n"

// A plain split's settings have no such line, so they're the same as in earlier versions.
const gzip_line = "outputs gzip\n"

// Returns a text that tells this job from others.
fn settings(job: Job) -> Text {
  var text = ""
  if job.output_format is :gzip { text.add(gzip_line) }
  for mate, input in job.fingerprints {
    text.add(
      "R{mate + 1} size={input.size} modified={input.modified} start={input.start.hex(16)}\n"
    )
  }

  text.add("mismatches {job.max_mismatches}\n")
  for sample in job.samples { text.add("sample {sample.name} {sample.barcode}\n") }
  text
}

pub fn exists(folder: io.Folder) -> Bool { folder.exists(name) }

// Fails if the name is taken.
pub fn create(job: Job, folder: io.Folder) { folder.save_new(name, heading + settings(job)) }

pub fn add_histories(job: Job, folder: io.Folder, histories: Histories) {
  check(job, folder)  // Some other file may have taken its name since the start.
  folder.save(name, heading + settings(job) + history.encode(histories))
}

// Fails if the folder has a job.txt that isn't this job's.
pub fn check(job: Job, folder: io.Folder) { _ = read_histories(job, folder) }

// Returns the inputs' histories, if job.txt has them. Fails if it isn't this job's.
pub fn read_histories(job: Job, folder: io.Folder) -> Histories? {
  saved = folder.read(name) catch io.Error { reason: :missing, .. } { return none }
  rest = strip_settings(strip_heading(saved, folder), job)
  if rest.is_empty() { return none }
  history.decode(rest) else fail Refusal.other_job
}

// Version 2 wrote other files, but described its jobs in the same way. So a split that it finished
// still stands, and one that it didn't can't be carried on.
fn strip_heading(saved: [u8], folder: io.Folder) -> [u8] {
  from saved

  if saved.strip_prefix(heading) is some(rest) { return rest }
  rest = saved.strip_prefix(version_2_heading) else fail Refusal.other_version
  if not summary.exists(folder) { fail Refusal.begun_earlier }
  rest
}

// Returns what follows this job's settings, or fails with why they're another's.
fn strip_settings(saved: [u8], job: Job) -> [u8] {
  from saved

  if saved.strip_prefix(settings(job)) is some(rest) { return rest }
  fail match (saved.starts_with(gzip_line), job.output_format) {
    (true, :plain) => Refusal.begun_with_gzip
    (false, :gzip) => Refusal.begun_plain
    else => Refusal.other_job
  }
}
