// Runs a job in its output folder.
import io
import ./boot { Recorder }
import ./history { Histories }
import ./job { Job, Refusal }
import ./job_file
import ./outputs { Outputs }
import ./ownership
import ./pairs { BadInput }
import ./resume { Point }
import ./sorting
import ./summary
import ./unpacker

// A run that has just been killed may hold its lock for a moment longer.
const lock_wait = 2s

const input_doubted: LogLine = "pairsplit: starting again, since an input may have changed"

// How many pairs each bin has, and what they were read from.
pub data Finished { counts: List<Size>, histories: Histories }

// Does whatever is left of the job.
pub fn run(job: Job, folder: io.Folder, batch_bytes: Size) -> Finished {
  // No output is trimmed or written until the folder is locked, and known to be this job's,
  // and the files that have the outputs' names have been examined.
  claim before complete_outputs(_, _, _) {
    io.Folder.lock returned _
      and reserve returned _
      and any ownership.check(checked, _) returned _ {
        checked.samples == job.samples and checked.output_format == job.output_format
      }
  }

  // The summary is saved only after the outputs are synced, and they aren't written after that.
  claim before io.Folder.save_new(_, name, _) { name != summary.name or Outputs.sync returned _ }
  claim before io.File.write_at(_, _, _) { Outputs.sync never called }

  // It's saved only if the inputs were found unchanged, when all their pairs had been written.
  claim before complete_outputs(_, _, _) { history.check_whole never called }
  claim before io.Folder.save_new(_, name, _) {
    name != summary.name or (last history.check_whole returned verdict and verdict.is_same)
  }

  // What they held is on the disk by then, for a later run to compare them with.
  claim before io.Folder.save_new(_, name, _) {
    name != summary.name or io.Folder.save(_, job_file.name, _, _, true) returned _
  }

  // Nothing is changed but the outputs, and the three files that have fixed names. Of those, only
  // the boot's record and this job's own description are ever replaced.
  claim never uses files except [
    files.read,
    io.Folder.lock,
    io.Folder.sync,
    io.Folder.save,
    io.Folder.save_new,
    io.Folder.remove,
    boot.append,
    Outputs.trim,
    Outputs.write,
    Outputs.fill_empty,
  ]
  claim before io.Folder.save_new(_, name, _) { name == job_file.name or name == summary.name }
  claim before io.Folder.save(_, name, _) {
    name == boot.record_name or (name == job_file.name and job_file.read_histories returned _)
  }

  claim before io.Folder.remove(_, name, _) { name == boot.record_name }

  _lock = folder.lock(wait: lock_wait) catch io.Error { reason: :busy, .. } { fail Refusal.in_use }
  reserve(job, folder)
  if summary.exists(folder) { return recall_finished(job, folder) }

  (counts, histories) = check_and_complete(job, folder, batch_bytes)
  mark_finished(job, folder, counts, histories)
}

// Makes sure that the folder is this job's. A new job needs all of its names to be free.
fn reserve(job: Job, folder: io.Folder) {
  if boot.is_name_taken(folder) { fail folder.error(boot.record_name, :exists) }
  if job_file.exists(folder) {
    job_file.check(job, folder)
    folder.sync()  // The run that saved it may have been killed before its name was on the disk.
    return
  }

  for name in outputs.file_names(job.bins(), job.output_format) + [summary.name] {
    if folder.exists(name) { fail folder.error(name, :exists) }
  }

  job_file.create(job, folder)
}

// Answers for a split that an earlier run finished. Fails if it was made from other bytes.
fn recall_finished(job: Job, folder: io.Folder) -> Finished {
  counts = summary.read_counts(folder, job.bins())
  histories = check_finished_inputs(job, folder)
  Log.line("pairsplit: this split is finished already")
  Finished { counts, histories }
}

// Earlier versions didn't record which bytes they had split, so their histories begin now.
fn check_finished_inputs(job: Job, folder: io.Folder) -> Histories {
  var histories = job_file.read_histories(job, folder) else return history.begin(job)
  if history.check_whole(edit histories, job) is :edited { fail Refusal.other_job }
  histories
}

// Completes the outputs, if they're the split's own. After lost writes, the next run is told not to
// trust them. After a bad read, a gzip input's damage is reported in its place.
fn check_and_complete(job: Job, folder: io.Folder, batch_bytes: Size) -> (List<Size>, Histories) {
  {
    ownership.check(job, folder)
    complete_outputs(job, folder, batch_bytes)
  } catch e {
    match e {
      outputs.LostWrites(lost) => fail boot.distrust(folder, lost.cause)
      BadInput(_) => check_gzip_inputs(job)
      else => {}
    }

    fail e
  }
}

// Damage garbles the text long before a checksum shows it, and that may look like a bad read in the
// other input. So this fails if a gzip input is damaged anywhere.
fn check_gzip_inputs(job: Job) {
  for mate, format in job.input_formats() {
    if format is :gzip { unpacker.check(job.inputs[mate]) }
  }
}

// Returns how many pairs each bin has, once they're all on the disk, and what they were read from.
fn complete_outputs(job: Job, folder: io.Folder, batch_bytes: Size) -> (List<Size>, Histories) {
  // The run goes on from the point that recovery found in this job's files, if they and the inputs
  // can be trusted, and otherwise from the beginning. They're trimmed to that point first.
  claim before resume.find(_, names, format) {
    names == job.bins() and format == job.output_format and Outputs.trim never called
  }

  claim before sorting.finish(_, start, _, trimmed, _) {
    trimmed.bins == job.bins()
      and trimmed.format == job.output_format
      and (last Outputs.trim returned cut and cut.sizes == trimmed.sizes)
      and if boot.trust returned :this_boot(_)
          and (history.check_up_to returned :untouched or history.check_up_to returned :touched) {
            resume.find returned start
          } else {
            resume.beginning returned start
          }
  }

  // Outputs that weren't trusted are emptied before the next run is told to trust them.
  claim before Recorder.record(_, _) { Outputs.trim returned _ }

  bins = job.bins()
  (point, histories) =
    find_resumption(job, folder) else (resume.beginning(bins.size), history.begin(job))
  sizes = point.bins.map(bin => [bin[0].size, bin[1].size])
  files = Outputs.trim(folder, bins, job.output_format, sizes, point.position.pairs)
  var recorder = Recorder(folder, histories)
  counts = sorting.finish(job, point, batch_bytes, files, edit recorder)
  (counts, recorder.histories)
}

// Returns none if the split has to start from the first pair.
fn find_resumption(job: Job, folder: io.Folder) -> (Point, Histories)? {
  match boot.trust(folder) {
    :this_boot(recorded) => {
      point = resume.find(folder, job.bins(), job.output_format)
      var histories = recorded
      if history.check_up_to(edit histories, job, point.position.offsets).is_same {
        pairs = point.position.pairs
        if pairs > 0 { Log.line("pairsplit: resuming after pair {pairs}") }
        return (point, histories)
      }

      Log.line(input_doubted)
    }
    :unreadable => Log.line(input_doubted)
    :other_boot =>
      Log.line("pairsplit: starting again, since the machine has restarted or is another one")
    :unrecorded => {}
  }

  none
}

// Saves the last records, if the inputs still hold what the outputs were made from.
fn mark_finished(
  job: Job,
  folder: io.Folder,
  take counts: List<Size>,
  take histories: Histories,
) -> Finished {
  if not history.check_whole(edit histories, job).is_same { fail Refusal.input_changed }
  job_file.add_histories(job, folder, histories)
  summary.save(folder, job.bins(), counts)
  Finished { counts, histories }
}
