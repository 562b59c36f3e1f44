// Runs a job in its output folder.
import io
import ./barcodes { Matcher }
import ./batch { Batch }
import ./job { Job }
import ./outputs { Outputs }
import ./pairs { Position }

// This is written last, so the split is finished if and only if it's there.
const summary_name = "summary.tsv"

// Returns the summary.
pub fn run(job: Job, folder: io.Folder, batch_bytes: Size) -> Text {
  bins = job.bins()
  for name in outputs.file_names(bins) + [summary_name] {
    if folder.exists(name) { fail folder.error(name, :exists) }
  }

  var files = Outputs.trim(folder, bins, List.filled(bins.size, [0, 0]))
  var batch = Batch(List.filled(bins.size, 0))
  distribute(job, Position {}, batch_bytes, edit batch, edit files)
  files.sync()

  summary = summarize(bins, batch)
  folder.save(summary_name, summary)
  summary
}

fn distribute(
  job: Job,
  start: Position,
  batch_bytes: Size,
  edit batch: Batch,
  edit files: Outputs,
) {
  var matcher = Matcher(job.samples.map(sample => copy sample.barcode.bytes), job.max_mismatches)
  unassigned = job.samples.size
  pairs.each_pair(job.inputs, start, pair => {
    batch.add(pair, matcher.owner_of(pair.reads[0].barcode()) else unassigned)
    if batch.bytes >= batch_bytes { files.write(edit batch) }
  })

  files.write(edit batch)
}

fn summarize(bins: [Text], batch: Batch) -> Text {
  var summary = "sample\tpairs\n"
  for index, bin in batch.bins { summary.add("{bins[index]}\t{bin.pairs}\n") }
  summary
}
