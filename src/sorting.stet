// Sends each pair after a point to its bin's two files.
part proofs/sorting

import ./barcodes { Barcode, Matcher, is_owner }
import ./batch { Batch }
import ./boot { Recorder }
import ./job { Job, Refusal }
import ./outputs { Outputs }
import ./pairs { Pair, Pairs, Position, Source }
import ./plan { Plan, text_grows }
import ./resume { Point }

// Whether a pair belongs in this bin: its barcode's owner's, or the last one if it has no owner.
spec fn belongs(pair: Pair, bin: Int, samples: [Barcode], max_mismatches: Int) -> Bool {
  seen = pair.reads[0].barcode()
  is_owner(bin, samples, seen, max_mismatches)
    or (bin == samples.size
      and every sample in 0..bin { not is_owner(sample, samples, seen, max_mismatches) })
}

pub spec fn is_sorted_by(plan: Plan, samples: [Barcode], max_mismatches: Int) -> Bool {
  every n, pair in plan.pairs { belongs(pair, plan.bin_of[n], samples, max_mismatches) }
}

// Whether the source is this job's input, with each pair where it belongs, and the point is in it.
spec fn is_for(source: Source, job: Job, point: Point) -> Bool {
  source.formats == job.input_formats()
    and source.is_in(job.inputs[0].name, job.inputs[1].name)
    and is_sorted_by(source.plan, job.barcodes(), job.max_mismatches)
    and point.fits(source.plan, job.output_format)
}

// Returns how many pairs each bin has, once they're all on the disk.
pub fn finish(
  job: Job,
  point: Point,
  batch_bytes: Size,
  take files: Outputs,
  edit recorder: Recorder,
) -> List<Size> {
  require point.bins.size == job.samples.size + 1, files.bins.size == point.bins.size
  proved require every bin, ends in point.bins { files.sizes[bin] == [ends[0].size, ends[1].size] }
  proved require files.format == job.output_format, files.pairs == point.position.pairs
  claim never uses files except [
    files.read,
    Recorder.record,
    Outputs.write,
    Outputs.fill_empty,
    Outputs.sync,
  ]

  // Each buffer that's written is just what its file should have next.
  claim before Outputs.write(written, batch, pairs) {
    written.bins == files.bins and written.format == files.format and every source: Source {
      if is_for(source, job, point) { is_next(source.plan, batch, written, pairs) }
    }
  }

  // Each write has just had its input's hashes recorded.
  claim before Outputs.write(_, _, _) {
    Recorder.record.calls.size == Outputs.write.calls.size + 1
      and last Pairs.spans returned spans
      and Recorder.record(_, spans) returned _
  }

  // Nothing is left out of the files that are synced, or out of the counts.
  claim before Outputs.sync(synced) {
    synced.bins == files.bins and synced.format == files.format and every source: Source {
      if is_for(source, job, point) { is_complete(source.plan, synced) }
    }
  }

  claim before Outputs.sync(_) { Outputs.fill_empty returned _ }
  claim before Outputs.write(_, _, _) { Outputs.fill_empty never called }
  claim if succeeds { Outputs.sync returned _ and result.size == point.bins.size }
  claim every source: Source {
    if succeeds and is_for(source, job, point) {
      every bin, count in result { count == source.plan.share(bin, source.plan.pairs.size) }
    }
  }

  spec bins = files.bins
  spec names = (job.inputs[0].name, job.inputs[1].name)
  var sorter = Sorter(job, point, files)
  var input = Pairs(job.inputs, job.input_formats(), point.position)

  // An input that's being copied onto is shorter for a moment, and would seem to end too soon.
  for mate, size in input.sizes() {
    if size != job.fingerprints[mate].size { fail Refusal.input_changed }
  }

  while input.fill() {
    invariant sorter.files.bins == bins
      and sorter.files.format == job.output_format
      and input.names() == names
    invariant every source: Source {
      if is_for(source, job, point) {
        input.is_in(source) and sorter.has_reached(source.plan, input.position.pairs)
      }
    }

    while input.peek() is some(pair) {
      invariant sorter.files.bins == bins
        and sorter.files.format == job.output_format
        and input.names() == names
      invariant every source: Source {
        if is_for(source, job, point) {
          input.is_in(source) and sorter.has_reached(source.plan, input.position.pairs)
        }
      }

      sorter.add(pair)
      input.skip(pair.end)
      if sorter.batch.bytes >= batch_bytes {
        recorder.record(input.spans())
        sorter.write(input.position.pairs)
      }
    }
  }

  recorder.record(input.spans())
  sorter.write(input.position.pairs)
  sorter.files.fill_empty()
  sorter.files.sync()
  sorter.batch.bins.map(bin => bin.pairs)
}

// Whether each buffer is its file's text from the pairs that are written up to the first `pairs`.
// In a plain file, that's what the finished one has at the offset where it's put.
spec fn is_next(plan: Plan, batch: Batch, files: Outputs, pairs: Int) -> Bool {
  files.pairs <= pairs <= plan.pairs.size
    and batch.bins.size == files.sizes.size
    and every bin, sizes in files.sizes {
      every mate in 0..2 {
        buffer = batch.bins[bin].unwritten[mate]
        plan.text(bin, mate, files.pairs) + buffer == plan.text(bin, mate, pairs)
          and (files.format is :gzip
            or appears_at(plan.text(bin, mate, plan.pairs.size), buffer, sizes[mate]))
      }
    }
}

spec fn is_complete(plan: Plan, files: Outputs) -> Bool {
  files.pairs == plan.pairs.size and every bin, sizes in files.sizes {
    every mate in 0..2 {
      files.format is :gzip or sizes[mate] == plan.text(bin, mate, plan.pairs.size).size
    }
  }
}

// Each output is what `files` has written, followed by what `batch` holds for it.
type Sorter { matcher: Matcher, batch: Batch, files: Outputs }
  claim @batch.bins.size == @files.bins.size == @matcher.samples.size + 1

fn Sorter.new(job: Job, point: Point, take files: Outputs) -> Sorter {
  require point.bins.size == job.samples.size + 1, files.bins.size == point.bins.size
  proved require every bin, ends in point.bins { files.sizes[bin] == [ends[0].size, ends[1].size] }
  proved require files.pairs == point.position.pairs
  claim result.files.bins == files.bins and result.files.format == files.format
  claim every plan: Plan {
    if is_sorted_by(plan, job.barcodes(), job.max_mismatches) and point.fits(plan, files.format) {
      result.has_reached(plan, point.position.pairs)
    }
  }

  Sorter { matcher: job.matcher(), batch: Batch(point.bins.map(bin => bin[0].mark.rank)), files }
}

inline fn Sorter.add(edit self, pair: Pair) {
  spec n = pair.end.pairs
  claim @files.bins == old @files.bins and @files.format == old @files.format
  claim every plan: Plan {
    if (old self).has_reached(plan, n - 1)
        and plan.has_position(pair.end)
        and plan.pairs[n - 1].reads == pair.reads {
      @has_reached(plan, n)
    }
  }

  unassigned = @matcher.samples.size
  bin = @matcher.owner_of(pair.reads[0].barcode()) else unassigned
  @batch.add(pair, bin)
}

fn Sorter.write(edit self, pairs: Size) {
  claim @files.bins == old @files.bins and @files.format == old @files.format
  claim if succeeds {
    @files.pairs == pairs and every bin in @batch.bins {
      every mate in 0..2 { bin.unwritten[mate].is_empty() }
    }
  }

  claim every plan: Plan {
    if succeeds and (old self).has_reached(plan, pairs) { @has_reached(plan, pairs) }
  }

  @files.write(edit @batch, pairs)
}
