// Lists the commonest barcodes among a finished split's unassigned pairs. They're counted in R1 and
// not in the outputs, which may have been moved or edited since.
import ./barcodes { Barcode }
import ./history { History }
import ./job { Job, Refusal }
import ./pairs { R1Reader, Source }
import ./plan { Plan }
import ./sorting { is_sorted_by }
import ./spans { Span }
import ./split { Finished }
import ./tally { Entry, Sieve, are_candidates_of, are_counts_of, is_list_of, pairs_with }

// Whether the source is this job's input, with each pair where it belongs.
spec fn is_for(source: Source, job: Job) -> Bool {
  source.formats == job.input_formats()
    and source.is_first_in(job.inputs[0].name)
    and is_sorted_by(source.plan, job.barcodes(), job.max_mismatches)
}

spec fn printed(seen: [u8]) -> [u8] {
  if seen.size == 0 { "none".bytes } else { seen.map(byte => byte.upper_ascii()) }
}

// The printed barcodes of those of the first `n` pairs that belong in the unassigned files.
spec fn unassigned(plan: Plan, job: Job, n: Int) -> [Barcode] {
  require 0 <= n <= plan.pairs.size
  decreases n
  claim result.size <= n
  claim every barcode in result {
    any at in 0..n {
      plan.bin_of[at] == job.samples.size and barcode == printed(plan.pairs[at].reads[0].barcode())
    }
  }

  if n == 0 { return [] }
  earlier = unassigned(plan, job, n - 1)
  if plan.bin_of[n - 1] != job.samples.size { return earlier }
  earlier + [printed(plan.pairs[n - 1].reads[0].barcode())]
}

spec fn all_unassigned(source: Source, job: Job) -> [Barcode] {
  unassigned(source.plan, job, source.plan.pairs.size)
}

// No pair of a sample's has a barcode that's printed as an unassigned pair's is.
proof fn is_unassigned_too(source: Source, job: Job, n: Int) {
  require is_sorted_by(source.plan, job.barcodes(), job.max_mismatches)
  require 0 <= n < source.plan.pairs.size

  spec seen = source.plan.pairs[n].reads[0].barcode()
  claim if all_unassigned(source, job).has(printed(seen)) {
    source.plan.bin_of[n] == job.samples.size
  }

  prove every at, pair in source.plan.pairs {
    if printed(pair.reads[0].barcode()) == printed(seen)
        and source.plan.bin_of[at] == job.samples.size {
      source.plan.bin_of[n] == job.samples.size
    }
  }
}

// Returns what follows the summary, with at most `limit` barcodes.
pub fn list(job: Job, finished: Finished, limit: Size) -> List<u8> {
  claim never uses files except [files.read]
  claim before format_list(listed) {
    every source: Source {
      if is_for(source, job) { is_list_of(listed, all_unassigned(source, job), limit) }
    }
  }

  // R1 is checked against the split's hashes after it was last read.
  claim before R1Reader.next_barcode(_) { History.agrees_with never called }
  claim if succeeds { History.agrees_with returned true }

  (candidates, total, first_pass) = find_candidates(job)
  (entries, second_pass) = count_candidates(job, candidates)

  // An input that's being copied onto is shorter for a moment, and would seem to end too soon.
  is_unchanged = first_pass == second_pass
    and first_pass.end == job.fingerprints[0].size
    and finished.histories[0].agrees_with(first_pass, job.inputs[0])
  if not is_unchanged { fail Refusal.input_changed }
  if finished.counts.last() != total { fail Refusal.other_count }
  format_list(tally.commonest(entries, total, limit))
}

fn as_printed(seen: [u8]) -> Barcode {
  claim result == printed(seen)

  if seen.is_empty() { copy "none".bytes } else { seen.upper_ascii() }
}

// Returns the unassigned barcodes that may be common, how many pairs are unassigned in all, and
// what was read.
fn find_candidates(job: Job) -> (List<Barcode>, Size, Span) {
  claim every source: Source {
    if succeeds and is_for(source, job) {
      result.1 == all_unassigned(source, job).size
        and are_candidates_of(result.0, all_unassigned(source, job))
    }
  }

  var matcher = job.matcher()
  var input = R1Reader(job.inputs[0], job.input_formats()[0]), sieve = Sieve(), total: Size = 0
  while input.next_barcode() is some(seen) {
    invariant input.name() == job.inputs[0].name
    invariant matcher.samples == job.barcodes() and matcher.max_mismatches == job.max_mismatches
    invariant every source: Source {
      if is_for(source, job) {
        input.is_in(source)
          and total == unassigned(source.plan, job, input.pairs).size
          and sieve.has_sifted(unassigned(source.plan, job, input.pairs))
      }
    }

    if matcher.owner_of(seen) is none {
      sieve.add(as_printed(seen))
      total += 1
    }
  }

  (sieve.candidates(), total, input.span())
}

// Barcodes that are printed alike go to the same bin, so they needn't be matched again.
fn count_candidates(job: Job, candidates: [Barcode]) -> (List<Entry>, Span) {
  claim if succeeds and candidates.is_empty() { result.0.is_empty() }
  claim every source: Source {
    if succeeds
        and is_for(source, job)
        and are_candidates_of(candidates, all_unassigned(source, job)) {
      are_counts_of(result.0, all_unassigned(source, job))
    }
  }

  var counts = Map.of(candidates, barcode => (copy barcode, 0))
  var input = R1Reader(job.inputs[0], job.input_formats()[0])
  while input.next_barcode() is some(seen) {
    invariant input.name() == job.inputs[0].name
    invariant every barcode: Barcode { counts.has(barcode) == candidates.has(barcode) }
    invariant every source: Source {
      if is_for(source, job) and are_candidates_of(candidates, all_unassigned(source, job)) {
        input.is_in(source) and every barcode, count in counts {
          count == pairs_with(barcode, unassigned(source.plan, job, input.pairs))
        }
      }
    }

    prove every source: Source {
      if is_for(source, job)
          and are_candidates_of(candidates, all_unassigned(source, job))
          and counts.has(printed(seen)) {
        source.plan.bin_of[input.pairs - 1] == job.samples.size
      }
    } by {
      is_unassigned_too(source, job, input.pairs - 1)
    }

    if edit counts.get(as_printed(seen)) is some(count) { count += 1 }
  }

  (counts.map((barcode, pairs) => Entry { barcode, pairs }), input.span())
}

fn format_list(entries: [Entry]) -> List<u8> {
  var text = copy "\nbarcode\tpairs\n".bytes
  for entry in entries { text.extend(concat([entry.barcode, "\t{entry.pairs}\n"])) }
  text
}
