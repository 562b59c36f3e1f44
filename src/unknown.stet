// Lists the commonest barcodes among a finished split's unassigned pairs. They're counted in R1 and
// not in the outputs, which may have been moved or edited since.
import ./barcodes { Barcode, Matcher }
import ./job { Job, Refusal }
import ./pairs { Barcodes }
import ./spans { Span }
import ./split { Finished }
import ./tally { Entry, Sieve }

// Returns what follows the summary, with at most `limit` barcodes.
pub fn list(job: Job, finished: Finished, limit: Size) -> List<u8> {
  (candidates, total, first_pass) = find_candidates(job)
  (entries, second_pass) = count_candidates(job, candidates)

  // An input that's being copied onto is shorter for a moment, and would seem to end too soon.
  is_unchanged = first_pass == second_pass
    and first_pass.end == job.fingerprints[0].size
    and finished.histories[0].agrees_with(first_pass, job.inputs[0])
  if not is_unchanged { fail Refusal.input_changed }
  if finished.counts.last() != total { fail Refusal.other_count }
  format_list(tally.commonest(entries, total, limit))
}

fn as_printed(seen: [u8]) -> Barcode {
  if seen.is_empty() { copy "none".bytes } else { seen.upper_ascii() }
}

// Returns the unassigned barcodes that may be common, how many pairs are unassigned in all, and
// what was read.
fn find_candidates(job: Job) -> (List<Barcode>, Size, Span) {
  var matcher = Matcher(job.samples.map(sample => copy sample.barcode.bytes), job.max_mismatches)
  var input = Barcodes(job.inputs[0], job.input_formats()[0]), sieve = Sieve(), total: Size = 0
  while input.next() is some(seen) {
    if matcher.owner_of(seen) is none {
      sieve.add(as_printed(seen))
      total += 1
    }
  }

  (sieve.candidates(), total, input.span())
}

// Barcodes that are printed alike go to the same bin, so they needn't be matched again.
fn count_candidates(job: Job, candidates: [Barcode]) -> (List<Entry>, Span) {
  var counts = Map.of(candidates, barcode => (copy barcode, 0))
  var input = Barcodes(job.inputs[0], job.input_formats()[0])
  while input.next() is some(seen) {
    if edit counts.get(as_printed(seen)) is some(count) { count += 1 }
  }

  (counts.map((barcode, pairs) => Entry { barcode, pairs }), input.span())
}

fn format_list(entries: [Entry]) -> List<u8> {
  var text = copy "\nbarcode\tpairs\n".bytes
  for entry in entries { text.extend(concat([entry.barcode, "\t{entry.pairs}\n"])) }
  text
}
