// Finds the commonest of any number of barcodes, in memory that doesn't grow with that number. A
// first pass picks candidates, and a second counts just those.
import ./barcodes { Barcode }

// A barcode is noise if it has fewer than one in this many of the pairs.
const noise_ratio = 1000

// Picks candidates by the method of Misra and Gries. When there are too many, each loses one pair.
// That uses up more than `noise_ratio` pairs each time, so it can't happen often enough to wipe out
// a barcode that isn't noise.
pub type Sieve { weights: Map<Barcode, Int> = Map() }

pub fn Sieve.new() -> Sieve { Sieve {} }

pub fn Sieve.add(edit self, barcode: Barcode) {
  @weights.increment(barcode)
  if @weights.size <= noise_ratio { return }
  for _, edit weight in @weights { weight -= 1 }
  @weights.retain((_, weight) => weight > 0)
}

pub fn Sieve.candidates(self) -> List<Barcode> { @weights.keys() }

pub data Entry { barcode: Barcode, pairs: Int }

// Returns the first `limit` entries that aren't noise among `total` pairs, the commonest first.
pub fn commonest(entries: [Entry], total: Size, limit: Size) -> List<Entry> {
  var ranked = entries.filter(entry => entry.pairs * noise_ratio >= total)
  ranked.sort_by(entry => (-entry.pairs, entry.barcode[..]))
  ranked.truncate(limit)
  ranked
}
