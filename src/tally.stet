// Finds the commonest of any number of barcodes, in memory that doesn't grow with that number. A
// first pass picks candidates, and a second counts just those.
import ./barcodes { Barcode }

// A barcode is noise if it has fewer than one in this many of the pairs.
const noise_ratio = 1000

// Picks candidates by the method of Misra and Gries. When there are too many, each loses one pair.
// That uses up more than `noise_ratio` pairs each time, so it can't happen often enough to wipe out
// a barcode that isn't noise.
pub type Sieve { weights: Map<Barcode, Int> = Map() }
  claim @weights.size <= 1000 and every _, weight in @weights { weight > 0 }

pub spec fn pairs_with(barcode: Barcode, seen: [Barcode]) -> Int {
  seen.count(other => other == barcode)
}

// Whether the barcode has at least one in a thousand of the pairs.
pub spec fn is_common(barcode: Barcode, seen: [Barcode]) -> Bool {
  pairs_with(barcode, seen) > 0 and 1000 * pairs_with(barcode, seen) >= seen.size
}

// Whether no barcode has lost more than one in 1,001 of all the pairs that were lost from `seen`.
pub spec fn Sieve.has_sifted(self, seen: [Barcode]) -> Bool {
  (every barcode, _ in @weights { seen.has(barcode) }) and every barcode: Barcode {
    1001 * (pairs_with(barcode, seen) - (@weights.get(barcode) else 0))
      <= seen.size - @weights.values().sum()
  }
}

pub fn Sieve.new() -> Sieve {
  claim result.has_sifted([])

  Sieve {}
}

pub fn Sieve.add(edit self, barcode: Barcode) {
  claim every seen: List<Barcode> {
    if (old self).has_sifted(seen) { @has_sifted(seen + [barcode]) }
  }

  @weights.get_or_insert(barcode, 0) += 1
  spec before = @weights
  prove before.values().sum() == (old @weights).values().sum() + 1
  prove every other: Barcode {
    (before.get(other) else 0) == ((old @weights).get(other) else 0) + Int(other == barcode)
  }

  if @weights.size <= noise_ratio { return }
  for _, edit weight in @weights { weight -= 1 }
  prove @weights.values().sum() == before.values().sum() - 1001
  @weights.retain((_, weight) => weight > 0)
  prove @weights.values().sum() == before.values().sum() - 1001
  prove every other: Barcode {
    (@weights.get(other) else 0) >= (before.get(other) else 0) - 1
  }
}

// Whether they all occur, and every common barcode is among them.
pub spec fn are_candidates_of(candidates: [Barcode], seen: [Barcode]) -> Bool {
  (every barcode in candidates { seen.has(barcode) })
    and every barcode: Barcode { not is_common(barcode, seen) or candidates.has(barcode) }
}

pub fn Sieve.candidates(self) -> List<Barcode> {
  claim every seen: List<Barcode> {
    if @has_sifted(seen) { are_candidates_of(result, seen) }
  }

  @weights.keys()
}

pub data Entry { barcode: Barcode, pairs: Int }

spec fn precedes(a: Entry, barcode: Barcode, pairs: Int) -> Bool {
  a.pairs > pairs or (a.pairs == pairs and a.barcode < barcode)
}

// Whether these are exact counts of different barcodes, and every common one is among them.
pub spec fn are_counts_of(entries: [Entry], seen: [Barcode]) -> Bool {
  (every entry in entries { entry.pairs == pairs_with(entry.barcode, seen) })
    and (every later, entry in entries {
      every at in 0..later { entries[at].barcode != entry.barcode }
    })
    and every barcode: Barcode {
      not is_common(barcode, seen) or any entry in entries { entry.barcode == barcode }
    }
}

// Whether the list has common barcodes with their exact counts, in order, and leaves one out only
// if it's full of others that come first.
pub spec fn is_list_of(list: [Entry], seen: [Barcode], limit: Int) -> Bool {
  list.size <= limit
    and (every entry in list {
      is_common(entry.barcode, seen) and entry.pairs == pairs_with(entry.barcode, seen)
    })
    and (every later, entry in list {
      every at in 0..later { precedes(list[at], entry.barcode, entry.pairs) }
    })
    and every barcode: Barcode {
      not is_common(barcode, seen)
        or (any entry in list { entry.barcode == barcode })
        or (list.size == limit
          and every entry in list { precedes(entry, barcode, pairs_with(barcode, seen)) })
    }
}

// Returns the first `limit` entries that aren't noise among `total` pairs, the commonest first.
pub fn commonest(entries: [Entry], total: Size, limit: Size) -> List<Entry> {
  claim every seen: List<Barcode> {
    if are_counts_of(entries, seen) and total == seen.size and (total > 0 or entries.is_empty()) {
      is_list_of(result, seen, limit)
    }
  }

  var ranked = entries.filter(entry => entry.pairs * noise_ratio >= total)
  ranked.sort_by(entry => (-entry.pairs, entry.barcode[..]))
  ranked.truncate(limit)
  ranked
}
