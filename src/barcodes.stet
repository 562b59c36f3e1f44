// Decides which sample a barcode belongs to.

pub type Barcode = List<u8>

// Counts the mismatches between two barcodes. Each index is compared with its own counterpart.
fn distance(a: [u8], b: [u8]) -> Int {
  (a_first, a_second) = a.cut('+')
  (b_first, b_second) = b.cut('+')
  index_distance(a_first, b_first) + index_distance(a_second else [], b_second else [])
}

// Counts the positions at which two indexes differ. A base that only one of them has counts too.
fn index_distance(a: [u8], b: [u8]) -> Size {
  claim result == range_list(0, max(a.size, b.size)).count(i => a.get(i) != b.get(i))

  common = min(a.size, b.size)
  var differences = 0
  for i in 0..common { differences += Int(a[i] != b[i]) }
  differences + max(a.size, b.size) - common
}

// Whether this sample is close enough to the barcode that was seen, and closer than every other.
// The samples' barcodes are in capitals, and the one that was seen needn't be.
pub spec fn is_owner(sample: Int, samples: [Barcode], seen: [u8], max_mismatches: Int) -> Bool {
  bases = seen.upper_ascii()
  0 <= sample < samples.size
    and distance(samples[sample], bases) <= max_mismatches
    and every other in 0..samples.size {
      other == sample or distance(samples[sample], bases) < distance(samples[other], bases)
    }
}

// Returns the position in `samples` of the barcode's owner, or none if it has no owner.
fn owner(samples: [Barcode], seen: [u8], max_mismatches: Size) -> Size? {
  claim if result is some(sample) { is_owner(sample, samples, seen, max_mismatches) }
  claim if result is none {
    every sample in 0..samples.size { not is_owner(sample, samples, seen, max_mismatches) }
  }

  bases = seen.upper_ascii()
  distances = samples.map(barcode => distance(barcode, bases))
  closest = try distances.find_min_by(mismatches => mismatches)
  if distances[closest] > max_mismatches { return none }
  for other, mismatches in distances {
    if other != closest and mismatches == distances[closest] { return none }
  }

  closest
}

// These bound the memory that answers take. A barcode beyond them is looked up each time.
const max_remembered = 1 << 18
const max_remembered_bytes = 64

// Finds owners, and remembers them, since a run sees the same few barcodes millions of times.
pub type Matcher {
  pub readonly samples: List<Barcode>,
  pub readonly max_mismatches: Size,
  remembered: Map<Barcode, Size?> = Map(),
}
  claim every seen, answer in @remembered { answer == owner(@samples, seen, @max_mismatches) }

pub fn Matcher.new(take samples: List<Barcode>, max_mismatches: Size) -> Matcher {
  claim result.samples == old samples and result.max_mismatches == max_mismatches

  Matcher { samples, max_mismatches }
}

pub fn Matcher.owner_of(edit self, seen: [u8]) -> Size? {
  claim result == owner(@samples, seen, @max_mismatches)
  claim @samples == old @samples and @max_mismatches == old @max_mismatches

  if @remembered.get(seen) is some(answer) { return answer }
  answer = owner(@samples, seen, @max_mismatches)
  if @remembered.size >= max_remembered { @remembered.clear() }
  if seen.size <= max_remembered_bytes { @remembered[copy seen] = answer }
  answer
}
