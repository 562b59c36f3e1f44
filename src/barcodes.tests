fn matcher_for(barcodes: [Str], max_mismatches: Size) -> Matcher {
  Matcher(barcodes.map(barcode => copy barcode.bytes), max_mismatches)
}

test distance {
  "ACGT", "ACGT"  => 0
  "ACGT", "ANGA"  => 2
  "ACGT", "ACG"   => 1
  "ACGT", "ACGTA" => 1
  "ACGT", ""      => 4
}

test "a barcode goes to the closest sample, if that's close enough" {
  var matcher = matcher_for(["AAAA", "CCCC"], 1)
  for _ in 0..2 {  // The second time, the answers are remembered ones.
    expect matcher.owner_of("CCCC") == 1
    expect matcher.owner_of("AANA") == 0
    expect matcher.owner_of("AAGG") is none
  }
}

test "a barcode that's equally close to two samples goes to neither" {
  var matcher = matcher_for(["AAAA", "GGGG", "AACC"], 2)
  expect matcher.owner_of("AAAC") is none
  expect matcher.owner_of("AACC") == 2
}

test "a tie between two samples doesn't matter if a third is closer" {
  var matcher = matcher_for(["AAAC", "AAAG", "AAAA"], 1)
  expect matcher.owner_of("AAAA") == 2
}

test "with no samples, nothing has an owner" {
  var matcher = matcher_for([], 1)
  expect matcher.owner_of("AAAA") is none
}

test "a base too many or too few in the first index doesn't shift the second" {
  var matcher = matcher_for(["AAAA+CCGT"], 1)
  expect matcher.owner_of(each("AAAAA+CCGT", "AAA+CCGT")) == 0
}

test "a base too many in the first index doesn't pick a farther sample, or break a tie" {
  var further = matcher_for(["AAAA+CCCC", "AAAAA+CCG"], 2)
  expect further.owner_of("AAAAA+CCCC") == 0

  var tied = matcher_for(["AAAA+CCCC", "AAAAA+CCCG"], 1)
  expect tied.owner_of("AAAAA+CCCC") is none
}
