fn entries(counts: [(Str, Int)]) -> List<Entry> {
  counts.map(((barcode, pairs)) => Entry { barcode: copy barcode.bytes, pairs })
}

test "the highest count comes first, and byte order decides ties and the last place" {
  counts = entries([("none", 2), ("TT", 2), ("A", 1), ("G", 3), ("T", 2)])
  ranked = entries([("G", 3), ("T", 2), ("TT", 2), ("none", 2), ("A", 1)])
  limit = each(0..=6)
  expect commonest(counts, 10, limit) == ranked.first_items(limit)
}

test "a barcode with one pair in a thousand isn't noise, and one with any less is" {
  counts = entries([("A", 2)])
  expect commonest(counts, each(1999, 2000), 5) == counts
  expect commonest(counts, 2001, 5) == []
}

// Returns the candidates among these numbers, which stand for barcodes.
fn sifted(numbers: [Int]) -> List<Text> {
  var sieve = Sieve()
  for number in numbers {
    sieve.add(concat(["{number}"]))
    expect sieve.weights.size <= 1000
  }

  sieve.candidates().map(barcode => barcode.utf8_lossy())
}

test "a barcode with just one pair in a thousand is kept, wherever it comes among the noise" {
  var numbers = List.filled_by(5000, at => at + 1)
  (first, gap) = each((0, 1), (0, 1000), (999, 1000), (1000, 1), (1000, 999), (4995, 1))
  for nth in 0..5 { numbers[first + nth * gap] = 0 }
  expect sifted(numbers).has("0")
}

test "a thousand barcodes with equal shares are all kept" {
  expect sifted(List.filled_by(3000, at => at % 1000)).size == 1000
}
