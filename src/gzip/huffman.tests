expect codes([3, 3, 3, 3, 3, 2, 4, 4]) == [0b010, 0b110, 0b001, 0b101, 0b011, 0b00, 0b0111, 0b1111]
expect lengths_for([8, 0, 1, 4, 2], 15) == [1, 0, 3, 2, 3]

fn expect_usable(counts: [Int], limit: Int) {
  lengths = lengths_for(counts, limit)
  expect is_complete(lengths) and lengths.all(length => length <= limit)
  table = Table.of(lengths) else panic("it's complete")
  for symbol, code in codes(lengths) {
    length = Int(lengths[symbol])
    if counts[symbol] > 0 {
      expect table.find(u64(code) | (~u64(0) <<% length)) == (symbol, length)
    }
  }
}

test "each symbol that's used gets a code that reads back" (counts: [u8; 19]) {
  expect_usable(counts.map(count => Int(count)), 7)
}

test "codes read back even if the counts ask for a deeper tree than is allowed" {
  expect_usable(List.filled_by(40, n => 1 << n), each(7, 15))
}
