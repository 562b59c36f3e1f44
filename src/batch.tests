import ./fastq { Read }
import ./pairs { Position }

fn with_base(base: Str) -> Read {
  Read { header: "@a".bytes, bases: base.bytes, divider: "+".bytes, qualities: "I".bytes }
}

fn pair_number(number: Size) -> Pair {
  end = Position { pairs: number, offsets: [10 * number, 20 * number] }
  Pair { reads: [with_base("A"), with_base("C")], end }
}

test "both reads go to one bin, whose count goes on from batch to batch" {
  var batch = Batch([0, 4])
  batch.add(pair_number(5), 1)
  batch.clear()
  batch.add(pair_number(6), 1)
  expect batch.bins[0] == Bin { pairs: 0 }
  expect batch.bins[1].unwritten[0] == "@a split=6,6,60\nA\n+\nI\n".bytes
  expect batch.bins[1].unwritten[1] == "@a split=6,6,120\nC\n+\nI\n".bytes
  expect batch.bytes == 45
}
