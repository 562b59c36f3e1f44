// Collects reads in memory, so that an output file is opened once for many of them.
import ./marks { Mark }
import ./pairs { Pair }

// A bin is where a pair can go: a sample's two files, or the two unassigned ones. `pairs` counts
// all that it has been given, including those in earlier batches.
pub data Bin { pairs: Size, unwritten: [List<u8>; 2] = [[], []] }

pub type Batch { pub readonly bins: List<Bin>, pub readonly bytes: Size = 0 }

// `pairs` says how many each bin has already.
pub fn Batch.new(pairs: [Size]) -> Batch {
  Batch { bins: pairs.map(count => Bin { pairs: count }) }
}

pub fn Batch.add(edit self, pair: Pair, destination: Size) {
  require destination < @bins.size

  // Both reads go to the end of that bin, once, with the same pair number and rank.
  claim @bins.size == old @bins.size
  claim @bins[destination].pairs == old @bins[destination].pairs + 1
  claim every mate in 0..2 {
    @bins[destination].unwritten[mate]
      == (old @bins)[destination].unwritten[mate] + marks.marked(
        pair.reads[mate],
        pair.end.pairs,
        @bins[destination].pairs,
        pair.end.offsets[mate],
      )
  }

  claim every other in 0..@bins.size { other == destination or @bins[other] == (old @bins)[other] }

  edit bin = @bins[destination]
  bin.pairs += 1
  for mate in 0..2 {
    edit out = bin.unwritten[mate]
    size_before = out.size
    mark = Mark { pair: pair.end.pairs, rank: bin.pairs, input_offset: pair.end.offsets[mate] }
    marks.add_read(edit out, pair.reads[mate], mark)
    @bytes += out.size - size_before
  }
}

// This frees the lists. If they were kept, each might grow to the size of a whole batch in turn.
pub fn Batch.clear(edit self) {
  claim @bins.size == old @bins.size
  claim every index, bin in @bins { bin == Bin { pairs: (old @bins)[index].pairs } }

  for edit bin in @bins { bin.unwritten = [[], []] }
  @bytes = 0
}
