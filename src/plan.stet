// What the output files are meant to hold. Only claims and proofs use this.
import ./marks
import ./pairs { Pair, Position }

// All the pairs of an input, in order, and the bin that each belongs in.
pub spec data Plan { pairs: List<Pair>, bin_of: List<Size> }
  where pairs.size == bin_of.size and pairs.size <= Size.max_items()

// Where the first `n` pairs end in one of the inputs.
pub spec fn Plan.offset(self, mate: Int, n: Int) -> Int {
  require 0 <= mate < 2, 0 <= n <= @pairs.size

  if n == 0 { 0 } else { @pairs[n - 1].end.offsets[mate] }
}

pub spec fn Plan.has_position(self, position: Position) -> Bool {
  position.pairs <= @pairs.size
    and position.offsets[0] == @offset(0, position.pairs)
    and position.offsets[1] == @offset(1, position.pairs)
}

// How many of the first `n` pairs belong in this bin.
pub spec fn Plan.share(self, bin: Int, n: Int) -> Int {
  require 0 <= n <= @pairs.size

  @bin_of[..n].count(other => other == bin)
}

// One of a bin's two files, once the first `n` pairs are written. It has that mate of each of them
// that belongs in the bin, once and in order.
pub spec fn Plan.text(self, bin: Int, mate: Int, n: Int) -> [u8] {
  require 0 <= mate < 2, 0 <= n <= @pairs.size
  decreases n

  if n == 0 { return [] }
  earlier = @text(bin, mate, n - 1)
  if @bin_of[n - 1] != bin { return earlier }
  pair = @pairs[n - 1]
  earlier + marks.marked(pair.reads[mate], n, @share(bin, n), pair.end.offsets[mate])
}

pub spec fn Plan.is_well_formed(self) -> Bool {
  every pair in @pairs {
    pair.reads[0].is_well_formed() and pair.reads[1].is_well_formed()
  }
}

// A file only grows at its end, and does so with each of its bin's pairs.
pub proof fn text_grows(plan: Plan, bin: Int, mate: Int, fewer: Int, more: Int) {
  require 0 <= mate < 2, 0 <= fewer <= more <= plan.pairs.size
  decreases more
  claim plan.text(bin, mate, fewer).is_prefix_of(plan.text(bin, mate, more))
  claim plan.share(bin, fewer) <= plan.share(bin, more)
  claim (plan.text(bin, mate, fewer).size == plan.text(bin, mate, more).size)
    == (plan.share(bin, fewer) == plan.share(bin, more))

  if fewer < more { text_grows(plan, bin, mate, fewer, more - 1) }
}
