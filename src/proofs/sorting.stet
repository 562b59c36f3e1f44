// Why the buffers always hold what their files should have next.
part of sorting

// Whether the files and the buffers together hold just the first `n` pairs.
spec fn Sorter.has_reached(self, plan: Plan, n: Int) -> Bool {
  @files.pairs <= n <= plan.pairs.size
    and is_sorted_by(plan, @matcher.samples, @matcher.max_mismatches)
    and every index, bin in @batch.bins {
      bin.pairs == plan.share(index, n) and every mate in 0..2 {
        written = plan.text(index, mate, @files.pairs)
        written + bin.unwritten[mate] == plan.text(index, mate, n)
          and (@files.format is :gzip or @files.sizes[index][mate] == written.size)
      }
    }
}

proof fn buffers_are_next(sorter: Sorter, plan: Plan, n: Int) {
  about sorter.has_reached(plan, n)
  claim if sorter.has_reached(plan, n) { is_next(plan, sorter.batch, sorter.files, n) }

  if sorter.has_reached(plan, n) {
    prove every bin in 0..sorter.batch.bins.size {
      every mate in 0..2 {
        plan.text(bin, mate, n).is_prefix_of(plan.text(bin, mate, plan.pairs.size))
      }
    } by {
      text_grows(plan, bin, 0, n, plan.pairs.size)
      text_grows(plan, bin, 1, n, plan.pairs.size)
    }
  }
}
