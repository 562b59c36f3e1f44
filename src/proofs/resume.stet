// Why counting the reads at the files' ends shows how far they've all got.
part of resume

spec fn Remains.last_end(self, bin: Int, mate: Int, n: Int) -> End {
  require 0 <= bin < @sizes.size, 0 <= mate < 2

  @output(bin, mate).last_end(@sizes[bin][mate], n)
}

// Whether each file ends with its last whole read from the first `n` pairs.
spec fn Remains.end_at(self, bins: [Ends], n: Int) -> Bool {
  bins.size <= @sizes.size and every bin in 0..bins.size {
    every mate in 0..2 {
      bins[bin][mate] == @output(bin, mate).last_end(@sizes[bin][mate], n)
    }
  }
}

spec fn Remains.can_rewind(self, bins: [Ends], n: Int) -> Bool {
  bins.size <= @sizes.size and every bin in 0..bins.size {
    every mate in 0..2 { @output(bin, mate).can_rewind(bins[bin][mate], n) }
  }
}

// Whether the files all reach `low`, and don't all go beyond `high`.
spec fn Remains.end_between(self, low: Int, high: Int, latest: [Ends]) -> Bool {
  high <= @plan.pairs.size
    and @have(low)
    and not @have(high + 1)
    and every n in 0..=high { @can_rewind(latest, n) }
}

proof fn can_rewind_further(remains: Remains, bins: [Ends], n: Int, fewer: Int) {
  require remains.end_at(bins, n)
  claim if 0 <= fewer <= n { remains.can_rewind(bins, fewer) }

  if 0 <= fewer <= n {
    prove every bin in 0..bins.size {
      every mate in 0..2 { remains.output(bin, mate).can_rewind(bins[bin][mate], fewer) }
    } by {
      ends.can_rewind_further(remains.output(bin, 0), n, fewer)
      ends.can_rewind_further(remains.output(bin, 1), n, fewer)
    }
  }
}

// A pair that's in the files is the last read of its bin, once they're rewound to it.
proof fn pair_is_last(remains: Remains, n: Int, mate: Int) {
  require remains.has_bins(remains.sizes.size), remains.have(n), n > 0, 0 <= mate < 2

  spec bin = remains.plan.bin_of[n - 1]
  claim remains.output(bin, mate).last_end(remains.sizes[bin][mate], n).mark.pair == n
}

// No pair is whole beyond the furthest that any R1 file has reached.
proof fn furthest_is_bound(remains: Remains, bins: [Ends], furthest: Int) {
  require remains.has_bins(bins.size), remains.end_at(bins, remains.plan.pairs.size)
  require furthest == (bins.map(bin => bin[0].mark.pair).max() else 0)
  claim remains.end_between(0, furthest, bins)

  prove every n in 0..=furthest { remains.can_rewind(bins, n) } by {
    can_rewind_further(remains, bins, remains.plan.pairs.size, n)
  }

  if remains.have(furthest + 1) {
    bin = remains.plan.bin_of[furthest]
    ends.fitting_read_is_reached(
      remains.output(bin, 0),
      remains.sizes[bin][0],
      furthest + 1,
      remains.plan.pairs.size,
    )
  }
}

// The files meet the conditions of the counting argument.
proof fn count_is_right(remains: Remains, bins: [Ends], n: Size) {
  require remains.has_bins(bins.size), remains.end_at(bins, n), n <= remains.plan.pairs.size
  require bins.size <= Size.max_items()
  claim hold_all(bins, n) == remains.have(n)

  plan = remains.plan
  prove every bin in 0..bins.size {
    every mate in 0..2 {
      bins[bin][mate].mark.rank <= share(plan.bin_of[..n], bin)
        and (bins[bin][mate].mark.rank == share(plan.bin_of[..n], bin))
          == (plan.text(bin, mate, n).size <= remains.sizes[bin][mate])
    }
  } by {
    ends.holds_all_or_fewer(remains.output(bin, 0), remains.sizes[bin][0], n)
    ends.holds_all_or_fewer(remains.output(bin, 1), remains.sizes[bin][1], n)
  }

  counting_finds_any_gap(bins, plan.bin_of[..n])
}

proof fn guess_narrows(
  remains: Remains,
  search: Search,
  latest: [Ends],
  guess: Size,
  rewound: [Ends],
) {
  require remains.end_between(search.low, search.high, latest), guess <= search.high
  require remains.has_bins(rewound.size),
    remains.end_at(rewound, guess),
    rewound.size <= Size.max_items()
  claim if hold_all(rewound, guess) {
    remains.end_between(guess, search.high, latest)
  } else {
    remains.end_between(search.low, guess - 1, rewound)
  }

  count_is_right(remains, rewound, guess)
  prove every n in 0..=guess { remains.can_rewind(rewound, n) } by {
    can_rewind_further(remains, rewound, guess, n)
  }
}

proof fn point_fits(remains: Remains, bins: List<Ends>, n: Size, last: Ends) {
  require remains.has_bins(bins.size), remains.end_at(bins, n), remains.have(n)
  require bins.has(last), every bin in bins { bin[0].mark.pair <= last[0].mark.pair }
  claim Point {
    position: Position {
      pairs: n,
      offsets: [last[0].mark.input_offset, last[1].mark.input_offset],
    },
    bins,
  }.fits(remains.plan, :plain)

  plan = remains.plan
  prove every bin in 0..bins.size {
    every mate in 0..2 {
      bins[bin][mate].mark.rank == plan.share(bin, n)
        and bins[bin][mate].size == plan.text(bin, mate, n).size
    }
  } by {
    ends.holds_all_or_fewer(remains.output(bin, 0), remains.sizes[bin][0], n)
    ends.holds_all_or_fewer(remains.output(bin, 1), remains.sizes[bin][1], n)
  }

  if n > 0 { pair_is_last(remains, n, 0) }
}

// Counting is enough. `bin_of` says where each of the first pairs belongs. If no file has more
// reads than it should, `hold_all` is true exactly when none has fewer.
pub proof fn counting_finds_any_gap(bins: [Ends], bin_of: [Size]) {
  require every bin in bin_of { bin < bins.size }
  require every bin in 0..bins.size {
    bins[bin][0].mark.rank <= share(bin_of, bin) and bins[bin][1].mark.rank <= share(bin_of, bin)
  }

  claim hold_all(bins, bin_of.size) == every bin in 0..bins.size {
    bins[bin][0].mark.rank == share(bin_of, bin) and bins[bin][1].mark.rank == share(bin_of, bin)
  }

  shortfall(bins, bin_of, bins.size)
}

spec fn share(bin_of: [Size], bin: Int) -> Int { bin_of.count(other => other == bin) }

// The same for the first `n` bins, by induction.
proof fn shortfall(bins: [Ends], bin_of: [Size], n: Int) {
  require 0 <= n <= bins.size
  require every bin in 0..n { bins[bin][0].mark.rank <= share(bin_of, bin) }
  claim bins[..n].sum(bin => i128(bin[0].mark.rank)) <= bin_of.count(bin => bin < n)
  claim (bins[..n].sum(bin => i128(bin[0].mark.rank)) == bin_of.count(bin => bin < n))
    == every bin in 0..n { bins[bin][0].mark.rank == share(bin_of, bin) }

  if n > 0 { shortfall(bins, bin_of, n - 1) }
}
