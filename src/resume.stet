// Finds the last point in the input that all outputs have reached, from the outputs alone.
//
// A file's last pair doesn't show how far it has got, since a rare sample may have had no pair for
// hours. Counting does. Each mark says how many reads its file has up to there, and no pair is in
// two bins. So if the bins hold n pairs from among the first n, they hold them all.
part proofs/resume

import io
import ./ends { End, Output }
import ./job { Format }
import ./outputs
import ./pairs { Position }
import ./plan { Plan, text_grows }
import ./search { Search }

// The ends of a bin's two files.
pub type Ends = [End; 2]

// Where to go on reading, and where each bin's files have to end for that.
pub data Point { position: Position, bins: List<Ends> }

// Whether this is the place just after some of the plan's pairs, in the inputs and in every output.
// The plan doesn't say how large a gzip output is.
pub spec fn Point.fits(self, plan: Plan, format: Format) -> Bool {
  n = @position.pairs
  n <= plan.pairs.size and every mate in 0..2 {
    @position.offsets[mate] == (if n == 0 { 0 } else { plan.pairs[n - 1].end.offsets[mate] })
      and every bin, ends in @bins {
        (format is :gzip or ends[mate].size == plan.text(bin, mate, n).size)
          and ends[mate].mark.rank == plan.share(bin, n)
      }
  }
}

// For claims: what kills can leave, which is any number of the first bytes of each file.
pub spec data Remains { plan: Plan, sizes: List<[Size; 2]> }

spec fn Remains.output(self, bin: Int, mate: Int) -> Output {
  require 0 <= bin < @sizes.size, 0 <= mate < 2

  Output { plan: @plan, bin, mate, size: @sizes[bin][mate] }
}

spec fn Remains.has_bins(self, count: Int) -> Bool {
  @sizes.size == count and every bin in @plan.bin_of { bin < count }
}

// Whether that's what the folder has held whenever it was read, in plain files.
spec fn Remains.are_in(self, names: [Text], format: Format) -> Bool {
  format is :plain and @has_bins(names.size) and every bin, name in names {
    every mate in 0..2 {
      is_in(@output(bin, mate), outputs.name_for(name, mate, format))
    }
  }
}

// A file that's missing counts as an empty one.
spec fn is_in(output: Output, name: [u8]) -> Bool {
  output.is_sound()
    and (every io.Folder.open(_, path) returned file {
      path != name or output.is_read_from(file.name)
    })
    and every io.Folder.open(_, path) failed error {
      path != name or error.reason is not :missing or output.size == 0
    }
}

// Whether each of the first `n` pairs is whole in both of its files.
spec fn Remains.have(self, n: Int) -> Bool {
  0 <= n <= @plan.pairs.size and every bin, sizes in @sizes {
    every mate in 0..2 { @plan.text(bin, mate, n).size <= sizes[mate] }
  }
}

spec fn Remains.reach_just(self, point: Point) -> Bool {
  point.fits(@plan, :plain) and @have(point.position.pairs) and not @have(point.position.pairs + 1)
}

spec fn are_up_to(bins: [Ends], pairs: Int) -> Bool {
  every bin in bins { bin[0].mark.pair <= pairs and bin[1].mark.pair <= pairs }
}

spec fn Point.adds_up(self) -> Bool {
  are_up_to(@bins, @position.pairs) and (@position.pairs == 0 or hold_all(@bins, @position.pairs))
}

pub fn beginning(bin_count: Size) -> Point {
  claim result.bins.size == bin_count and result.position.pairs == 0
  claim every bin in result.bins { bin == [ends.empty, ends.empty] }
  claim every plan: Plan { result.fits(plan, :plain) and result.fits(plan, :gzip) }

  Point { position: Position {}, bins: List.filled(bin_count, [ends.empty, ends.empty]) }
}

pub fn find(folder: io.Folder, names: [Text], format: Format) -> Point uses files.read {
  claim if succeeds { result.bins.size == names.size }

  // Every pair before the point is in the files, and the next one isn't.
  claim every remains: Remains {
    if remains.are_in(names, format) { fails io.Error or (succeeds and remains.reach_just(result)) }
  }

  // Gzip files are cut back to where their marks show just the first pairs, with none missing.
  claim if succeeds and format is :gzip { result.adds_up() }

  if format is :gzip {
    last_between_members(folder, names)
  } else {
    last_between_reads(folder, names)
  }
}

fn last_between_reads(folder: io.Folder, names: [Text]) -> Point {
  claim if succeeds { result.bins.size == names.size }
  claim every remains: Remains {
    if remains.are_in(names, :plain) { fails io.Error or (succeeds and remains.reach_just(result)) }
  }

  format = Format.plain
  var latest = ragged_ends(folder, names, format)
  var search = Search(latest.map(bin => bin[0].mark.pair).max() else 0)
  prove every remains: Remains {
    if remains.are_in(names, format) { remains.end_between(search.low, search.high, latest) }
  } by {
    furthest_is_bound(remains, latest, search.high)
  }

  while search.guess() is some(pairs) {
    invariant latest.size == names.size
    invariant every remains: Remains {
      if remains.are_in(names, format) { remains.end_between(search.low, search.high, latest) }
    }

    rewound = rewind(folder, names, format, latest, pairs)
    passed = hold_all(rewound, pairs)
    prove every remains: Remains {
      if remains.are_in(names, format) {
        if passed {
          remains.end_between(pairs, search.high, latest)
        } else {
          remains.end_between(search.low, pairs - 1, rewound)
        }
      }
    } by {
      guess_narrows(remains, search, latest, pairs, rewound)
    }

    // The later guesses are all lower, so they can start from here.
    if not passed { latest = rewound }
    search.narrow(passed)
  }

  point_after(search.low, rewind(folder, names, format, latest, search.low))
}

// A gzip file can only be cut between members, so a point will do only if no member has pairs from
// both sides of it. The end of each buffer is such a point. The numbers between them fail the
// count, which rules out a search by halves. But if the members up to a number hold just n pairs,
// no point lies between n and that number. So this steps down, and unpacks little but what's to be
// cut off.
fn last_between_members(folder: io.Folder, names: [Text]) -> Point {
  claim if succeeds { result.bins.size == names.size and result.adds_up() }

  var bins = ragged_ends(folder, names, :gzip)
  var pairs = bins.map(bin => bin[0].mark.pair).max() else 0
  while pairs > 0 {
    bins = rewind(folder, names, :gzip, bins, pairs)
    if hold_all(bins, pairs) { return point_after(pairs, bins) }
    pairs = next_guess(bins, pairs)
  }

  beginning(names.size)
}

spec fn have_no_more(shorter: [Ends], bins: [Ends]) -> Bool {
  shorter.size == bins.size and every bin, ends in shorter {
    ends[0].mark.rank <= bins[bin][0].mark.rank and ends[1].mark.rank <= bins[bin][1].mark.rank
  }
}

fn next_guess(bins: [Ends], failed: Size) -> Size {
  require failed > 0
  claim result < failed

  // However far back each file is cut, no point is passed over.
  claim every shorter: List<Ends> {
    every pairs in 0..failed {
      if have_no_more(shorter, bins) and hold_all(shorter, pairs) { pairs <= result }
    }
  }

  Size(min(bins.sum(bin => i128(min(bin[0].mark.rank, bin[1].mark.rank))), failed - 1))
}

// `bins` have been rewound to the first `pairs` pairs, and hold them all.
fn point_after(pairs: Size, take bins: List<Ends>) -> Point {
  claim result.bins == bins and (bins.is_empty() or result.position.pairs == pairs)
  claim every remains: Remains {
    if remains.has_bins(bins.size) and remains.end_at(bins, pairs) and remains.have(pairs) {
      result.fits(remains.plan, :plain) and result.position.pairs == pairs
    }
  }

  last = bins.max_by(bin => bin[0].mark.pair) else return beginning(0)
  offsets = [last[0].mark.input_offset, last[1].mark.input_offset]
  prove every remains: Remains {
    if remains.has_bins(bins.size) and remains.end_at(bins, pairs) and remains.have(pairs) {
      Point { position: Position { pairs, offsets }, bins }.fits(remains.plan, :plain)
    }
  } by {
    point_fits(remains, bins, pairs, last)
  }

  Point { position: Position { pairs, offsets }, bins }
}

fn ragged_ends(folder: io.Folder, names: [Text], format: Format) -> List<Ends> {
  claim if succeeds { result.size == names.size }
  claim every remains: Remains {
    if remains.are_in(names, format) {
      fails io.Error or (succeeds and remains.end_at(result, remains.plan.pairs.size))
    }
  }

  var bins = List<Ends>()
  for index in 0..names.size {
    invariant bins.size == index
    invariant every remains: Remains {
      if remains.are_in(names, format) { remains.end_at(bins, remains.plan.pairs.size) }
    }

    bins.push([
      ragged_end(folder, names, format, index, 0),
      ragged_end(folder, names, format, index, 1),
    ])
  }

  bins
}

fn ragged_end(folder: io.Folder, names: [Text], format: Format, bin: Size, mate: Size) -> End {
  require bin < names.size, mate < 2
  claim every remains: Remains {
    if remains.are_in(names, format) {
      fails io.Error
        or (succeeds and result == remains.last_end(bin, mate, remains.plan.pairs.size))
    }
  }

  file = folder.open(
    outputs.file_name(names[bin], mate, format)
  ) catch io.Error { reason: :missing, .. } {
    return ends.empty
  }

  outputs.last_whole(file, file.size(), format)
}

// Returns where the files would end without the reads that come after the first `pairs` pairs.
fn rewind(
  folder: io.Folder,
  names: [Text],
  format: Format,
  bins: [Ends],
  pairs: Size,
) -> List<Ends> {
  require bins.size == names.size
  claim if succeeds { result.size == names.size }
  claim if succeeds and format is :gzip { are_up_to(result, pairs) }
  claim every remains: Remains {
    if remains.are_in(names, format) and remains.can_rewind(bins, pairs) {
      fails io.Error or (succeeds and remains.end_at(result, pairs))
    }
  }

  var rewound = List<Ends>()
  for index in 0..names.size {
    invariant rewound.size == index and (format is :plain or are_up_to(rewound, pairs))
    invariant every remains: Remains {
      if remains.are_in(names, format) and remains.can_rewind(bins, pairs) {
        remains.end_at(rewound, pairs)
      }
    }

    [first, second] = bins[index]
    rewound.push([
      rewind_file(folder, names, format, index, 0, first, pairs),
      rewind_file(folder, names, format, index, 1, second, pairs),
    ])
  }

  rewound
}

fn rewind_file(
  folder: io.Folder,
  names: [Text],
  format: Format,
  bin: Size,
  mate: Size,
  end: End,
  pairs: Size,
) -> End {
  require bin < names.size, mate < 2
  claim if succeeds and format is :gzip { result.mark.pair <= pairs }
  claim every remains: Remains {
    if remains.are_in(names, format) and remains.output(bin, mate).can_rewind(end, pairs) {
      fails io.Error or (succeeds and result == remains.last_end(bin, mate, pairs))
    }
  }

  if end.mark.pair <= pairs { return end }
  file = folder.open(outputs.file_name(names[bin], mate, format))
  outputs.rewind(file, end, pairs, format)
}

// Whether files that were rewound to the first `pairs` pairs hold both reads of each of them.
fn hold_all(bins: [Ends], pairs: Size) -> Bool {
  bins.all(bin => bin[0].mark.rank == bin[1].mark.rank)
    and bins.sum(bin => i128(bin[0].mark.rank)) == pairs
}
