// Finds the last point in the input that all outputs have reached, from the outputs alone.
//
// A file's last pair doesn't show how far it has got, since a rare sample may have had no pair for
// hours. Counting does. Each mark says how many reads its file has up to there, and no pair is in
// two bins. So if the bins hold n pairs from among the first n, they hold them all.
import io
import ./ends { End }
import ./outputs
import ./pairs { Position }
import ./search { Search }

// The ends of a bin's two files.
pub type Ends = [End; 2]

// Where to go on reading, and where each bin's files have to end for that.
pub data Point { position: Position, bins: List<Ends> }

pub fn beginning(bin_count: Size) -> Point {
  Point { position: Position {}, bins: List.filled(bin_count, [ends.empty, ends.empty]) }
}

pub fn find(folder: io.Folder, names: [Text]) -> Point uses files.read {
  var latest = names.map(name => [ragged_end(folder, name, 0), ragged_end(folder, name, 1)])
  var search = Search(latest.map(bin => bin[0].mark.pair).max() else 0)
  while search.guess() is some(pairs) {
    rewound = rewind(folder, names, latest, pairs)
    passed = hold_all(rewound, pairs)

    // The later guesses are all lower, so they can start from here.
    if not passed { latest = rewound }
    search.narrow(passed)
  }

  reached = search.low
  bins = rewind(folder, names, latest, reached)
  last = bins.max_by(bin => bin[0].mark.pair) else return beginning(names.size)
  offsets = [last[0].mark.input_offset, last[1].mark.input_offset]
  Point { position: Position { pairs: reached, offsets }, bins }
}

fn ragged_end(folder: io.Folder, name: Str, mate: Size) -> End {
  file = folder.open(outputs.file_name(name, mate)) catch io.Error { reason: :missing, .. } {
    return ends.empty
  }

  ends.last_whole(file, file.size())
}

// Returns where the files would end without the reads that come after the first `pairs` pairs.
fn rewind(folder: io.Folder, names: [Text], bins: [Ends], pairs: Size) -> List<Ends> {
  var rewound = copy bins
  for index, name in names {
    for mate, edit end in rewound[index] {
      if end.mark.pair <= pairs { continue }
      end = ends.rewind(folder.open(outputs.file_name(name, mate)), end, pairs)
    }
  }

  rewound
}

// Whether files that were rewound to the first `pairs` pairs hold both reads of each of them.
fn hold_all(bins: [Ends], pairs: Size) -> Bool {
  bins.all(bin => bin[0].mark.rank == bin[1].mark.rank)
    and bins.sum(bin => i128(bin[0].mark.rank)) == pairs
}

// Counting is enough. `bin_of` says where each of the first pairs belongs. If no file has more
// reads than it should, `hold_all` is true exactly when none has fewer.
pub proof fn counting_finds_any_gap(bins: [Ends], bin_of: [Size]) {
  require every bin in bin_of { bin < bins.size }
  require every bin in 0..bins.size {
    bins[bin][0].mark.rank <= share(bin_of, bin) and bins[bin][1].mark.rank <= share(bin_of, bin)
  }

  claim hold_all(bins, bin_of.size) == every bin in 0..bins.size {
    bins[bin][0].mark.rank == share(bin_of, bin) and bins[bin][1].mark.rank == share(bin_of, bin)
  }

  shortfall(bins, bin_of, bins.size)
}

spec fn share(bin_of: [Size], bin: Int) -> Int { bin_of.count(other => other == bin) }

// The same for the first `n` bins, by induction.
proof fn shortfall(bins: [Ends], bin_of: [Size], n: Int) {
  require 0 <= n <= bins.size
  require every bin in 0..n { bins[bin][0].mark.rank <= share(bin_of, bin) }
  claim bins[..n].sum(bin => i128(bin[0].mark.rank)) <= bin_of.count(bin => bin < n)
  claim (bins[..n].sum(bin => i128(bin[0].mark.rank)) == bin_of.count(bin => bin < n))
    == every bin in 0..n { bins[bin][0].mark.rank == share(bin_of, bin) }

  if n > 0 { shortfall(bins, bin_of, n - 1) }
}
