// summary.tsv says how many pairs each bin has. It's saved last, so a split is finished if and only
// if it's there.
import io
import ./ends { Damaged }

pub const name = "summary.tsv"

pub fn exists(folder: io.Folder) -> Bool { folder.exists(name) }

pub fn format(bins: [Text], counts: [Size]) -> Text {
  var text = "sample\tpairs\n"
  for index, count in counts { text.add("{bins[index]}\t{count}\n") }
  text
}

// Fails if the name is taken, so that no summary is ever replaced.
pub fn save(folder: io.Folder, bins: [Text], counts: [Size]) {
  folder.save_new(name, format(bins, counts))
}

// Returns the counts. Fails unless the file is just what `format` makes of them and these bins. A
// shell's `>` makes an empty one, for example.
pub fn read_counts(folder: io.Folder, bins: [Text]) -> List<Size> {
  saved = folder.read(name).utf8_lossy()
  counts = saved.lines().filter_map(line => Size.of(try line.cut('\t').1?.parse_digits(10)))
  if counts.size == bins.size and saved == format(bins, counts) { return counts }
  fail Damaged { file: folder.name_of(name) }
}
