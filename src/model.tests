// Inputs for tests, and a slow, plain model of the files that they should be split into. It calls
// none of the program's code.

pub const bins: List<Text> = ["a", "b", "c", "rare", "unassigned"]

// Each kind of barcode, and where it should go when one mismatch is allowed.
pub table Kind | barcode: Str | bin: Str {
  a            | "AAAA"       | "a"
  near_a       | "NAAA"       | "a"
  b            | "AACC"       | "b"
  c            | "GGGG"       | "c"
  tie          | "AAAC"       | "unassigned"
  far          | "CCTT"       | "unassigned"
}

pub type Kinds = List<Kind> where it.size <= 24

pub const mixed: List<Kind> = [:c, :a, :b, :tie, :near_a, :a, :far, :b, :a]

// The ways in which an input may differ from the plainest FASTQ.
pub data Style {
  has_crlf: Bool = false,
  has_blank_lines: Bool = false,
  lacks_last_ending: Bool = false,
  repeats_header: Bool = false,  // after the + of the third line
  has_notes: Bool = false,       // at the end of the third line
  has_two_indexes: Bool = false,
  has_old_marks: Bool = false,
}

pub const awkward = Style {
  has_crlf: true,
  has_blank_lines: true,
  lacks_last_ending: true,
  repeats_header: true,
  has_notes: true,
  has_two_indexes: true,
  has_old_marks: true,
}

fn spelled(barcode: Str, style: Style) -> Text {
  if style.has_two_indexes { "{barcode[..2]}+{barcode[2..]}" } else { barcode }
}

pub fn sheet(style: Style = Style {}) -> Text {
  samples = [("a", "AAAA"), ("b", "AACC"), ("c", "GGGG"), ("rare", "TTTT")]
  samples.map(((name, barcode)) => "{name} {spelled(barcode, style)}\n").join("")
}

// Reads vary in length, and their qualities begin as a header or a divider does.
fn lines(index: Int, kind: Kind, mate: Int, style: Style) -> List<Text> {
  var title = "p{index} {mate}:N:0:{spelled(kind.barcode, style)}"
  if style.has_old_marks { title += " split={2 * index + 2},{index + 1},7" }
  var divider = if style.repeats_header { "+{title}" } else { "+" }
  if style.has_notes and index % 2 == 1 { divider += "a note" }
  length = (index + mate) % 4
  ["@{title}", "ACG"[..length], divider, (if mate == 1 { "@+@" } else { "+@+" })[..length]]
}

// Returns the input as far as the end of its first `pairs` reads. `mate` is 1 or 2.
pub fn input_up_to(pairs: Int, kinds: [Kind], mate: Int, style: Style) -> Text {
  ending = if style.has_crlf { "\r\n" } else { "\n" }
  var text = ""
  for index, kind in kinds[..pairs] {
    if style.has_blank_lines { text += ending.repeat((index + mate) % 3) }
    record = lines(index, kind, mate, style)
    text += record.join(ending)

    // An empty line needs its ending, or it isn't there.
    is_bare = style.lacks_last_ending and index == kinds.size - 1 and not record[3].is_empty()
    if not is_bare { text += ending }
  }

  text
}

pub fn input(kinds: [Kind], mate: Int, style: Style = Style {}) -> Text {
  has_blank_end = style.has_blank_lines and not style.lacks_last_ending
  input_up_to(kinds.size, kinds, mate, style) + if has_blank_end { "\n" } else { "" }
}

// Returns the name and contents of each finished FASTQ file.
pub fn outputs(kinds: [Kind], style: Style = Style {}) -> List<(Text, Text)> {
  outputs_up_to(kinds.size, kinds, style)
}

pub fn outputs_up_to(pairs: Int, kinds: [Kind], style: Style) -> List<(Text, Text)> {
  var files = List<(Text, Text)>()
  for bin in bins {
    for mate in 1..=2 {
      var text = ""
      for index, kind in kinds[..pairs] {
        if kind.bin != bin { continue }
        rank = kinds[..index + 1].count(other => other.bin == bin)
        offset = input_up_to(index + 1, kinds, mate, style).size
        var record = lines(index, kind, mate, style)
        record[0] += " split={index + 1},{rank},{offset}"
        record[2] = "+"
        text += record.join("\n") + "\n"
      }

      files.push(("{bin}_R{mate}.fastq", text))
    }
  }

  files
}

pub fn summary(kinds: [Kind]) -> Text {
  "sample\tpairs\n" + bins.map(bin => "{bin}\t{kinds.count(kind => kind.bin == bin)}\n").join("")
}

// What `--unknown` adds to the summary, given the barcodes of the unassigned pairs.
fn unknown_list(unassigned: [Text], limit: Int) -> Text {
  if limit == 0 { return "" }
  printed = unassigned.map(barcode => if barcode == "" { "none" } else { barcode.upper_ascii() })
  var left = printed.sorted(), text = "\nbarcode\tpairs\n"
  left.dedup()
  for _ in 0..limit {
    counts = left.map(barcode => printed.count(other => other == barcode))
    best = counts.find_max_by(count => count) else break
    if counts[best] * 1000 < unassigned.size { break }
    text += "{left.remove(best)}\t{counts[best]}\n"
  }

  text
}

// All that a run prints with `--unknown`.
pub fn report(kinds: [Kind], limit: Int, style: Style = Style {}) -> Text {
  unassigned = kinds.filter(kind => kind.bin == "unassigned")
  summary(kinds) + unknown_list(unassigned.map(kind => spelled(kind.barcode, style)), limit)
}

// A barcode as its bases, with no spelling. Two letters make near misses and ties common.
pub table Base | letter: Str {
  a            | "A"
  c            | "C"
}

pub type Index = List<Base> where 1 <= it.size <= 4
pub data Indexes { first: Index, second: Index? }

// Each bit of `small` says whether the letter at that position is a small one.
pub fn Indexes.text(self, small: u16) -> Text {
  var letters = @first.map(base => base.letter), text = ""
  if @second is some(second) { letters += ["+"] + second.map(base => base.letter) }
  for at, letter in letters {
    text.add(if (small >> at) & 1 == 1 { letter.lower_ascii() } else { letter })
  }

  text
}

fn mismatches(a: [Base], b: [Base]) -> Int {
  match (a, b) {
    ([x, ..], [y, ..]) => Int(x != y) + mismatches(a[1..], b[1..])
    else => a.size + b.size
  }
}

// Returns the position of the sample that a pair should go to, or the number of samples if none.
pub fn destination(samples: [Indexes], seen: Indexes, allowed: Int) -> Int {
  distances = samples.map(sample => {
    mismatches(sample.first, seen.first) + mismatches(sample.second else [], seen.second else [])
  })

  for distance in 0..=allowed {
    closest = distances.find(distance) else continue
    return if distances.count(other => other == distance) == 1 { closest } else { samples.size }
  }

  samples.size
}
