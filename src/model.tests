// Inputs for tests, and a slow, plain model of the files that they should be split into. It calls
// none of the program's code.

pub const sheet = "a AAAA\nb AACC\nc GGGG\nrare TTTT\n"
pub const bins: List<Text> = ["a", "b", "c", "rare", "unassigned"]

// Each kind of barcode, and where it should go when one mismatch is allowed.
pub table Kind | barcode: Str | bin: Str {
  a            | "AAAA"       | "a"
  near_a       | "NAAA"       | "a"
  b            | "AACC"       | "b"
  c            | "GGGG"       | "c"
  tie          | "AAAC"       | "unassigned"
  far          | "CCTT"       | "unassigned"
}

pub type Kinds = List<Kind> where it.size <= 24

pub const mixed: List<Kind> = [:c, :a, :b, :tie, :near_a, :a, :far, :b, :a]

fn header(index: Int, kind: Kind, mate: Int) -> Text { "@p{index} {mate}:N:0:{kind.barcode}" }

// Reads vary in length, and their qualities begin as a header or a divider does.
fn body(index: Int, mate: Int) -> Text {
  length = (index + mate) % 4
  "\n{"ACG"[..length]}\n+\n{(if mate == 1 { "@+@" } else { "+@+" })[..length]}\n"
}

// `mate` is 1 or 2.
pub fn input(kinds: [Kind], mate: Int) -> Text {
  var text = ""
  for index, kind in kinds { text += header(index, kind, mate) + body(index, mate) }
  text
}

// Returns the name and contents of each finished FASTQ file.
pub fn outputs(kinds: [Kind]) -> List<(Text, Text)> {
  var files = List<(Text, Text)>()
  for bin in bins {
    for mate in 1..=2 {
      var text = ""
      for index, kind in kinds {
        if kind.bin != bin { continue }
        so_far = kinds[..index + 1]
        rank = so_far.count(other => other.bin == bin)
        text += "{header(index, kind, mate)} split={so_far.size},{rank},{input(so_far, mate).size}"
        text += body(index, mate)
      }

      files.push(("{bin}_R{mate}.fastq", text))
    }
  }

  files
}

pub fn summary(kinds: [Kind]) -> Text {
  "sample\tpairs\n" + bins.map(bin => "{bin}\t{kinds.count(kind => kind.bin == bin)}\n").join("")
}
