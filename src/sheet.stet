// Reads a sample sheet, which has a name and a barcode on each line.

// The name of the files for pairs that belong to no sample.
pub const unassigned = "unassigned"

const separators = ascii_set(" \t,")
const name_bytes = ascii_set_where(c => c is 'A'..='Z' | 'a'..='z' | '0'..='9' | '_' | '-' | '.')
const bases = ascii_set("ACGT")

pub data Sample { name: Text, barcode: Text }

pub table Problem  | message: LogLine {
  not_two_fields   | "expected a sample's name and its barcode"
  bad_name         | "a name may only have letters, digits, _, - and ., and can't begin with ."
  reserved_name    | "that name is kept for the pairs that belong to no sample"
  repeated_name    | "an earlier sample has that name"
  bad_barcode      | "a barcode may only have A, C, G and T, and a + between two indexes"
  repeated_barcode | "an earlier sample has that barcode"
}

pub data BadLine { line_number: Int, problem: Problem }

BadLine is Shown {
  fn text(self) -> LogLine { "sample sheet: line {@line_number}: {@problem.message}" }
}

pub fn parse(text: Str) -> List<Sample> {
  var samples = List<Sample>(), names = Set<Text>(), barcodes = Set<Text>()

  // Spreadsheets begin their files with a byte-order mark.
  for index, line in text.trim_prefix("\u{feff}").lines() {
    if line.is_blank() or line.starts_with("#") { continue }
    line_number = index + 1
    sample = parse_line(line) catch problem { fail BadLine { line_number, problem } }

    // Some disks take names that differ only in case for the same file.
    name = sample.name.lower_ascii()
    if name == unassigned { fail BadLine { line_number, problem: :reserved_name } }
    if not names.add(name) { fail BadLine { line_number, problem: :repeated_name } }
    if not barcodes.add(sample.barcode) { fail BadLine { line_number, problem: :repeated_barcode } }
    samples.push(sample)
  }

  samples
}

fn parse_line(line: Str) -> Sample {
  fields = line.split_in(separators).filter(field => not field.is_empty())
  [name, letters] = fields else fail Problem.not_two_fields
  if name.starts_with(".") or name.skip(0, name_bytes) < name.size { fail Problem.bad_name }

  barcode = letters.upper_ascii()
  indexes = barcode.split('+').list()
  if indexes.size > 2 or not indexes.all(index => is_index(index)) { fail Problem.bad_barcode }
  Sample { name, barcode }
}

fn is_index(letters: Str) -> Bool {
  not letters.is_empty() and letters.skip(0, bases) == letters.size
}
