test "fields are separated by commas, tabs or spaces" {
  expect parse("\u{feff}# plate 1\r\nliver,ACGT\r\n\nlung-2\tacgg\n skin.b , AC+GT") == [
    Sample { name: "liver", barcode: "ACGT" },
    Sample { name: "lung-2", barcode: "ACGG" },
    Sample { name: "skin.b", barcode: "AC+GT" },
  ]
}

fn problem_with(line: Str) -> Problem? {
  _ = parse("liver ACGT\n{line}\n") catch bad {
    expect bad.line_number == 2
    return bad.problem
  }

  none
}

test problem_with {
  "lung CCCC"       => none
  "lung"            => :not_two_fields
  "lung CCCC GGGG"  => :not_two_fields
  "a/b CCCC"        => :bad_name
  ".lung CCCC"      => :bad_name
  "Unassigned CCCC" => :reserved_name
  "LIVER CCCC"      => :repeated_name
  "lung CCNC"       => :bad_barcode
  "lung +"          => :bad_barcode
  "lung ACGT+"      => :bad_barcode
  "lung acgt"       => :repeated_barcode
}

test "a barcode is accepted just when it's one index, or two with a + between them" {
  lengths = List.filled_by(each(1..=4), _ => each(0..=2))
  barcode = lengths.map(length => "GT"[..length]).join("+")
  is_valid = lengths.size <= 2 and not lengths.has(0)
  expect (problem_with("lung {barcode}") is none) == is_valid
}
