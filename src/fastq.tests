const whole = "@a 1:N:0:AC\nACGT\n+\n@III\n"

fn with_header(header: Str) -> Read {
  Read { header: header.bytes, bases: [], divider: [], qualities: [] }
}

test "a read is four lines" {
  text = "{whole}@b"
  (found, end) = try parse(text, false)
  expect found.header == "@a 1:N:0:AC".bytes and found.bases == "ACGT".bytes
  expect found.divider == "+".bytes and found.qualities == "@III".bytes
  expect end == whole.size
}

test "part of a read waits for the rest, and fails if there is no more" {
  part = whole[..each(1..whole.size - 1)]
  expect parse(part, false) is none
  expect parse(part, true) fails :cut_short | :unequal_lengths
}

test "blank lines, CR LF and a missing last line ending are accepted" {
  (found, end) = try parse("\r\n@a\r\nAC\r\n+a\r\nII", true)
  expect found.header == "@a".bytes and found.qualities == "II".bytes and end == 16
  expect parse("\n\n", true) is none
}

test "a read may have no bases" { expect parse("@a\n\n+\n\n", true) is some((_, 7)) }

test "each kind of malformed read is refused" {
  expect parse(">a\nAC\n", true) fails :bad_header
  expect parse([0x1f, 0x8b, 8], true) fails :compressed
  expect parse("@a\nAC\nGT\n+\n", true) fails :bad_divider
  expect parse("@a\nAC\n+\nIII\n", true) fails :unequal_lengths
  expect parse("@a\nAC\n+\n@ \n", true) fails :bad_character
  expect parse("@a\n@ \n+\nII\n", true) fails :bad_character
}

fn name_and_barcode(header: Str) -> (Text, Text) {
  found = with_header(header)
  (found.name().utf8_lossy(), found.barcode().utf8_lossy())
}

test name_and_barcode {
  "@m:1:2 1:N:0:ACGT"     => ("@m:1:2", "ACGT")
  "@m/1\t1:N:0:AC+GT x:y" => ("@m", "AC+GT")
  "@m/2  ACGT"            => ("@m", "ACGT")
  "@m:ACGT"               => ("@m:ACGT", "")
}

test "a second word that's a mark gives an empty barcode, however large its numbers" {
  numbers = each("1,1,14", "0,00,007", "1,2,{"9".repeat(30)}")
  expect name_and_barcode("@m split={numbers}{each("", " 1:N:0:ACGT")}") == ("@m", "")
}

test "a second word that's only like a mark is a barcode" {
  numbers = each("", "1,2", "1,2,", ",1,2", "1,2,3,4", "1,2,-3", "1,2,+3", "1,2,3x", "1,2,3.0")
  word = each("split={numbers}", "SPLIT=1,2,3", "resplit=1,2,3", "1,2,3")
  expect name_and_barcode("@m {word}") == ("@m", word)
}
