import system { FakeDisk }

with Fs, Disk, FileInfo, FileControl = FakeDisk.new()

fn is_in(span: Span, text: Str) -> Bool {
  Fs.files["input"] = copy text.bytes
  span.is_in(io.open("input"))
}

const middle = Span { start: 2, end: 5, hash: crc.crc64(0, "cde") }

test "a span notices a change of any of its own bytes, and of no others" {
  text = "abcdefg"
  at = each(0..text.size)
  expect is_in(middle, text)
  expect is_in(middle, "{text[..at]}X{text[at + 1..]}") == (at < 2 or at >= 5)
}

test "a file that ends too soon gives no answer" {
  expect is_in(middle, each("", "abcd")) fails io.Error { reason: :changed, .. }
}
