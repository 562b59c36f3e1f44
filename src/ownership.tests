import system { FakeDisk }
import ./gzip/stored
import ./model { Kinds, Style }

const output = "@a 1:N:0:AC split=3,1,60\nAC\n+\nII\n"

test "whatever a kill or a power cut leaves of a plain output is taken for one" {
  kept = output[..each(0..=output.size)]
  expect may_begin_plain(kept + each("", "\u{0}", "\u{0}\u{0}II\n"))
}

test "notes and unmarked reads aren't taken for a plain output" {
  expect not may_begin_plain(each("notes", "notes\n", "\n", "@a 1:N:0:AC\nAC\n+\nII\n"))
}

test "whatever a kill or a power cut leaves of a gzip output is taken for one" {
  packed = members.pack(output)
  kept = packed[..each(0..=packed.size)]
  expect may_begin_gzip(kept + List.filled(each(0, 1, 512), u8(0)))
}

test "another program's gzip file isn't taken for an output, even if its header ends in zeros" {
  zeros = [0x1f, 0x8b, 8] + List.filled(7, u8(0))
  expect not may_begin_gzip(stored.member(output, each(stored.plain_header, zeros)))
}

test "the first read that's expected of each file is the one that the model's begins with" (
  kinds: Kinds,
  style: Style,
) with Fs, Disk, FileInfo, FileControl = FakeDisk.new() {
  Fs.files["samples"] = copy model.sheet(style).bytes
  for mate in 1..=2 {
    Fs.files["r{mate}"] = copy model.input(kinds, mate, style).bytes
  }

  job = Job.open("samples", "r1", "r2", 1, :plain)
  for file, (_, text) in model.outputs(kinds, style) {
    wanted = text.lines().first_items(4).map(line => "{line}\n").join("")
    expect (first_read(job, file / 2, file % 2) else []) == wanted.bytes
  }
}
