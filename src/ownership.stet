// Decides whether a file that has an output's name is the split's own, by how it begins. A run may
// then cut it back or empty it, so a file of the user's has to be refused here.
import io
import ./ends { Damaged }
import ./job { Job }
import ./marks { Mark }
import ./members
import ./outputs
import ./pairs { Pairs, Position }

pub data IsInput { file: Text }

IsInput is Shown {
  fn text(self) -> LogLine {
    "{@file}: it's an input, and has an output's name. Move it out of the folder"
  }
}

const examined_bytes = 4096

// Fails if a file that has an output's name is an input, or doesn't begin as an output does.
pub fn check(job: Job, folder: io.Folder) uses files.read, Stdin {
  for bin, name in job.bins() {
    for mate in 0..2 {
      path = outputs.file_name(name, mate, job.output_format)
      file = folder.open(path) catch io.Error { reason: :missing, .. } { continue }
      stat = file.stat()
      if job.inputs.any(input => input.stat().is_same_file(stat)) {
        fail IsInput { file: file.name }
      }

      start = file.read_exact(0, min(stat.size, examined_bytes)) else fail file.error(:changed)
      is_own = if job.output_format is :gzip {
        may_begin_gzip(ends.without_line_ending(start))
      } else {
        may_begin_plain(start)
          or (start.size == stat.size and is_torn_header(start, job, bin, mate))
      }

      if not is_own { fail Damaged { file: file.name } }
    }
  }
}

// A kill may have cut the first header short, and a power cut may have left zeros from any place.
fn may_begin_plain(bytes: [u8]) -> Bool {
  (line, rest) = bytes.cut(0).0.cut('\n')
  if rest is none {
    line.is_empty() or line.starts_with("@")
  } else {
    marks.parse(line) is not none
  }
}

// Another program's member has more than zeros in these first bytes, wherever its header differs
// from ours.
const telling_bytes = 16

// The first member's header may have been cut short or zeroed in the same ways.
fn may_begin_gzip(bytes: [u8]) -> Bool {
  kept = members.header.common_prefix(bytes).size
  kept == members.header.size or bytes.first_items(telling_bytes)[kept..].all(byte => byte == 0)
}

// A first header that was torn, and that an editor has ended, looks like a line of the user's. Only
// the inputs can tell them apart.
fn is_torn_header(contents: [u8], job: Job, bin: Size, mate: Size) -> Bool {
  line = ends.without_line_ending(contents)
  may_begin_plain(line) and first_read(job, bin, mate)?.starts_with(line) == true
}

// Returns the read that one of a bin's files begins with, or none if the bin gets no pair.
fn first_read(job: Job, bin: Size, mate: Size) -> List<u8>? {
  var matcher = job.matcher()
  var input = Pairs(job.inputs, job.input_formats(), Position {})
  while input.fill() {
    while input.peek() is some(pair) {
      if (matcher.owner_of(pair.reads[0].barcode()) else job.samples.size) == bin {
        var written = List<u8>()
        mark = Mark { pair: pair.end.pairs, rank: 1, input_offset: pair.end.offsets[mate] }
        marks.add_read(edit written, pair.reads[mate], mark)
        return written
      }

      input.skip(pair.end)
    }
  }

  none
}
