// Tells an input that was only touched, as by ln, mv, chmod or cp -p, from one that was edited and
// kept its size and its modification time.
import file_details
import io
import json { Json }
import ./job { Format, Job }
import ./spans { Span }

// What a split has read of one input. Each run adds a span, which begins where that run resumed, so
// no run has to read from the start to carry on a hash. The spans may overlap, since a kill loses
// some of what was read. While the input has this stamp, it's known to match them all.
//
// A gzip input's spans are of its compressed bytes. Each run reads it from its start, so they all
// begin there. A new one mustn't replace the old, which is what the earlier outputs came from.
pub data History { stamp: Text, spans: List<Span> = [] }

pub History is Json { is_saved = true }

// R1's and R2's.
pub type Histories = [History; 2]

// This changes whenever a file is written or replaced, but also when it's only touched.
fn stamp_of(file: io.File) -> Text {
  metadata = file_details.metadata_of(file)
  "inode={metadata.inode} changed={metadata.changed}"
}

// Call this before the inputs are read.
pub fn begin(job: Job) -> Histories {
  [History { stamp: stamp_of(job.inputs[0]) }, History { stamp: stamp_of(job.inputs[1]) }]
}

pub fn encode(histories: Histories) -> Text { "{json.encode(histories)}\n" }

pub fn decode(line: [u8]) -> Histories? { json.try_decode<Histories>(try line.utf8()) }

// Forgets the spans that begin at this offset or later, once no output has anything from there.
fn History.rewind(edit self, offset: Size) { @spans.retain(span => span.start < offset) }

// Adds what the current run has read so far.
pub fn History.followed_by(self, span: Span) -> History {
  History { stamp: @stamp, spans: @spans + [span] }
}

// Whether each of an input's first `size` bytes is in a span.
spec fn are_hashed(spans: [Span], size: Int) -> Bool {
  every at in 0..size {
    any span in spans { span.start <= at < span.end }
  }
}

fn History.covers(self, size: Size) -> Bool {
  claim if result { are_hashed(@spans, size) }

  var reached: Size = 0
  for span in @spans {
    invariant are_hashed(@spans, reached)

    if span.start <= reached { reached = max(reached, span.end) }
  }

  reached >= size
}

// What has happened to an input, from the best to the worst. It's `unknown` if something has, and
// an earlier version split some of its bytes without hashing them.
pub table Verdict | is_same: Bool {
  untouched       | true
  touched         | true
  unknown         | false
  edited          | false
}

fn worse(a: Verdict, b: Verdict) -> Verdict {
  if Int(a) < Int(b) { b } else { a }
}

// Judges a file whose first `split_bytes` are in the outputs. It's read only if its stamp is new.
fn History.check(edit self, file: io.File, split_bytes: Size) -> Verdict {
  claim @spans == old @spans
  claim if succeeds {
    last stamp_of returned seen and (result is :untouched) == (seen == old @stamp)
  }

  claim if succeeds and result is :untouched { Span.is_in never called }

  // A new stamp is accepted only if every byte that was split has been found as it was.
  claim @stamp == old @stamp or (succeeds and result is :touched)
  claim before stamp_of(_) { Span.is_in never called }
  claim if succeeds and result is :touched {
    are_hashed(@spans, split_bytes) and every span in @spans { Span.is_in(span, _) returned true }
  }

  claim if succeeds and result is :edited { Span.is_in returned false }

  stamp = stamp_of(file)  // This comes first, so an edit during the reading outdates it.
  if stamp == @stamp { return :untouched }
  for span in @spans {
    if not span.is_in(file) { return :edited }
  }

  if not @covers(split_bytes) { return :unknown }
  @stamp = stamp
  :touched
}

// Whether a later reading of the file, which gave this span, met the bytes that were split.
pub fn History.agrees_with(self, span: Span, file: io.File) -> Bool {
  var both = @followed_by(span)
  both.check(file, span.end).is_same
}

// Judges the inputs of a split that's about to resume from these offsets.
pub fn check_up_to(edit histories: Histories, job: Job, offsets: [Size; 2]) -> Verdict {
  var verdict = Verdict.untouched
  for mate in 0..2 {
    found = histories[mate].resume(job.inputs[mate], job.input_formats()[mate], offsets[mate])
    verdict = worse(verdict, found)
  }

  verdict
}

fn History.resume(edit self, file: io.File, format: Format, offset: Size) -> Verdict {
  @rewind(offset)
  if format is :gzip and @spans.max_by(span => span.end) is some(longest) {
    // The offset counts unpacked bytes, which all came from this span. Once the file has matched
    // the others too, they add nothing.
    verdict = @check(file, longest.end)
    @spans = [longest]
    return verdict
  }

  @check(file, offset)
}

// An input that's touched during a pass may have been edited behind it, so it gets another. But one
// that's touched all the time mustn't keep a run from ending.
const max_passes = 3

// Judges the inputs of a split that has read them all, or the files that have replaced them since.
pub fn check_whole(edit histories: Histories, job: Job) -> Verdict {
  for _ in 0..max_passes {
    var verdict = Verdict.untouched
    for mate in 0..2 {
      replacement = job.replacement(mate)
      file = if replacement is some(other) { other } else { job.inputs[mate] }
      job.check_fingerprint(mate, file)
      verdict = worse(verdict, histories[mate].check(file, job.fingerprints[mate].size))
    }

    if verdict is not :touched { return verdict }
  }

  :touched
}
