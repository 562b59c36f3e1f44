// Reads a gzip input's text, from any offset in it. That takes unpacking the file from its start,
// so a run that reaches the end has checked every member, wherever it resumed.
import io
import streams
import ./fastq
import ./gzip/decoder { Damage, Decoder, lookahead }
import ./spans { Span }

pub data DamagedInput { file: Text, damage: Damage }

DamagedInput is Shown {
  fn text(self) -> LogLine { "{@file}: it's a damaged gzip file: {@damage.message}" }
}

// `text` has what's unpacked and not yet used. `unwanted` bytes have still to be dropped before it.
pub type Unpacker { decoder: Decoder, unwanted: Size, pub text: streams.Buffer }

pub fn Unpacker.new(offset: Size) -> Unpacker {
  Unpacker { decoder: Decoder(), unwanted: offset, text: streams.Buffer.starting_at(offset) }
}

// For claims: whether all that's been unpacked from the file with this name has agreed with `text`.
pub spec fn has_given(name: Str, text: [u8]) -> Bool {
  every Unpacker.fill(unpacker, file, _, wanted) returned _ {
    at = unpacker.text.position()
    given = unpacker.text.buffered()
    file.name != name
      or (at <= text.size and fastq.is_start_of(text[at..], given, given.size < wanted))
  }
}

// Unpacks until `wanted` bytes are buffered, or the file has ended and is whole. `file` has to
// begin at the file's start, and `span` takes in all that's read from it.
pub fn Unpacker.fill(edit self, edit file: io.Reader, edit span: Span, wanted: Size) {
  claim @text.position() == (old @text).position() and file.name == old file.name

  // The text never seems to end inside a member, or before the file does.
  claim if succeeds and @text.size() < wanted { @decoder.may_end() and file.buffered().is_empty() }

  var piece = List<u8>()
  while @text.size() < wanted {
    had = file.buffered().size
    has_ended = file.fill(lookahead) == 0
    span.add(file.buffered()[had..])
    if has_ended and @decoder.may_end() {
      if @unwanted > 0 { fail io.Error { path: file.name, reason: :changed } }
      return
    }

    piece.clear()
    used = @decoder.step(file.buffered(), edit piece) catch damage {
      fail DamagedInput { file: file.name, damage }
    }

    file.skip(used)
    dropped = min(@unwanted, piece.size)
    @unwanted -= dropped
    @text.push(piece[dropped..])
  }
}

// Fails if the file is damaged.
pub fn check(file: io.File) {
  var unpacker = Unpacker(0), reader = file.reader(), span = Span.empty_at(0)
  loop {
    unpacker.fill(edit reader, edit span, 1)
    if unpacker.text.is_empty() { return }
    unpacker.text.skip(unpacker.text.size())
  }
}
