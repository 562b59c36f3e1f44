// Decodes a gzip file (RFC 1952): any number of members, and then any number of zeros.
import crc
import ./inflate { Inflater }

pub const magic: [u8] = [0x1f, 0x8b]

// How much input a step needs, unless less is left.
pub const lookahead = inflate.lookahead

pub table Damage | message: LogLine {
  cut_short      | "a member is cut short"
  undecodable    | "a member can't be decoded"
  wrong_checksum | "a member fails its checksum"
  wrong_length   | "a member has the wrong length"
  trailing_bytes | "something other than zeros follows the last member"
}

const deflate_method = 8
const fixed_header_bytes = 10
pub const trailer_bytes = 8

// The fields that a header may have after its fixed part, in their order.
table Field | flag: u8 {
  extra     | 4
  name      | 8
  comment   | 16
  checksum  | 2
}

const reserved_flags = 0xe0

// `flags` are those of the fields that are still to come, after `skipped` more bytes.
data Header { flags: u8, skipped: Size = 0, checksum: u32 }

// The checksum and the size are of the output so far. The format keeps just 32 bits of the size.
type Body { inflater: Inflater, checksum: u32 = 0, size: u32 = 0 }

type Place = between_members | header(Header) | body(Body) | padding

pub type Decoder { place: Place = :between_members }

pub fn Decoder.new() -> Decoder { Decoder {} }

// Whether each member so far is whole, and has passed its checks.
pub fn Decoder.may_end(self) -> Bool { @place is :between_members | :padding }

// Adds at most about 64 KiB to `out`, and returns how many bytes of the input it has finished with.
// It never goes past the end of a member. The input needs `lookahead` bytes, or all that are left.
pub fn Decoder.step(edit self, input: [u8], edit out: List<u8>) -> Size {
  // The only way out of a member is through its last block and both of its checks.
  claim if succeeds and @may_end() and not (old self).may_end() {
    (old @place) is :body(body)
      and body.inflater.is_done()
      and input.le32(0) == body.checksum
      and input.le32(4) == body.size
  }

  // Nothing but zeros is passed over outside a member.
  claim if succeeds and @may_end() and (old self).may_end() {
    every byte in input { byte == 0 }
  }

  if input.is_empty() { fail Damage.cut_short }

  match edit @place {
    :between_members if input[0] != 0 => {
      @place = :header(fixed_header(input))
      fixed_header_bytes
    }
    :between_members | :padding => {
      if input.any(byte => byte != 0) { fail Damage.trailing_bytes }
      @place = :padding
      input.size
    }
    :header(header) => {
      if header.step(input) is some(used) { return used }
      @place = :body(Body { inflater: Inflater() })
      0
    }
    :body(body) if not body.inflater.is_done() => body.step(input, edit out)
    :body(body) => {
      if input.size < trailer_bytes { fail Damage.cut_short }
      if input.load_le32(0) != body.checksum { fail Damage.wrong_checksum }
      if input.load_le32(4) != body.size { fail Damage.wrong_length }
      @place = :between_members
      trailer_bytes
    }
  }
}

fn fixed_header(input: [u8]) -> Header {
  if not magic.starts_with(input.first_items(magic.size)) { fail Damage.trailing_bytes }
  fixed = input.slice(0, fixed_header_bytes) else fail Damage.cut_short
  (method, flags) = (fixed[2], fixed[3])
  if method != deflate_method or flags & reserved_flags != 0 { fail Damage.undecodable }
  Header { flags, checksum: crc.crc32(0, fixed) }
}

// Returns how many bytes it has passed over, or none if the header has ended.
fn Header.step(edit self, input: [u8]) -> Size? {
  var used = min(@skipped, input.size)
  @skipped -= used
  if used == 0 {
    field = try Field.all.first_where(field => @flags & field.flag != 0)
    used = @pass(field, input)
  }

  @checksum = crc.crc32(@checksum, input[..used])
  used
}

fn Header.pass(edit self, field: Field, input: [u8]) -> Size {
  size = match field {
    :extra => {
      @skipped = input.le16(0) else fail Damage.cut_short
      2
    }
    :name | :comment => 1 + (input.find(0) else return input.size)
    :checksum => {
      stated = input.le16(0) else fail Damage.cut_short
      if stated != u16.wrap(@checksum) { fail Damage.wrong_checksum }
      2
    }
  }

  @flags &= ~field.flag
  size
}

fn Body.step(edit self, input: [u8], edit out: List<u8>) -> Size {
  had = out.size
  used = @inflater.step(input, edit out) catch problem {
    fail match problem {
      :cut_short => Damage.cut_short
      :undecodable => Damage.undecodable
    }
  }

  @checksum = crc.crc32(@checksum, out[had..])
  @size = @size +% u32.wrap(out.size - had)
  used
}

// Decodes a whole file that's in memory.
pub fn unpack(file: [u8]) -> List<u8> {
  var decoder = Decoder(), text = List<u8>(), at: Size = 0
  while at < file.size or not decoder.may_end() { at += decoder.step(file[at..], edit text) }
  text
}
