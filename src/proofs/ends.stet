// Why the last lines of a file that was cut anywhere show its last whole read.
part of ends

// Where the whole lines of `text` end, if the last `dropped` of them are left out.
spec fn lines_end(text: [u8], dropped: Int) -> Int {
  decreases dropped
  claim 0 <= result <= text.size

  limit = if dropped <= 0 { text.size } else { max(lines_end(text, dropped - 1) - 1, 0) }
  if text[..limit].find_last('\n') is some(at) { at + 1 } else { 0 }
}

// The whole line that has `later` others after it, without its ending.
spec fn line_from_end(text: [u8], later: Int) -> [u8] {
  before_ending = text[..max(lines_end(text, later) - 1, 0)]
  before_ending[min(lines_end(text, later + 1), before_ending.size)..]
}

proof fn lines_end_falls(text: [u8], fewer: Int, more: Int) {
  about lines_end(text, fewer), lines_end(text, more)

  decreases more

  claim if 0 <= fewer <= more { lines_end(text, more) <= lines_end(text, fewer) }

  if 0 <= fewer < more { lines_end_falls(text, fewer, more - 1) }
}

// A text, and an end in it that has `torn` whole lines after it.
spec data Ending { text: List<u8>, end: End, torn: Int }

// Whether the end is just after a read, and too few lines follow it for another.
spec fn Ending.is_right(self) -> Bool {
  0 <= @torn <= 3
    and @end.size == lines_end(@text, @torn)
    and if @end.size == 0 {
      @end == empty
    } else {
      lines_end(@text, @torn + 3) > 0
        and marks.is_header_with(line_from_end(@text, @torn + 3), @end.mark)
        and line_from_end(@text, @torn + 1) == "+".bytes
        and line_from_end(@text, @torn).size == line_from_end(@text, @torn + 2).size
        and not line_from_end(@text, @torn).has('\r')
        and every later in @torn..@torn + 3 { not marks.may_be_header(line_from_end(@text, later)) }
    }
}

spec fn Ending.has_window(self, bytes: [u8], start: Int) -> Bool {
  @is_right() and 0 <= start <= @text.size and @text[start..] == bytes
}

spec fn line_count(text: [u8]) -> Int { text.count(byte => byte == '\n') }

spec fn is_whole(text: [u8]) -> Bool { text.size == 0 or text[text.size - 1] == '\n' }

proof fn after_byte(text: [u8], byte: u8, dropped: Int) {
  require dropped >= 0
  decreases dropped
  claim lines_end(text + [byte], dropped + if byte == '\n' { 1 } else { 0 })
    == lines_end(text, dropped)

  if dropped > 0 { after_byte(text, byte, dropped - 1) }
}

proof fn after_more(text: [u8], more: [u8], dropped: Int) {
  require dropped >= 0
  decreases more.size
  claim lines_end(text + more, dropped + line_count(more)) == lines_end(text, dropped)

  if more.last() is some(byte) {
    rest = more[..more.size - 1]
    after_more(text, rest, dropped)
    after_byte(text + rest, byte, dropped + line_count(rest))
  }
}

proof fn lines_stay(text: [u8], more: [u8], later: Int) {
  require later >= 0
  claim lines_end(text + more, later + line_count(more)) == lines_end(text, later)
  claim line_from_end(text + more, later + line_count(more)) == line_from_end(text, later)

  after_more(text, more, later)
}

// `line` is found, whatever comes after it.
proof fn line_is_found(before: [u8], line: [u8], later: [u8]) {
  require is_whole(before), not line.has('\n')
  claim line_from_end(before + line + ['\n'] + later, line_count(later)) == line
  claim lines_end(before + line + ['\n'] + later, line_count(later)) == before.size + line.size + 1

  lines_stay(before + line + ['\n'], later, 0)
}

proof fn read_is_found(before: [u8], original: Read, end: End, torn: [u8]) {
  spec whole = before + marks.marked(original, end.mark.pair, end.mark.rank, end.mark.input_offset)

  require is_whole(before), original.is_well_formed(), line_count(torn) <= 3, end.size == whole.size

  claim Ending { text: whole + torn, end, torn: line_count(torn) }.is_right()

  // The mark has no LF, so the marked header is still one line.
  marks.has_four_lines(original, end.mark.pair, end.mark.rank, end.mark.input_offset)
  header = original.header + marks.spelled(end.mark.pair, end.mark.rank, end.mark.input_offset)
  (bases, divider, qualities) = (original.bases, "+".bytes, original.qualities)
  one = before + header + ['\n']
  two = one + bases + ['\n']
  three = two + divider + ['\n']
  last_one = qualities + ['\n'] + torn
  last_two = divider + ['\n'] + last_one
  prove line_count(last_two) == line_count(torn) + 2

  line_is_found(three, qualities, torn)  // Going back, the read's lines are met in this order.
  line_is_found(two, divider, last_one)  // It begins with +.
  line_is_found(one, bases, last_two)  // Like the qualities, it has no space.
  line_is_found(before, header, bases + ['\n'] + last_two)  // So this is the first with a mark.
}

proof fn text_is_whole(plan: Plan, bin: Int, mate: Int, n: Int) {
  require 0 <= mate < 2, 0 <= n <= plan.pairs.size
  decreases n
  claim is_whole(plan.text(bin, mate, n))

  if n > 0 { text_is_whole(plan, bin, mate, n - 1) }
}

// What follows the last whole read is less than a read, so it has at most three lines.
proof fn torn_part_is_short(output: Output, limit: Size, n: Int) {
  spec text = output.plan.text(output.bin, output.mate, n)

  require output.is_sound(), 0 <= n <= output.plan.pairs.size
  decreases n

  claim line_count(text[output.last_end(limit, n).size..min(limit, text.size)]) <= 3

  if n > 0 {
    torn_part_is_short(output, limit, n - 1)
    earlier = output.plan.text(output.bin, output.mate, n - 1)
    size = output.last_end(limit, n).size
    if output.plan.bin_of[n - 1] == output.bin and limit < text.size {
      if limit >= earlier.size {
        holds_all_or_fewer(output, limit, n - 1)
        pair = output.plan.pairs[n - 1]
        rank = output.plan.share(output.bin, n)
        record = marks.marked(pair.reads[output.mate], n, rank, pair.end.offsets[output.mate])
        marks.has_four_lines(pair.reads[output.mate], n, rank, pair.end.offsets[output.mate])
        prove text[size..limit] == record[..limit - size]
        prove record[record.size - 1] == '\n'
        prove line_count(record[limit - size..]) >= 1
      }
    }
  }
}

spec fn Output.ending(self, limit: Size) -> Ending {
  require @is_sound(), limit <= @size

  end = @last_end(limit, @plan.pairs.size)
  text = @contents()[..limit]
  Ending { text, end, torn: line_count(text[end.size..]) }
}

proof fn ending_is_right(output: Output, limit: Size) {
  require output.is_sound(), limit <= output.size
  claim output.ending(limit).is_right()

  (plan, bin, mate) = (output.plan, output.bin, output.mate)
  Ending { text, end, torn: _ } = output.ending(limit)
  n = end.mark.pair
  torn = text[end.size..]
  torn_part_is_short(output, limit, plan.pairs.size)
  prove torn == plan.text(bin, mate, plan.pairs.size)[end.size..limit]
  text_grows(plan, bin, mate, n, plan.pairs.size)
  if n == 0 {
    after_more([], torn, 0)
  } else {
    text_is_whole(plan, bin, mate, n - 1)
    read_is_found(plan.text(bin, mate, n - 1), plan.pairs[n - 1].reads[mate], end, torn)
  }
}

// The last end counts all of the bin's share of the first `n` pairs, or fewer if they don't fit.
pub proof fn holds_all_or_fewer(output: Output, limit: Size, n: Int) {
  spec end = output.last_end(limit, n)
  spec size = output.plan.text(output.bin, output.mate, n).size

  require 0 <= n <= output.plan.pairs.size
  decreases n

  claim end.mark.rank <= output.plan.share(output.bin, n)
  claim (end.mark.rank == output.plan.share(output.bin, n)) == (size <= limit)
  claim if size <= limit { end.size == size }

  if n > 0 { holds_all_or_fewer(output, limit, n - 1) }
}

pub proof fn can_rewind_further(output: Output, n: Int, fewer: Int) {
  spec end = output.last_end(output.size, n)

  require 0 <= fewer <= n

  claim output.can_rewind(end, fewer)
}

pub proof fn fitting_read_is_reached(output: Output, limit: Size, pair: Int, n: Int) {
  require 1 <= pair <= min(n, output.plan.pairs.size), output.plan.bin_of[pair - 1] == output.bin
  require output.plan.text(output.bin, output.mate, pair).size <= limit
  decreases n
  claim output.last_end(limit, n).mark.pair >= pair

  if pair < n { fitting_read_is_reached(output, limit, pair, n - 1) }
}

spec fn Output.last_pair(self, limit: Size) -> Int { @last_end(limit, @plan.pairs.size).mark.pair }

// If the last read within `limit` is early enough, and one more byte brings in a later pair's or
// is past `top`, then it's the last that's early enough.
proof fn boundary_is_last(output: Output, top: End, limit: Size, pair: Size) {
  spec total = output.plan.pairs.size

  require output.can_rewind(top, pair), limit <= top.size
  require limit == 0 or output.last_pair(limit) <= pair
  require limit == top.size or output.last_pair(limit + 1) > pair

  claim output.last_end(limit, total) == output.last_end(output.size, pair)

  (plan, bin, mate) = (output.plan, output.bin, output.mate)
  found = output.last_end(limit, total).mark.pair
  wanted = output.last_end(output.size, pair).mark.pair
  if found > 0 { fitting_read_is_reached(output, output.size, found, pair) }

  if wanted > 0 {
    if limit == top.size {
      fitting_read_is_reached(output, output.size, wanted, max(top.mark.pair, pair))
      text_grows(plan, bin, mate, wanted, top.mark.pair)
    } else {
      next = output.last_end(limit + 1, total).mark.pair
      text_grows(plan, bin, mate, wanted, next - 1)
    }

    fitting_read_is_reached(output, limit, wanted, total)
  }
}
