// What each line of a plan means, as README.md has it. Only claims use this, to judge the parser.

type Tenths = Decimal(1)
type Thousandths = Decimal(3)

// Delays are in microseconds, and angles and tolerances in tenths of a degree.
pub spec type Statement =
  | device(name: [u8], output: Int, on_delay: Int, off_delay: Int)
  | pulse(name: [u8], on: Int, off: Int)
  | forbid(first: [u8], second: [u8])
  | tolerance(name: [u8], limit: Int)
  | band(slowest: Int, fastest: Int)
  | without(slowest: Int, fastest: Int, name: [u8])
  | speeds(lowest: Int, highest: Int, overlap: Int)

// This is none if there are no words, or they make no sense.
pub spec fn statement_in(words: [Str]) -> Statement? {
  match words {
    ["device", name, "output", output, "delay", delay] =>
      :device(name, try output.parse_digits(10), try micros(delay), try micros(delay))
    ["device", name, "output", output, "on-delay", on, "off-delay", off] =>
      :device(name, try output.parse_digits(10), try micros(on), try micros(off))
    ["pulse", name, on, off] => :pulse(name, try tenths(on), try tenths(off))
    ["forbid", first, second] => :forbid(first, second)
    ["tolerance", name, limit] => :tolerance(name, (try Tenths.read(limit)).units)
    ["band", slowest, fastest] | ["band", slowest, fastest, "without", _, ..] =>
      :band(try slowest.parse_digits(10), try fastest.parse_digits(10))
    ["speeds", lowest, highest, "overlap", overlap] => :speeds(
      try lowest.parse_digits(10),
      try highest.parse_digits(10),
      try overlap.parse_digits(10),
    )
    else => none
  }
}

pub spec fn micros(milliseconds: Str) -> Int? { (try Thousandths.read(milliseconds)).units }

pub spec fn tenths(degrees: Str) -> Int? {
  exact = (try Tenths.read(degrees)).units
  if exact == 3600 { 0 } else { exact }
}

// A conflict is the same whichever of its devices is named first.
pub spec fn is_same(a: Statement, b: Statement) -> Bool {
  a == b or (a is :forbid(first, second) and b == :forbid(second, first))
}

// A band line makes one more statement for each name after `without`.
pub spec fn says(words: [Str], statement: Statement) -> Bool {
  stated = statement_in(words) else return false
  is_same(statement, stated)
    or (stated is :band(slowest, fastest)
      and any i in 4..words.size { statement == :without(slowest, fastest, words[i]) })
}

// Unicode's line breaks: LF, VT, FF, CR, NEL, and the line and paragraph separators.
spec fn is_line_break(c: Char) -> Bool { c is '\n'..='\r' | '\u{85}' | '\u{2028}' | '\u{2029}' }

// Whether no editor would show part of the line's comment below it, where it could pass for a
// statement.
pub spec fn has_comment_on_one_line(line: Str) -> Bool {
  comment = line.cut('#').1 else return true
  every c in comment.trim_end().char_list() { not is_line_break(c) }
}
