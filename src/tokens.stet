// Splits a line into tokens: words, numbers and timestamps. The bytes between tokens are gaps. A
// token is never empty, and never has a newline in it.

// A set of a line's tokens fits in a u64. In a longer line, the last token is all that's left.
pub const max_tokens = 64

// Where a token is in its block.
pub data Span { start: u32, end: u32 }

pub inline fn Span.of(self, log: [u8]) -> [u8] { log[@start..@end] }

const gap = 0
const letter = 1
const digit = 2
const joiner = 4

// Names and paths are kept whole, as far as a dot. Bytes above ASCII count as letters.
const classes: List<u8> = List.filled_by(256, code => match u8(code) {
  '0'..='9' => digit
  'a'..='z' | 'A'..='Z' | 0x80..=0xff => letter
  '_' | '-' | '/' | '\\' => joiner
  else => gap
})

pub fn is_gap(byte: u8) -> Bool { classes[byte] == gap }

// Calls `visit` with the start and end of each token, and whether it's a plain word. Other tokens
// are expected to change from line to line. The line doesn't include its newline.
pub inline fn split(line: [u8], visit: fn(Int, Int, Bool)) {
  var at = 0, count = 0
  loop {
    while at < line.size and is_gap(line[at]) { at += 1 }
    if at == line.size { return }
    count += 1
    if count == max_tokens { return visit(at, line.size, false) }

    if value_end(line, at) is some(end) {
      visit(at, end, false)
      at = end + Int(line.get(end) == '/')  // The slash in 3/240 doesn't begin a path.
    } else {
      start = at
      var seen: u8 = 0
      while at < line.size and not is_gap(line[at]) {
        seen |= classes[line[at]]
        at += 1
      }

      visit(start, at, seen & digit == 0)
    }
  }
}

pub fn count_in(text: [u8]) -> Size {
  var count = 0
  split(text, (_, _, _) => { count += 1 })
  count
}

// Returns the end of the timestamp or the number that starts here, if one does.
pub inline fn value_end(line: [u8], start: Int) -> Int? {
  first_digit = start + Int(line[start] == '-')
  whole_end = digits_end(line, first_digit)
  if whole_end == first_digit { return none }

  rest = line[start..]
  if whole_end - start == 4 and has_date_and_time(rest) { return fraction_end(line, start + 19) }
  if whole_end - start == 2 and fits(rest, "00:00:00") { return fraction_end(line, start + 8) }
  end = fraction_end(line, whole_end)
  if may_follow_number(line[end..]) { end } else { none }
}

fn has_date_and_time(text: [u8]) -> Bool {
  fits(text, "0000-00-00T00:00:00") or fits(text, "0000-00-00 00:00:00")
}

// Whether the text starts with this picture, in which a 0 stands for any digit.
pub inline fn fits(text: [u8], picture: [u8]) -> Bool {
  if text.size < picture.size { return false }
  var all_fit = true
  for i, wanted in picture {
    all_fit &= if wanted == '0' { text[i].is_digit() } else { text[i] == wanted }
  }

  all_fit
}

inline fn digits_end(line: [u8], start: Int) -> Int {
  var at = start
  while at < line.size and line[at].is_digit() { at += 1 }
  at
}

inline fn fraction_end(line: [u8], point: Int) -> Int {
  if line.get(point) != '.' { return point }
  end = digits_end(line, point + 1)
  if end > point + 1 { end } else { point }
}

// A number can have a short unit, as 12ms has. But 12ab, 12x34 and 12_old are names.
inline fn may_follow_number(rest: [u8]) -> Bool {
  var looks_hex = true
  for i, byte in rest {
    if is_gap(byte) or byte == '/' { return i == 0 or not looks_hex }
    if classes[byte] != letter or i == 3 { return false }
    looks_hex &= byte is 'a'..='f'
  }

  rest.is_empty() or not looks_hex
}

// Values that are each followed by a newline, which no value has in it.
pub type Lines = List<u8>

pub fn add_line(edit lines: Lines, value: [u8]) {
  lines.extend(value)
  lines.push('\n')
}
