// Each of these compares a quick way with `Format`, which is the plain one.

fn plain_token(format: Format, value: Value) -> List<u8> {
  var token = List<u8>()
  expect format.write(value, edit token)
  token
}

fn word_at(bytes: [u8], at: Int) -> u64 { concat([bytes, "                "]).load_le64(at) }

// These use the last lane, with zeros in the others.
fn last_lane<T: Plain>(zero: T, item: T) -> [T; lanes] {
  var row = [zero; lanes]
  row[lanes - 1] = item
  row
}

fn Decimal.read(self, word: u64) -> (Int, Int) {
  words = last_lane(u64(0), word)
  (values, sizes) = if @places == 0 { @read_whole(words) } else { @read_fraction(words) }
  (values[lanes - 1], sizes[lanes - 1])
}

fn Decimal.write(self, value: Int) -> (u64, Int) {
  values = last_lane(0, value)
  (words, sizes) = if @places == 0 { @write_whole(values) } else { @write_fraction(values) }
  (words[lanes - 1], sizes[lanes - 1])
}

test "a decimal is read and written just if it fits in a word" (number: i32, shift: u8) {
  (width, places) = (each(0, 1, 2, 5, 8), each(0, 1, 3, 6))
  decimal = Decimal.of(width, places) else return
  for value in [Int(number) >> (shift % 32), 10.pow(shift % 10), 10.pow(shift % 10) - 1] {
    token = plain_token(:decimal(width, places), value)
    size = if value >= 0 and token.size <= 8 { token.size } else { 0 }
    (word, written_size) = decimal.write(value)
    expect word.le_bytes()[..written_size] == token[..size]
    if size > 0 { expect decimal.read(word_at(token, 0)) == (value, size) }
  }
}

test "whatever is read is a token that the format reads" {
  (width, places) = (each(1, 2), each(0..=2))
  decimal = Decimal.of(width, places) else panic("it's short")
  start = each("", "123", "12345")
  var candidates: List<Text> = [start]
  for _ in 0..4 {
    candidates = candidates.flat_map(text => ["0", "9", ".", ":", "/"].map(next => text + next))
    for text in candidates {
      (value, size) = decimal.read(word_at(text, 0))
      if size > 0 {
        expect Format.decimal(width, places).read(text.bytes[..size]) == value
      }
    }
  }
}

fn Day.token(self, value: Int) -> List<u8> {
  (clocks, fractions, sizes) = @write(last_lane(0, value))
  words = [clocks[lanes - 1].le_bytes(), fractions[lanes - 1].le_bytes()]
  copy concat([@date[..@date_size], words[0], words[1]])[..sizes[lanes - 1]]
}

fn Day.read_token(self, token: [u8]) -> Int? {
  (clock, fraction) = (word_at(token, @date_size), word_at(token, @date_size + 8))
  (values, sizes) = @read(last_lane(u64(0), clock), last_lane(u64(0), fraction))
  if sizes[lanes - 1] == token.size { values[lanes - 1] } else { none }
}

test "a timestamp is read and written as its format does" (
  seconds: i32,
  units: u32,
  places: Places,
) {
  format = each(Format.time_of_day(places), :date_time(:space, places))
  whole = if format is :time_of_day(_) { Int(seconds).floor_mod(86_400) } else { Int(seconds) }
  value = whole * 10.pow(places) + each(Int(units) % 10.pow(places), 10.pow(places) - 1)
  day = Day.of(format, value) else panic("it's in range")
  token = plain_token(format, value)
  expect day.has(value) and day.token(value) == token and day.read_token(token) == value
}

test "every second of a day is written" {
  day = Day.of(:time_of_day(6), 0) else panic("it's in range")
  for first in 0..86_400 by lanes {
    var values = [0; lanes]
    for k in 0..lanes { values[k] = (first + k) * 1_000_000 + 999_999 }
    (clocks, fractions, sizes) = day.write(values)
    expect day.read(clocks, fractions) == (values, sizes) and sizes == [15; lanes]
  }

  expect not day.has(each(-1, 86_400_000_000))
}

test "a time with one byte changed is read as its format reads it" {
  var token = copy "23:59:50.25".bytes
  token[each(0..token.size)] = "01469 /:.\u{7f}".bytes[each(0..10)]
  day = Day.of(:time_of_day(2), 0) else panic("it's in range")
  expect day.read_token(token) == Format.time_of_day(2).read(token)
}

// Each half of a word's digits is worked out by itself, so this gives each half every value, with
// another in each lane.
test "every four digits are written and read, in both halves of a word" {
  decimal = Decimal { width: 8, places: 0 }
  (times, plus) = each((10_000, 0), (10_000, 9999), (10_001, 0))
  for first in 0..10_000 by lanes {
    var values = [0; lanes]
    for k in 0..lanes { values[k] = times * (first + k) + plus }
    (words, sizes) = decimal.write_whole(values)
    for k in 0..lanes { expect words[k].le_bytes() == values[k].zero_pad(8).bytes }
    expect sizes == [8; lanes] and decimal.read_whole(words) == (values, sizes)
  }
}

test "in every short format, a decimal with any byte changed is only read as its format reads it" {
  (width, places) = (each(0..=8), each(0..=6))
  (decimal, format) = (Decimal.of(width, places) else return, Format.decimal(width, places))
  for cut in 0..=8 {
    number = 90_817_263 / 10.pow(cut)
    token = plain_token(format, number)
    (word, size) = decimal.write(number)
    expect word.le_bytes()[..size] == token[..if token.size <= 8 { token.size } else { 0 }]
    if size == 0 { continue }
    expect decimal.read(word_at(token, 0)) == (number, size)

    for at in 0..8 {
      var changed = word_at(token, 0).le_bytes()
      for byte in 0..256 {
        changed[at] = u8(byte)
        (value, end) = decimal.read(changed.load_le64(0))
        if end > 0 { expect format.read(changed[..end]) == value }
      }
    }
  }
}

test "at every precision, both ends of every second are written as the format writes them" {
  places = each(0..=6)
  (format, unit) = (Format.time_of_day(places), 10.pow(places))
  day = Day.of(format, 0) else panic("it's in range")
  for first in 0..86_400 by lanes / 2 {
    var values = [0; lanes]
    for k in 0..lanes { values[k] = (first + k / 2) * unit + k % 2 * (unit - 1) }
    (clocks, fractions, sizes) = day.write(values)
    expect day.read(clocks, fractions) == (values, sizes)
    for k, value in values {
      token = concat([clocks[k].le_bytes(), fractions[k].le_bytes()])
      expect token[..sizes[k]] == plain_token(format, value)
    }
  }
}

test "at every precision, a time with any byte changed is read as its format reads it" {
  places = each(0..=6)
  format = Format.time_of_day(places)
  day = Day.of(format, 0) else panic("it's in range")
  var token = plain_token(format, each(0, 86_400 * 10.pow(places) - 1))
  at = each(0..token.size)
  for byte in 0..256 {
    token[at] = u8(byte)
    expect day.read_token(token) == format.read(token)
  }
}
