// The ways in which a slot's numbers can be written. A format only reads a token that it would
// write again exactly, so 007, 7 and 7.0 each need their own.
part proofs/formats

import time
import ./tokens { Span }

// Small enough that the code for any difference between two values fits in an Int.
pub const max_value = (1 << 61) - 1

pub type Value = Int where -max_value <= it <= max_value

const max_digits = 18

pub type Digits = Int where 0 <= it <= max_digits

// What comes between a date and a time.
pub table Separator | byte: u8 {
  letter_t          | 'T'
  space             | ' '
}

// A value counts units of the last place, so 1.25 is 125, and 00:01:00.5 is 605.
pub type Format =
  // The whole part is padded with zeros to `width` digits.
  | decimal(width: Digits, places: Digits)
  | time_of_day(places: Digits)                      // 18:00:00.250
  | date_time(separator: Separator, places: Digits)  // 2027-01-05T18:00:00.250

pub const day_seconds = 86_400

// Dates count from 2000, which keeps nanoseconds in range until 2073.
const epoch_day = 10_957

// Returns the simplest format that reads this token, if any does.
pub fn Format.of(token: [u8]) -> Format? {
  (whole, fraction) = (token.strip_prefix("-") else token).cut('.')
  places = try Digits.of(fraction?.size else 0)
  format = if not whole.has(':') {
    Format.decimal(try Digits.of(if whole.starts_with("0") { whole.size } else { 1 }), places)
  } else if not whole.has('-') {
    Format.time_of_day(places)
  } else {
    Format.date_time(if whole.has('T') { :letter_t } else { :space }, places)
  }

  if format.read(token) is none { none } else { format }
}

// The number that stands for a format in an archive.
pub fn Format.id(self) -> Size {
  claim Format.from_id(result) == self

  match self {
    :decimal(width, places) => 32 * width + places
    :time_of_day(places) => 32 * 29 + places
    :date_time(:letter_t, places) => 32 * 30 + places
    :date_time(:space, places) => 32 * 31 + places
  }
}

pub fn Format.from_id(id: Int) -> Format? {
  places = try Digits.of(id % 32)
  match id / 32 {
    29 => :time_of_day(places)
    30 => :date_time(:letter_t, places)
    31 => :date_time(:space, places)
    else => :decimal(try Digits.of(id / 32), places)
  }
}

// The token that stands for a value, if the format has one.
pub spec fn Format.spelling(self, value: Int) -> [u8] {
  match self {
    :decimal(width, places) => decimal_text(value, width, places)
    :time_of_day(places) => time_text(value, places)
    :date_time(separator, places) => date_text(
      time.date_of_epoch_day(epoch_day + day_of(value, places))
    )
      + [separator.byte]
      + time_text(value, places)
  }
}

pub spec fn Format.can_spell(self, value: Int) -> Bool {
  match self {
    :decimal(_, _) => true
    :time_of_day(places) => day_of(value, places) == 0
    :date_time(_, places) => -719_528 <= epoch_day + day_of(value, places) <= 2_932_896
  }
}

pub fn Format.read(self, token: [u8]) -> Value? {
  claim if result is some(value) { @can_spell(value) and @spelling(value) == token }
  claim if result is some(value) { written(self, value) == token }

  match self {
    :decimal(width, places) => read_decimal(token, width, places)
    :time_of_day(places) => read_time(token, 0, places)
    :date_time(separator, places) => {
      if not tokens.fits(token, "0000-00-00") or token.get(10) != separator.byte { return none }
      date = try time.Date.of(100 * pair(token, 0) + pair(token, 2), pair(token, 5), pair(token, 8))
      proof time.epoch_day_round_trip(date)
      prove token[..10] == date_text(date)
      read_time(token[11..], date.day_number() - epoch_day, places)
    }
  }
}

// Returns false if the value has no such form.
pub fn Format.write(self, value: Value, edit out: List<u8>) -> Bool {
  require out.size <= 1 << 32

  claim never panics
  claim out.size <= old out.size + 255
  claim result == @can_spell(value)
  claim if result { out == old out + @spelling(value) }

  match self {
    :decimal(width, places) => write_decimal(value, width, places, edit out)
    :time_of_day(places) => {
      (seconds, fraction) = split_fraction(value, places)
      if not 0 <= seconds < day_seconds { return false }
      write_time(seconds, fraction, places, edit out)
    }
    :date_time(separator, places) => {
      (seconds, fraction) = split_fraction(value, places)
      day = time.DayNumber.of(epoch_day + seconds.floor_div(day_seconds)) else return false
      write_date(time.Date.from_day_number(day), edit out)
      out.push(separator.byte)
      write_time(seconds.floor_mod(day_seconds), fraction, places, edit out)
    }
  }

  true
}

fn written(format: Format, value: Value) -> List<u8>? {
  claim if format.can_spell(value) { result is some(text) and text == format.spelling(value) }

  var token = List<u8>()
  if format.write(value, edit token) { token } else { none }
}

fn read_decimal(token: [u8], width: Digits, places: Digits) -> Value? {
  claim if result is some(read) { decimal_text(read, width, places) == token }

  is_negative = token.first() == '-'
  digits = token[Int(is_negative)..]
  whole_size = digits.size - places - Int(places > 0)
  if whole_size < max(width, 1) or whole_size + places > max_digits { return none }
  if whole_size > max(width, 1) and digits[0] == '0' { return none }

  var value = try digits[..whole_size].parse_digits(10)
  proof digits_are_padded(digits[..whole_size], width)
  if places > 0 {
    if digits[whole_size] != '.' { return none }
    fraction = try digits[whole_size + 1..].parse_digits(10)
    proof fraction_is_split_off(value, digits[whole_size + 1..], places)
    value = value * powers_of_ten[places] + fraction
  }

  if not is_negative { value } else if value > 0 { -value } else { none }
}

fn write_decimal(value: Value, width: Digits, places: Digits, edit out: List<u8>) {
  claim out == old out + decimal_text(value, width, places)

  if value < 0 { out.push('-') }
  if places == 0 { return write_padded(value.abs(), width, edit out) }
  (whole, fraction) = split_fraction(value.abs(), places)
  write_padded(whole, width, edit out)
  write_fraction(fraction, places, edit out)
}

// A leap second has no value of its own, so it's kept as a literal.
fn read_time(token: [u8], day: Int, places: Digits) -> Value? {
  claim if result is some(value) {
    day_of(value, places) == day and time_text(value, places) == token
  }

  if token.size != 8 + Int(places > 0) + places or not tokens.fits(token, "00:00:00") {
    return none
  }

  (hour, minute, second) = (pair(token, 0), pair(token, 3), pair(token, 6))
  if hour > 23 or minute > 59 or second > 59 { return none }
  seconds = day * day_seconds + hour * 3600 + minute * 60 + second
  proof clock_is_split_off(day, hour, minute, second)
  prove token[..8] == clock_text(seconds.floor_mod(day_seconds))
  if places == 0 { return Value.of(seconds) }
  if token[8] != '.' { return none }
  fraction = try token[9..].parse_digits(10)
  proof fraction_is_split_off(seconds, token[9..], places)
  Value.of(i128(seconds) * powers_of_ten[places] + fraction)
}

// Reads two digits.
inline fn pair(token: [u8], at: Int) -> Int { 10 * Int(token[at] - '0') + Int(token[at + 1] - '0') }

inline fn write_pair(number: Int, edit text: [u8], at: Int) {
  text[at] = u8(number / 10) + '0'
  text[at + 1] = u8(number % 10) + '0'
}

inline fn write_date(date: time.Date, edit out: List<u8>) {
  claim out == old out + date_text(date)

  var text = [u8('-'); 10]
  write_pair(date.year / 100, edit text, 0)
  write_pair(date.year % 100, edit text, 2)
  write_pair(date.month, edit text, 5)
  write_pair(date.day, edit text, 8)
  out.extend(text)
}

inline fn write_time(seconds: Int, fraction: Int, places: Digits, edit out: List<u8>) {
  proved require 0 <= seconds < day_seconds, fraction >= 0
  claim out == old out + clock_text(seconds) + fraction_text(fraction, places)

  var text = [u8(':'); 8]
  write_pair(seconds / 3600, edit text, 0)
  write_pair(seconds / 60 % 60, edit text, 3)
  write_pair(seconds % 60, edit text, 6)
  out.extend(text)
  if places > 0 { write_fraction(fraction, places, edit out) }
}

inline fn split_fraction(value: Int, places: Digits) -> (Int, Int) {
  (value.floor_div(powers_of_ten[places]), value.floor_mod(powers_of_ten[places]))
}

inline fn write_fraction(fraction: Int, places: Digits, edit out: List<u8>) {
  out.push('.')
  write_padded(fraction, places, edit out)
}

const powers_of_ten: List<Int> = List.filled_by(max_digits + 1, n => 10.pow(n))

inline fn write_padded(number: Int, width: Digits, edit out: List<u8>) {
  proved require number >= 0
  claim out == old out + zero_padded(number, width)
  claim out.size <= old out.size + 100

  for place in reverse 1..width {
    invariant out == old out + repeated_byte('0', width - place)
    invariant place >= width or decimal(number).size <= place

    proof digit_count(number, place)
    if number >= powers_of_ten[place] { break }
    out.push('0')
  }

  out.extend_number(number, 10)
}

const sample_size = 32

// Returns the format that reads the most of an even sample, if that's over half of it.
pub fn choose_format(log: [u8], values: [Span]) -> Format? {
  count = min(values.size, sample_size)
  sample = List.filled_by(count, i => values[i * values.size / count].of(log))
  var tried = List<Format>(), best: Format? = none, best_count = count / 2
  for token in sample {
    format = Format.of(token) else continue
    if tried.has(format) { continue }
    tried.push(format)
    read_count = sample.count(other => format.read(other) is not none)
    if read_count > best_count { (best, best_count) = (format, read_count) }
    if read_count == count { break }
  }

  best
}
