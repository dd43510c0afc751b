// The ways in which a slot's numbers can be written. A format only reads a token that it would
// write again exactly, so 007, 7 and 7.0 each need their own.

// Small enough that the code for any difference between two values fits in an Int.
pub const max_value = (1 << 61) - 1

pub type Value = Int where -max_value <= it <= max_value

const max_digits = 18

pub type Digits = Int where 0 <= it <= max_digits

// The value counts units of the last place, so 1.25 is 125. The whole part is padded with zeros to
// `width` digits.
pub type Format = | decimal(width: Digits, places: Digits)

// Returns the simplest format that reads this token, if any does.
pub fn Format.of(token: [u8]) -> Format? {
  (whole, fraction) = (token.strip_prefix("-") else token).cut('.')
  width = try Digits.of(if whole.starts_with("0") { whole.size } else { 1 })
  format = Format.decimal(width, try Digits.of(fraction?.size else 0))
  if format.read(token) is none { none } else { format }
}

// The number that stands for a format in an archive.
pub fn Format.id(self) -> Size {
  claim Format.from_id(result) == self

  match self {
    :decimal(width, places) => 32 * places + width
  }
}

pub fn Format.from_id(id: Int) -> Format? {
  :decimal(try Digits.of(id % 32), try Digits.of(id / 32))
}

pub fn Format.read(self, token: [u8]) -> Value? {
  tested claim if result is some(value) { written(self, value) == token }

  match self {
    :decimal(width, places) => read_decimal(token, width, places)
  }
}

// Returns false if the value has no such form.
pub fn Format.write(self, value: Value, edit out: List<u8>) -> Bool {
  match self {
    :decimal(width, places) => write_decimal(value, width, places, edit out)
  }

  true
}

fn written(format: Format, value: Value) -> List<u8>? {
  var token = List<u8>()
  if format.write(value, edit token) { token } else { none }
}

fn read_decimal(token: [u8], width: Digits, places: Digits) -> Value? {
  is_negative = token.first() == '-'
  digits = token[Int(is_negative)..]
  whole_size = digits.size - places - Int(places > 0)
  if whole_size < max(width, 1) or whole_size + places > max_digits { return none }
  if whole_size > max(width, 1) and digits[0] == '0' { return none }

  var value = try digits[..whole_size].parse_digits(10)
  if places > 0 {
    if digits[whole_size] != '.' { return none }
    value = value * powers_of_ten[places] + try digits[whole_size + 1..].parse_digits(10)
  }

  if not is_negative { value } else if value > 0 { -value } else { none }
}

fn write_decimal(value: Value, width: Digits, places: Digits, edit out: List<u8>) {
  if value < 0 { out.push('-') }
  if places == 0 { return write_padded(value.abs(), width, edit out) }
  write_padded(value.abs() / powers_of_ten[places], width, edit out)
  out.push('.')
  write_padded(value.abs() % powers_of_ten[places], places, edit out)
}

const powers_of_ten: List<Int> = List.filled_by(max_digits + 1, n => 10.pow(n))

inline fn write_padded(number: Int, width: Digits, edit out: List<u8>) {
  for place in reverse 1..width {
    if number >= powers_of_ten[place] { break }
    out.push('0')
  }

  out.extend_number(number, 10)
}
