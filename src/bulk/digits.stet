// Reads and writes the common cases of each format, as eight bytes in a word with the first lowest.
// Each function does a vector of values at once. A size of 0 says that a value isn't a common case,
// and is left to `Format`.
//
// The arithmetic wraps because a word's bytes are separate numbers, and because an uncommon case is
// worked out along with the rest, and only then thrown away.
import ../formats { Digits, Format, Value }
import ./table { lanes }

pub type Words = [u64; lanes]
pub type Numbers = [Int; lanes]

const each_byte: u64 = 0x0101_0101_0101_0101
const zeros = each_byte * '0'

inline fn low_bytes(count: Int) -> u64 {
  if count >= 8 { ~u64(0) } else { (u64(1) << (8 * count)) - 1 }
}

// The same as `trailing_zeros`, which has no vector form.
pub inline fn low_zeros(word: u64) -> Int { (~word & (word -% 1)).bit_width() }

// Sets the top bit of each byte that's over 9.
inline fn over_nine(word: u64) -> u64 {
  (((word & (each_byte * 0x7f)) +% each_byte * 0x76) | word) & (each_byte * 0x80)
}

// These go through bytes so that each step can use the narrowest lanes that its numbers fit in.
type Bytes = [u8; 8 * lanes]

inline fn to_bytes(words: Words) -> Bytes {
  var bytes = [u8(0); 8 * lanes]
  for k in 0..lanes { bytes.store_le64(8 * k, words[k]) }
  bytes
}

inline fn to_words(bytes: Bytes) -> Words {
  var words = [u64(0); lanes]
  for k in 0..lanes { words[k] = bytes.load_le64(8 * k) }
  words
}

// The number that each word's eight digits make.
inline fn from_digits(words: Words) -> Numbers {
  var bytes = to_bytes(words), numbers = [0; lanes]
  for k in 0..4 * lanes {
    digits = bytes.load_le16(2 * k)
    bytes.store_le16(2 * k, (digits *% (10 * 256 + 1)) >> 8)
  }

  for k in 0..2 * lanes {
    pairs = bytes.load_le32(4 * k)
    bytes.store_le32(4 * k, (pairs *% (100 * 65_536 + 1)) >> 16)
  }

  fours = to_words(bytes)
  for k in 0..lanes {
    numbers[k] = Int((fours[k] & 0xffff_ffff) * 10_000 + (fours[k] >> 32))
  }

  numbers
}

// The eight digits of each number, if it's below 100,000,000.
inline fn to_digits(numbers: Numbers) -> Words {
  var fours = [u64(0); lanes]
  for k in 0..lanes {
    number = u64.wrap(numbers[k]) & 0xffff_ffff
    high = (number * 3_518_437_209) >> 45
    fours[k] = high +% ((number -% high * 10_000) <<% 32)
  }

  var bytes = to_bytes(fours), hundreds = [u8(0); 8 * lanes]
  for k in 0..4 * lanes {
    four = bytes.load_le16(2 * k)
    high = u16((u32(four) * 5243) >> 16) >> 3
    hundreds.store_le16(2 * k, high)
    bytes.store_le16(2 * k, four -% high *% 100)
  }

  for k in 0..2 * lanes {
    bytes.store_le32(4 * k, hundreds.load_le32(4 * k) | (bytes.load_le32(4 * k) <<% 16))
  }

  split_pairs(to_words(bytes))
}

// Turns each sixteen bits, which hold a number below 100, into two digits.
inline fn split_pairs(pairs: Words) -> Words {
  var bytes = to_bytes(pairs)
  for k in 0..4 * lanes {
    pair = bytes.load_le16(2 * k)
    tens = u16((u32(pair) * 6554) >> 16)
    bytes.store_le16(2 * k, (pair <<% 8) -% tens *% (10 * 256 - 1))
  }

  to_words(bytes)
}

type Places = Int where 0 <= it <= 6

// A decimal format whose shortest token fits in a word.
pub data Decimal { width: Int, places: Places } where 1 <= width <= 8

pub fn Decimal.of(width: Digits, places: Digits) -> Decimal? {
  if max(width, 1) + places + Int(places > 0) > 8 { return none }
  Decimal { width: max(width, 1), places }
}

// These return the value that each word starts with, and its size. More digits may follow.

pub inline fn Decimal.read_whole(self, words: Words) -> (Numbers, Numbers) {
  var aligned = [u64(0); lanes], sizes = [0; lanes]
  for k in 0..lanes {
    digits = words[k] ^ zeros
    whole_bits = low_zeros(over_nine(digits)) & ~7
    aligned[k] = digits <<% ((64 - whole_bits) & 63)
    sizes[k] = if (8 * @width <= whole_bits) & (whole_bits <= @most_bits(digits)) {
      whole_bits >> 3
    } else {
      0
    }
  }

  (from_digits(aligned), sizes)
}

pub inline fn Decimal.read_fraction(self, words: Words) -> (Numbers, Numbers) {
  var aligned = [u64(0); lanes], sizes = [0; lanes]
  for k in 0..lanes {
    bytes = words[k] ^ zeros
    whole_bits = low_zeros(over_nine(bytes)) & 56
    whole = (u64(1) << whole_bits) - 1
    digit_bits = whole_bits + 8 * @places
    aligned[k] = ((bytes & whole) | ((bytes >> 8) & ~whole)) <<% ((64 - digit_bits) & 63)
    flaws = over_nine(aligned[k]) | (((words[k] >> whole_bits) & 0xff) ^ '.')
    fits = (8 * @width <= whole_bits) & (whole_bits <= min(@most_bits(bytes), 56 - 8 * @places))
    sizes[k] = if fits & (flaws == 0) { (digit_bits >> 3) + 1 } else { 0 }
  }

  (from_digits(aligned), sizes)
}

// A whole part that starts with a zero can't be wider than the format's padding.
inline fn Decimal.most_bits(self, digits: u64) -> Int {
  if digits & 0xff == 0 { 8 * @width } else { 64 }
}

// These return each value's token, and its size.

pub inline fn Decimal.write_whole(self, values: Numbers) -> (Words, Numbers) {
  var words = to_digits(values), sizes = [0; lanes]
  first_kept = u64(1) << (64 - 8 * @width)
  for k in 0..lanes {
    skipped = low_zeros(words[k] | first_kept) & 56
    words[k] = (words[k] | zeros) >> skipped
    sizes[k] = if u64.wrap(values[k]) < 100_000_000 { 8 - (skipped >> 3) } else { 0 }
  }

  (words, sizes)
}

// There are seven digits, so the whole part can move down to make room for the point.
pub inline fn Decimal.write_fraction(self, values: Numbers) -> (Words, Numbers) {
  var words = to_digits(values), sizes = [0; lanes]
  point_bit = 56 - 8 * @places
  (before_point, after_point) = ((u64(1) << point_bit) - 1, ~u64(0xff) <<% point_bit)
  picture = zeros ^ (u64('0' ^ '.') << point_bit)
  first_kept = u64(1) << ((point_bit - 8 * @width) & 63)
  for k in 0..lanes {
    whole = (words[k] >> 8) & before_point
    skipped = low_zeros(whole | first_kept) & 56
    words[k] = (whole | (words[k] & after_point) | picture) >> skipped
    sizes[k] = if u64.wrap(values[k]) < 10_000_000 { 8 - (skipped >> 3) } else { 0 }
  }

  (words, sizes)
}

const midnight: u64 = "00:00:00".bytes.load_le64(0)
const point_and_zeros: u64 = ".0000000".bytes.load_le64(0)
const colons: u64 = 0x0000_ff00_00ff_0000

// The timestamps of one day in one format. A time of day has just the one, with no date.
pub data Day {
  format: Format,
  date: [u8; 16],
  date_size: Int,
  start: Value,
  places: Places,
  per_second: u32,

  // A time is divided into seconds by a shift for its factors of 2, and these for those of 5.
  multiplier: u32,
  shift: Int,
} where 0 <= date_size <= 11 and 0 <= shift <= 63

// Returns the day that this value is in.
pub fn Day.of(format: Format, value: Value) -> Day? {
  places = try Places.of(match format {
    :time_of_day(count) | :date_time(_, count) => count
    :decimal(_, _) => return none
  })

  per_second = 10.pow(places)
  start = try Value.of(value - value.floor_mod(formats.day_seconds * per_second))
  var token = List<u8>(), date = [u8(0); 16]
  if not format.write(start, edit token) { return none }
  date_size = if format is :time_of_day(_) { 0 } else { 11 }
  date[..date_size].copy_from(token[..date_size])
  shift = 31 + u64(5.pow(places) - 1).bit_width()
  multiplier = u32((1 << shift).ceil_div(5.pow(places)))
  Day { format, date, date_size, start, places, per_second: u32(per_second), multiplier, shift }
}

pub inline fn Day.token_size(self) -> Int { @date_size + 8 + Int(@places > 0) + @places }

pub inline fn Day.has(self, value: Int) -> Bool {
  u64.wrap(value -% @start) < u64(formats.day_seconds) * u64(@per_second)
}

// Reads the two words after each date. The point is read as a leading zero.
pub inline fn Day.read(self, clocks: Words, fractions: Words) -> (Numbers, Numbers) {
  var aligned = [u64(0); lanes], values = [0; lanes], sizes = [0; lanes]
  (wanted, size) = (low_bytes(Int(@places > 0) + @places), @token_size())
  for k in 0..lanes {
    digits = clocks[k] ^ midnight
    pairs = (digits <<% 3) +% (digits <<% 1) +% (digits >> 8)
    (hour, minute, second) = (pairs & 0xff, (pairs >> 24) & 0xff, (pairs >> 48) & 0xff)
    places = (fractions[k] ^ point_and_zeros) & wanted
    flaws = over_nine(digits) | (digits & colons) | over_nine(places) | (places & 0xff)
    sizes[k] = if (flaws == 0) & (hour < 24) & (max(minute, second) < 60) { size } else { 0 }
    aligned[k] = places <<% (56 - 8 * @places)
    seconds = (hour * 3600 + minute * 60 + second) & 0xffff_ffff
    values[k] = @start +% Int.wrap(seconds * u64(@per_second))
  }

  units = from_digits(aligned)
  for k in 0..lanes { values[k] = values[k] +% units[k] }
  (values, sizes)
}

// Returns the two words after each date, and each token's size.
pub inline fn Day.write(self, values: Numbers) -> (Words, Words, Numbers) {
  var pairs = [u64(0); lanes], rest = [0; lanes], sizes = [0; lanes]
  size = @token_size()
  for k in 0..lanes {
    units = u64.wrap(values[k] -% @start)
    seconds = ((((units >> @places) & 0xffff_ffff) * u64(@multiplier)) >> @shift) & 0x1_ffff
    (minutes, hours) = ((seconds * 139_811) >> 23, (seconds * 149_131) >> 29)
    pairs[k] = hours | ((minutes -% hours * 60) <<% 16) | ((seconds -% minutes * 60) <<% 48)
    rest[k] = Int.wrap(units -% seconds * u64(@per_second))
    sizes[k] = if @has(values[k]) { size } else { 0 }
  }

  var clocks = split_pairs(pairs), fractions = to_digits(rest)
  for k in 0..lanes {
    minute = clocks[k] & 0xffff_0000
    clocks[k] = (clocks[k] ^ minute) | (minute << 8) | midnight
    fractions[k] = (fractions[k] >> (56 - 8 * @places)) ^ point_and_zeros
  }

  (clocks, fractions, sizes)
}
