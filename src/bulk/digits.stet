// Reads and writes the common cases of each format, as eight bytes in a word with the first lowest.
// Nothing here branches on a value, so a loop can do eight at once in a vector. A size of 0 says
// that it isn't a common case, and is left to `Format`.
//
// The arithmetic wraps because a word's bytes are separate numbers, and because an uncommon case is
// worked out along with the rest, and only then thrown away.
import ../formats { Digits, Format, Value }

const each_byte: u64 = 0x0101_0101_0101_0101
const zeros = each_byte * '0'

inline fn low_bytes(count: Int) -> u64 {
  if count >= 8 { ~u64(0) } else { (u64(1) << (8 * count)) - 1 }
}

// Sets the top bit of each byte that's over 9.
inline fn over_nine(word: u64) -> u64 {
  (((word & (each_byte * 0x7f)) +% each_byte * 0x76) | word) & (each_byte * 0x80)
}

// The number that eight digits make.
inline fn from_digits(digits: u64) -> Int {
  pairs = (digits *% 10 +% (digits >> 8)) & 0x00ff_00ff_00ff_00ff
  fours = (pairs *% 100 +% (pairs >> 16)) & 0x0000_ffff_0000_ffff
  Int((fours & 0xffff) * 10_000 + (fours >> 32))
}

// The eight digits of a number below 100,000,000.
inline fn to_digits(number: u64) -> u64 {
  high = ((number & 0xffff_ffff) * 3_518_437_209) >> 45
  fours = high | ((number -% high * 10_000) <<% 32)
  hundreds = ((fours *% 10_486) >> 20) & 0x0000_007f_0000_007f
  split_pairs(hundreds | ((fours -% hundreds * 100) <<% 16), 0x000f_000f_000f_000f)
}

// Turns numbers below 100, in the bytes that `places` marks, into two digits each.
inline fn split_pairs(pairs: u64, places: u64) -> u64 {
  tens = ((pairs *% 103) >> 10) & places
  tens | ((pairs -% tens *% 10) <<% 8)
}

type Places = Int where 0 <= it <= 6

// A decimal format whose shortest token fits in a word.
pub data Decimal { width: Int, places: Places } where 1 <= width <= 8

pub fn Decimal.of(width: Digits, places: Digits) -> Decimal? {
  if max(width, 1) + places + Int(places > 0) > 8 { return none }
  Decimal { width: max(width, 1), places }
}

// Returns the value that the word starts with, and its size. More digits may follow.
pub inline fn Decimal.read_whole(self, word: u64) -> (Int, Int) {
  digits = word ^ zeros
  size = over_nine(digits).trailing_zeros() >> 3
  value = from_digits(digits <<% ((64 - 8 * size) & 63))
  (value, if @is_canonical(digits, size) { size } else { 0 })
}

pub inline fn Decimal.read_fraction(self, word: u64) -> (Int, Int) {
  bytes = word ^ zeros
  whole_size = over_nine(bytes).trailing_zeros() >> 3
  point_bit = (8 * whole_size) & 63
  whole = (u64(1) << point_bit) - 1
  count = whole_size + @places
  digits = ((bytes & whole) | ((bytes >> 8) & ~whole)) <<% ((64 - 8 * count) & 63)
  has_point = (word >> point_bit) & 0xff == '.'
  is_read = has_point & (count < 8) & (over_nine(digits) == 0) & @is_canonical(bytes, whole_size)
  (from_digits(digits), if is_read { count + 1 } else { 0 })
}

// Whether the whole part has just as many leading zeros as the format would write.
inline fn Decimal.is_canonical(self, digits: u64, whole_size: Int) -> Bool {
  (whole_size == @width) | ((whole_size > @width) & (digits & 0xff != 0))
}

// Returns a value's token, and its size.
pub inline fn Decimal.write_whole(self, value: Int) -> (u64, Int) {
  digits = to_digits(u64.wrap(value))
  skipped = (digits | (u64(1) << (64 - 8 * @width))).trailing_zeros() & 56
  ((digits | zeros) >> skipped, if u64.wrap(value) < 100_000_000 { 8 - skipped / 8 } else { 0 })
}

// There are seven digits, so the whole part can move down to make room for the point.
pub inline fn Decimal.write_fraction(self, value: Int) -> (u64, Int) {
  digits = to_digits(u64.wrap(value))
  point_bit = 56 - 8 * @places
  whole = (digits >> 8) & ((u64(1) << point_bit) - 1)
  fraction = digits & (~u64(0xff) <<% point_bit)
  token = (whole | fraction | zeros) ^ (u64('0' ^ '.') << point_bit)
  skipped = (whole | (u64(1) << ((point_bit - 8 * @width) & 63))).trailing_zeros() & 56
  (token >> skipped, if u64.wrap(value) < 10_000_000 { 8 - skipped / 8 } else { 0 })
}

const midnight: u64 = "00:00:00".bytes.load_le64(0)
const colons: u64 = 0x0000_ff00_00ff_0000

// The timestamps of one day in one format. A time of day has just the one, with no date.
pub data Day {
  format: Format,
  date: [u8; 16],
  date_size: Int,
  start: Value,
  places: Places,
  per_second: u32,

  // A time is divided into seconds by a shift for its factors of 2, and these for those of 5.
  multiplier: u32,
  shift: Int,
} where 0 <= date_size <= 11 and 0 <= shift <= 63

// Returns the day that this value is in.
pub fn Day.of(format: Format, value: Value) -> Day? {
  places = try Places.of(match format {
    :time_of_day(count) | :date_time(_, count) => count
    :decimal(_, _) => return none
  })

  per_second = 10.pow(places)
  start = try Value.of(value - value.floor_mod(formats.day_seconds * per_second))
  var token = List<u8>(), date = [u8(0); 16]
  if not format.write(start, edit token) { return none }
  date_size = if format is :time_of_day(_) { 0 } else { 11 }
  date[..date_size].copy_from(token[..date_size])
  shift = 31 + u64(5.pow(places) - 1).bit_width()
  multiplier = u32((1 << shift).ceil_div(5.pow(places)))
  Day { format, date, date_size, start, places, per_second: u32(per_second), multiplier, shift }
}

// The size of a token without its date.
pub inline fn Day.time_size(self) -> Int { 8 + Int(@places > 0) + @places }

pub inline fn Day.has(self, value: Int) -> Bool {
  u64.wrap(value -% @start) < u64(formats.day_seconds) * u64(@per_second)
}

// Reads the two words after the date.
pub inline fn Day.read(self, clock: u64, fraction: u64) -> (Int, Bool) {
  digits = clock ^ midnight
  pairs = digits *% 10 +% (digits >> 8)
  (hour, minute, second) = (pairs & 0xff, (pairs >> 24) & 0xff, (pairs >> 48) & 0xff)
  is_clock = (over_nine(digits) | (digits & colons) == 0) & (hour < 24) & (max(minute, second) < 60)

  // The point becomes a leading zero.
  wanted = low_bytes(@time_size() - 8)
  places = (fraction ^ zeros ^ u64('0' ^ '.')) & wanted
  is_fraction = over_nine(places) | (places & 0xff) == 0
  units = from_digits(places <<% (56 - 8 * @places))
  seconds = (hour * 3600 + minute * 60 + second) & 0xffff_ffff
  (@start +% Int.wrap(seconds * u64(@per_second)) +% units, is_clock & is_fraction)
}

// Returns the two words after the date, for a value that the day has.
pub inline fn Day.write(self, value: Int) -> (u64, u64) {
  units = u64.wrap(value -% @start)
  seconds = ((((units >> @places) & 0xffff_ffff) * u64(@multiplier)) >> @shift) & 0x1_ffff
  minutes = (seconds * 139_811) >> 23
  hours = (minutes * 139_811) >> 23
  pairs = hours | ((minutes -% hours * 60) <<% 24) | ((seconds -% minutes * 60) <<% 48)
  places = to_digits(units -% seconds * u64(@per_second)) >> (56 - 8 * @places)
  (split_pairs(pairs, 0x000f_0000_0f00_000f) | midnight, places ^ zeros ^ u64('0' ^ '.'))
}
