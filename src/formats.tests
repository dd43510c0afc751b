fn read_alone(token: Str) -> (Format, Value)? {
  format = try Format.of(token)
  (format, try format.read(token))
}

test "numbers, worked by hand" {
  expect read_alone("0") == (:decimal(1, 0), 0)
  expect read_alone("0042") == (:decimal(4, 0), 42)
  expect read_alone("-12.50") == (:decimal(1, 2), -1250)
  expect read_alone("999999999999999999") == (:decimal(1, 0), 999_999_999_999_999_999)
  expect Format.decimal(4, 0).read("12345") == 12_345
}

test "a token that no format would write again has none" {
  token =
    each("", "-", "-0", "-0.0", "+1", "1.", ".5", "1.2.3", "1e3", "1_0", "1000000000000000000")
  expect Format.of(token) is none
}

test "a format doesn't read a number that's written another way" {
  expect Format.decimal(1, 0).read(each("007", "7.0")) is none
  expect Format.decimal(3, 0).read(each("7", "0007")) is none
  expect Format.decimal(1, 2).read(each("7", "7.5", "7.500", "7,50", "7.-5")) is none
}

test "every short token that's read is written back exactly" {
  format = Format.decimal(each(0..=3), each(0..=2))
  var candidates: List<Text> = [""]
  for _ in 0..6 {
    candidates = candidates.flat_map(start => ["0", "7", ".", "-"].map(next => start + next))
    for token in candidates {
      if format.read(token) is some(value) { expect written(format, value) == token.bytes }
    }
  }
}

test "a number that's written is read back, unless it's oversized" (
  value: Value,
  width: Digits,
  places: Digits,
) {
  token = written(:decimal(width, places), value) else panic("any value has a decimal form")
  fits = token.count(byte => byte.is_digit()) <= 18
  expect Format.decimal(width, places).read(token) == if fits { some(value) } else { none }
}

test "timestamps, worked by hand" {
  expect read_alone("00:01:00.5") == (:time_of_day(1), 605)
  expect read_alone("2000-01-02 00:00:01") == (:date_time(:space, 0), 86_401)
  expect read_alone("1999-12-31T23:59:59.750") == (:date_time(:letter_t, 3), -250)
  expect read_alone("2027-01-05T18:00:00.000000001")
    == (:date_time(:letter_t, 9), 852_487_200_000_000_001)
}

test "the edges of the calendar come back" {
  token = each("0000-01-01T00:00:00.000000", "9999-12-31T23:59:59.999999", "2028-02-29 12:00:00")
  expect read_alone(token) is some((format, value)) and written(format, value) == token.bytes
}

test "a timestamp that's impossible or out of range has no format" {
  expect Format.of(each("24:00:00", "12:60:00", "12:00", "12:00:00.", "-12:00:00")) is none
  expect Format.of(each("2027-02-29T00:00:00", "2027-13-01T00:00:00", "2016-12-31T23:59:60"))
    is none
  expect Format.of("9999-01-01T00:00:00.000000000") is none
}

test "a value that's outside a format isn't written" {
  expect written(:time_of_day(0), each(-1, 86_400)) is none
  expect written(:date_time(:space, 0), each(-max_value, max_value)) is none
}

test "a timestamp with one byte changed is refused, or comes back as it is" {
  var token = copy "2028-02-29T23:59:50.25".bytes
  format = Format.of(token) else panic("that's a timestamp")
  token[each(0..token.size)] = "0139 T-:.x".bytes[each(0..10)]
  if format.read(token) is some(value) { expect written(format, value) == token }
}

test "timestamps are written as the standard library writes them" (ms: i32, scale: u8) {
  value = Int(ms) * Int(scale)
  expected = time.format_ms(Moment.from_ms(946_684_800_000 + value)).trim_suffix("Z")
  expect written(:date_time(:letter_t, 3), value) == expected.bytes
  expect Format.date_time(:letter_t, 3).read(expected) == value
}
