fn read_alone(token: Str) -> (Format, Value)? {
  format = try Format.of(token)
  (format, try format.read(token))
}

test "numbers, worked by hand" {
  expect read_alone("0") == (:decimal(1, 0), 0)
  expect read_alone("0042") == (:decimal(4, 0), 42)
  expect read_alone("-12.50") == (:decimal(1, 2), -1250)
  expect read_alone("999999999999999999") == (:decimal(1, 0), 999_999_999_999_999_999)
  expect Format.decimal(4, 0).read("12345") == 12_345
}

test "a token that no format would write again has none" {
  token =
    each("", "-", "-0", "-0.0", "+1", "1.", ".5", "1.2.3", "1e3", "1_0", "1000000000000000000")
  expect Format.of(token) is none
}

test "a format doesn't read a number that's written another way" {
  expect Format.decimal(1, 0).read(each("007", "7.0")) is none
  expect Format.decimal(3, 0).read(each("7", "0007")) is none
  expect Format.decimal(1, 2).read(each("7", "7.5", "7.500", "7,50", "7.-5")) is none
}

test "every short token that's read is written back exactly" {
  format = Format.decimal(each(0..=3), each(0..=2))
  var candidates: List<Text> = [""]
  for _ in 0..6 {
    candidates = candidates.flat_map(start => ["0", "7", ".", "-"].map(next => start + next))
    for token in candidates {
      if format.read(token) is some(value) { expect written(format, value) == token.bytes }
    }
  }
}

test "a number that's written is read back, unless it's oversized" (
  value: Value,
  width: Digits,
  places: Digits,
) {
  token = written(:decimal(width, places), value) else panic("any value has a decimal form")
  fits = token.count(byte => byte.is_digit()) <= 18
  expect Format.decimal(width, places).read(token) == if fits { some(value) } else { none }
}
