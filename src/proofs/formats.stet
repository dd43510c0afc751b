// How each part of a token is spelled, and why reading one loses nothing.
part of formats

spec fn unit(places: Int) -> Int {
  claim result >= 1

  if places <= 0 { 1 } else { 10 * unit(places - 1) }
}

spec fn whole_of(value: Int, places: Digits) -> Int { value.floor_div(powers_of_ten[places]) }
spec fn fraction_of(value: Int, places: Digits) -> Int { value.floor_mod(powers_of_ten[places]) }
spec fn day_of(value: Int, places: Digits) -> Int { whole_of(value, places).floor_div(day_seconds) }

spec fn fraction_text(fraction: Int, places: Int) -> [u8] {
  if places == 0 { [] } else { [u8('.')] + zero_padded(fraction, places) }
}

spec fn decimal_text(value: Int, width: Int, places: Digits) -> [u8] {
  digits = zero_padded(whole_of(value.abs(), places), width)
    + fraction_text(fraction_of(value.abs(), places), places)
  if value < 0 { [u8('-')] + digits } else { digits }
}

spec fn tens(number: Int) -> u8 { u8((number / 10).clamp(0, 9) + 48) }
spec fn ones(number: Int) -> u8 { u8(number.floor_mod(10) + 48) }

spec fn clock_text(seconds: Int) -> [u8] {
  (hour, minute, second) = (seconds / 3600, seconds / 60 % 60, seconds % 60)
  [tens(hour), ones(hour), ':', tens(minute), ones(minute), ':', tens(second), ones(second)]
}

spec fn time_text(value: Int, places: Digits) -> [u8] {
  clock_text(whole_of(value, places).floor_mod(day_seconds))
    + fraction_text(fraction_of(value, places), places)
}

spec fn date_text(date: time.Date) -> [u8] {
  (century, year) = (date.year / 100, date.year % 100)
  [
    tens(century),
    ones(century),
    tens(year),
    ones(year),
    '-',
    tens(date.month),
    ones(date.month),
    '-',
    tens(date.day),
    ones(date.day),
  ]
}

proof fn table_has_units(places: Digits) {
  claim powers_of_ten[places] == unit(places)

  if places > 0 { table_has_units(places - 1) }
}

proof fn digit_count(number: Int, count: Int) {
  require number >= 0, count >= 1
  decreases count

  claim (decimal(number).size <= count) == (number < unit(count))
  claim count > max_digits or powers_of_ten[count] == unit(count)

  if count > 1 { digit_count(number / 10, count - 1) }
}

spec fn is_digits(text: [u8]) -> Bool {
  text.size > 0 and every byte in text { digit_of(byte) < 10 }
}

proof fn value_is_below_unit(text: [u8]) {
  require every byte in text { digit_of(byte) < 10 }

  claim value_of_digits(text, 10) < unit(text.size)

  if text.size > 0 { value_is_below_unit(text[..text.size - 1]) }
}

proof fn leading_zero_adds_nothing(text: [u8]) {
  require text.size > 0, text[0] == '0'

  claim value_of_digits(text, 10) == value_of_digits(text[1..], 10)

  if text.size > 1 { leading_zero_adds_nothing(text[..text.size - 1]) }
}

proof fn digits_are_padded(text: [u8], width: Int) {
  require is_digits(text), text.size >= width, text.size == max(width, 1) or text[0] != '0'

  claim zero_padded(value_of_digits(text, 10), width) == text

  if text.size > 1 and text[0] == '0' {
    leading_zero_adds_nothing(text)
    digits_are_padded(text[1..], width - 1)
  }
}

proof fn fraction_is_split_off(whole: Int, text: [u8], places: Digits) {
  require is_digits(text), text.size == places

  spec value = whole * powers_of_ten[places] + value_of_digits(text, 10)
  claim whole_of(value, places) == whole and zero_padded(fraction_of(value, places), places) == text

  table_has_units(places)
  value_is_below_unit(text)
  digits_are_padded(text, places)
  prove whole_of(value, places) == whole
}

proof fn clock_is_split_off(day: Int, hour: Int, minute: Int, second: Int) {
  require 0 <= hour < 24, 0 <= minute < 60, 0 <= second < 60

  spec seconds = day * day_seconds + hour * 3600 + minute * 60 + second
  spec clock = seconds.floor_mod(day_seconds)
  claim seconds.floor_div(day_seconds) == day
  claim clock / 3600 == hour and clock / 60 % 60 == minute and clock % 60 == second
}
