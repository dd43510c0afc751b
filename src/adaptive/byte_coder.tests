import random

fn encoded(texts: [List<u8>]) -> List<u8> {
  var encoder = Encoder(), writer = Writer(texts.sum(text => text.size))
  for text in texts { writer.put(edit encoder, text) }
  encoder.finish()
}

fn decoded(bytes: [u8], count: Size, capacity: Capacity) -> List<List<u8>> {
  var decoder = Decoder(bytes), reader = Reader(capacity)
  texts = List.filled_by(count, _ => reader.text(edit decoder))
  decoder.finish()
  texts
}

fn round_trip(texts: [List<u8>]) -> List<List<u8>> {
  decoded(encoded(texts), texts.size, texts.sum(text => text.size))
}

test "any texts come back" (texts: List<List<u8>>) { expect round_trip(texts) == texts }

test "texts of two letters, which are full of matches, come back" (letters: List<List<Bool>>) {
  texts = letters.map(text => text.map(is_b => u8('a') + u8(Int(is_b))).repeat(3))
  expect round_trip(texts) == texts
}

test "a repeat is the same as copying a byte at a time" {
  distance = each(1..=4)
  length = each(0..12)
  var fast = copy "abcd".bytes, plain = copy "abcd".bytes
  repeat(edit fast, distance, length)
  for _ in 0..length { plain.push(plain[plain.size - distance]) }
  expect fast == plain
}

test "a text that was seen before costs a few bytes" {
  var rng = random.new(1)
  noise = rng.bytes(1000)
  expect encoded([noise, noise]).size <= encoded([noise]).size + 8
  expect encoded([List.filled(100_000, u8(0))]).size <= 24
}

test "texts beyond the reader's capacity are refused" {
  expect decoded(encoded(["abc".bytes, "def".bytes]), 2, 5) fails :malformed
}

test "a match that reaches outside the text is refused" {
  (size, distance) = each((min_match + 1, 2), (min_match, 1))
  var encoder = Encoder(), model = Model {}
  encoder.put_number(edit model.sizes, size)
  encoder.put_bit(edit model.is_match[0], 0)
  encoder.put_symbol(edit model.bytes['\n'], 8, 'a')
  encoder.put_bit(edit model.is_match[0], 1)
  encoder.put_number(edit model.lengths, 0)
  encoder.put_number(edit model.distances, distance - 1)
  expect decoded(encoder.finish(), 1, 100) fails :malformed
}
