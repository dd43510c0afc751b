import random

fn encoded(texts: [List<u8>]) -> List<u8> {
  var out = bits.Writer {}, writer = Writer()
  for text in texts { writer.put(edit out, text) }
  out.finish()
}

fn decoded(bytes: [u8], count: Size, capacity: Size) -> List<u8> {
  var reader = bits.Reader { bytes }, history = List<u8>()
  for _ in 0..count { read(edit reader, edit history, capacity) }
  reader.finish()
  history
}

fn expect_back(texts: [List<u8>]) {
  expect decoded(encoded(texts), texts.size, texts.flatten().size) == texts.flatten()
}

test "any texts come back" (texts: List<List<u8>>) { expect_back(texts) }

test "texts of two letters, which are full of matches, come back" (letters: List<List<Bool>>) {
  expect_back(letters.map(text => text.map(is_b => u8('a') + u8(Int(is_b))).repeat(3)))
}

test "a text that was seen before costs a few bytes" {
  var rng = random.new(1)
  noise = rng.bytes(1000)
  expect encoded([noise, noise]).size <= encoded([noise]).size + 32
  expect encoded([List.filled(100_000, u8(0))]).size <= 32
}

test "texts beyond the reader's capacity are refused" {
  expect decoded(encoded(["abc".bytes, "def".bytes]), 2, 5) fails :malformed
}

test "a match that reaches outside the text is refused" {
  (run, length, distance) = each((1, 0, 2), (1, 0, 0), (1, 1, 1), (-1, 0, 1), (1, -1, 1))
  var out = bits.Writer {}
  out.put_count(1 + min_match)
  out.put_count(1)
  for value in [run, length, distance, 97] { streams.put(edit out, [value], :amounts) }
  expect decoded(out.finish(), 1, 100) fails :malformed
}
