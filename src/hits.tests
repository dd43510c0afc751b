test "a line is found once, wherever and however often it holds the text" {
  expect find("ab ab\n\nb\na\nAB\n\rab".bytes, "ab".bytes)
    == ([Hit { index: 0, start: 0, end: 5 }, Hit { index: 5, start: 14, end: 17 }], 5)
}

test "the hits are what a look at each line gives" (picks: List<u8>, wanted: List<Bool>) {
  lines = picks.map(pick => "aab\n"[Int(pick) % 4])
  text = concat(["a", wanted.first_items(3).map(is_a => "ba"[Int(is_a)])])
  var expected = List<Hit>(), start = 0
  for index, line in lines.split('\n').list() {
    if line.contains(text) { expected.push(Hit { index, start, end: start + line.size }) }
    start += line.size + 1
  }

  expect find(lines, text) == (expected, lines.split('\n').count() - 1)
}
