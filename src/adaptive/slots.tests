import ./columns { Numbers }

// Makes a line of each value, after the given text.
fn lines_of(before: Str, values: Str) -> Text {
  values.words().map(value => "{before}{value}\n").join("")
}

fn columns_of(log: [u8]) -> Columns {
  block = to_columns(log)
  expect block.restore(log.size) == log
  block
}

test "names that recur go in a dictionary, which their field's slots share" {
  block = columns_of(lines_of("up on ", "n1 n2 n1 n1") + lines_of("it fell on ", "n2 n3 n2"))
  expect block.dictionaries == ["n1\nn2\nn3\n".bytes]
  expect block.streams == [:names(0, [0, 1, 0, 0]), :names(0, [1, 2, 1])]
}

test "names that seldom recur stay as text" {
  block = columns_of(lines_of("id ", "x1 x2 x3 x1"))
  expect block.dictionaries == [[]]
  expect block.streams == [:text("x1\nx2\nx3\nx1\n".bytes)]
}

fn numbers_in(block: Columns, slot: Int) -> Numbers {
  :numbers(stream) = block.streams[slot] else panic("slot {slot} doesn't hold numbers")
  stream
}

test "measurements are counted from the lowest" {
  stream = numbers_in(columns_of(lines_of("load ", "50.0 50.9 50.1 50.8 50.0")), 0)
  expect stream.format == :decimal(1, 1) and stream.prediction == :lowest(500)
  expect stream.codes == [1, 10, 2, 9, 1]
}

test "a counter that several templates share becomes differences in its field" {
  lines = List.filled_by(40, i => "#{9000 + i} " + if i % 3 == 0 { "up\n" } else { "went down\n" })
  stream = numbers_in(columns_of(lines.join("")), 0)
  expect stream.prediction == :last_in_field and stream.codes.all(code => code == 3)
}

test "counters that only look alike become differences in their own slots" {
  lines = List.filled_by(40, i => "n={9000 + i} up\nn={500 - i} went down\n")
  block = columns_of(lines.join(""))
  expect numbers_in(block, 0).prediction == :last_in_slot
  expect numbers_in(block, 1).codes[1..].all(code => code == 2)
}

test "a value that its slot can't write exactly is kept literally" {
  odd = "007 -0 1.5 nan 99999999999999999999999"
  stream = numbers_in(columns_of(lines_of("it is at ", "1 2 3 {odd} 4 5 -6")), 0)
  expect stream.literals == lines_of("", odd).bytes
  expect stream.codes.count(code => code == 0) == 5
}

test "padding is part of the format, even if the first value has none" {
  stream = numbers_in(columns_of(lines_of("frame ", "1000 0999 0007 12345")), 0)
  expect stream.format == :decimal(4, 0) and stream.literals == []
}

test "timestamps become differences, across midnight, a leap second and a step back" {
  times = ["2016-12-31T23:59:58", "2016-12-31T23:59:59", "2016-12-31T23:59:60"].list()
    + ["2017-01-01T00:00:01", "2017-01-01T00:00:00"]
  stream = numbers_in(columns_of(times.map(time => "{time} tick\n").join("")), 0)
  expect stream.format == :date_time(:letter_t, 0)
  expect stream.literals == "2016-12-31T23:59:60\n".bytes
  expect stream.codes[1..].all(code => code <= 5)
}
