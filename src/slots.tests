// Makes a line of each value, after the given text.
fn lines_of(before: Str, values: Str) -> Text {
  values.words().map(value => "{before}{value}\n").join("")
}

fn columns_of(log: [u8]) -> Columns {
  block = to_columns(log)
  expect block.restore(log.size) == log
  block
}

test "names that recur go in a dictionary, which their field's slots share" {
  block = columns_of(lines_of("up on ", "n1 n2 n1 n1") + lines_of("it fell on ", "n2 n3 n2"))
  expect block.dictionaries == ["n1\nn2\nn3\n".bytes]
  expect block.streams == [:names(0, [0, 1, 0, 0]), :names(0, [1, 2, 1])]
}

test "names that seldom recur stay as text" {
  block = columns_of(lines_of("id ", "x1 x2 x3 x1"))
  expect block.dictionaries == [[]]
  expect block.streams == [:text("x1\nx2\nx3\nx1\n".bytes)]
}
