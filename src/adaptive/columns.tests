fn two_lines(take stream: Stream) -> Columns {
  Columns {
    templates: [Template { pieces: ["<".bytes, ">\n".bytes] }],
    order: [1, 0, 1, 0],
    leftovers: "odd\nend".bytes,
    dictionaries: ["a\nbc\n".bytes],
    streams: [stream],
  }
}

test "values and leftover lines go back in their places" {
  expect two_lines(:text("a\nbc\n".bytes)).restore(16) == "<a>\nodd\n<bc>\nend".bytes
  expect two_lines(:names(0, [1, 0])).restore(16) == "<bc>\nodd\n<a>\nend".bytes
}

test "columns that run out, or make a log of the wrong size, are refused" {
  expect two_lines(:text("a\nbc".bytes)).restore(16) fails :malformed
  expect two_lines(:text("a\nbc\n".bytes)).restore(each(2, 15, 17)) fails :malformed
}
