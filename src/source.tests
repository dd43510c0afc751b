test "a block ends with a line, unless the line is too long or is the last" {
  expect first_block("ab\ncd\nef\n", 7) == "ab\ncd\n".bytes
  expect first_block("abcdefgh\n", 7) == "abcdefg".bytes
  expect first_block("ab\ncd", 7) == "ab\ncd".bytes
}
