test "joined checksums are the checksum of the joined bytes" (start: u32, bytes: List<u8>) {
  expect join(start, crc.crc32c(0, bytes), bytes.size) == crc.crc32c(start, bytes)
}

test "a checksum is joined to a long block's" {
  bytes = List.filled((1 << 22) - each(0, 1), u8(7))
  expect join(12_345, crc.crc32c(0, bytes), bytes.size) == crc.crc32c(12_345, bytes)
}
