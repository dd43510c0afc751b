test "the format, worked by hand" {
  // The CRC-32C of these nine digits is the standard's check value.
  bytes = write(Frame { log_size: 300, log_checksum: 7, packed: "123456789".bytes })
  expect bytes[..16] == [44, 1, 0, 0, 9, 0, 0, 0, 7, 0, 0, 0, 0x83, 0x92, 0x06, 0xe3]
  expect bytes[header_size..] == "123456789".bytes
}

test "reading undoes writing, whatever follows" (frame: Frame, later: List<u8>) {
  expect read(write(frame) + later) == frame
  expect measure(write(frame) + later) == write(frame).size
}

test "a header with impossible sizes is refused, though its checksum is right" {
  (log_size, packed_size) = each((max_block_size + 1, 0), (3, 4))
  var bytes = List<u8>()
  for number in [log_size, packed_size, 0, 0] { bytes.put_le32(u32(number)) }
  bytes.put_le32(crc.crc32c(0, bytes))
  expect measure(bytes) fails :bad_header
}
