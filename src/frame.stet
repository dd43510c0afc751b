// A frame holds one packed block, behind a header of five little-endian u32s:
//
//   the size of the block when it's unpacked
//   the size of the packed bytes, which is never more
//   the CRC-32C of the whole log, from its start to the end of this block
//   the CRC-32C of the packed bytes
//   the CRC-32C of the four numbers above
//
// The header has a checksum of its own so that its sizes can be trusted before the rest is read.
import crc
import ./damage { Damage }

pub const header_size = 20
pub const max_block_size = 1 << 22

pub type BlockSize = Int where 0 <= it <= max_block_size

pub data Frame { log_size: BlockSize, log_checksum: u32, packed: List<u8> }
  where packed.size <= log_size

// Whether the bytes start with a whole frame whose sizes are possible and whose checksums match.
spec fn is_intact(bytes: [u8]) -> Bool {
  bytes.size >= 20
    and crc.crc32c_of(0, bytes[..16]) == bytes.load_le32(16)
    and bytes.load_le32(4) <= bytes.load_le32(0) <= max_block_size
    and bytes.size >= 20 + Int(bytes.load_le32(4))
    and crc.crc32c_of(0, bytes[20..20 + Int(bytes.load_le32(4))]) == bytes.load_le32(12)
}

pub fn write(frame: Frame) -> List<u8> {
  claim is_intact(result) and result[header_size..] == frame.packed
  claim result.le32(0) == u32(frame.log_size) and result.le32(4) == u32(frame.packed.size)
  claim result.le32(8) == frame.log_checksum

  var bytes = List<u8>()
  bytes.put_le32(u32(frame.log_size))
  bytes.put_le32(u32(frame.packed.size))
  bytes.put_le32(frame.log_checksum)
  bytes.put_le32(crc.crc32c(0, frame.packed))
  bytes.put_le32(crc.crc32c(0, bytes))
  bytes.extend(frame.packed)
  bytes
}

// Returns the size of the frame at the start of `bytes`, going by its header alone.
pub fn measure(bytes: [u8]) -> Size fails Damage {
  if bytes.size < header_size { fail :truncated }
  if crc.crc32c(0, bytes[..16]) != bytes.load_le32(16) { fail :bad_header }
  log_size = bytes.load_le32(0)
  packed_size = bytes.load_le32(4)
  if not packed_size <= log_size <= max_block_size { fail :bad_header }
  header_size + Int(packed_size)
}

// Reads the frame at the start of `bytes`.
pub fn read(bytes: [u8]) -> Frame fails Damage {
  claim succeeds == is_intact(bytes)
  claim never panics

  packed = bytes.slice(header_size, measure(bytes)) else fail :truncated
  if crc.crc32c(0, packed) != bytes.load_le32(12) { fail :bad_checksum }
  Frame { log_size: bytes.load_le32(0), log_checksum: bytes.load_le32(8), packed }
}

// The rest of this file is only for the proofs.

pub fn is_read_back(frame: Frame) -> Bool {
  claim succeeds and result

  read(write(frame)) == frame
}

pub proof fn truncation_is_refused(frame: Frame, size: Size) {
  claim if size < write(frame).size { not is_intact(write(frame)[..size]) }
}

pub proof fn a_changed_byte_is_refused(bytes: [u8], at: Size, byte: u8) {
  require is_intact(bytes), at < header_size + Int(bytes.load_le32(4)), byte != bytes[at]

  claim not is_intact(bytes.with_item_at(at, byte))

  // The byte is covered by one of the two checksums, or is part of the header's own.
  end = header_size + Int(bytes.load_le32(4))
  if at < 16 {
    crc.crc32c_shows_change(0, bytes[..16], at, byte)
  } else if at >= header_size {
    crc.crc32c_shows_change(0, bytes[header_size..end], at - header_size, byte)
  }
}
