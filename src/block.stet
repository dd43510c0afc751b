// Packs and unpacks one block of a log. A block that wouldn't shrink is stored as it is, which its
// size gives away.
import ./byte_coder
import ./damage { Damage }
import ./entropy { Decoder, Encoder }
import ./frame { BlockSize }

pub fn pack(log: [u8]) -> List<u8> {
  require log.size <= frame.max_block_size

  var encoder = Encoder(), writer = byte_coder.Writer(log.size)
  writer.put(edit encoder, log)
  packed = encoder.finish()
  if packed.size >= log.size { return log }

  // The operator may delete the log next, so a bug in a coder has to be caught now.
  restored = unpack(packed, log.size) catch _ { panic("a block that was just packed is refused") }
  if restored != log { panic("a block that was just packed unpacks to other bytes") }
  packed
}

pub fn unpack(packed: [u8], log_size: BlockSize) -> List<u8> fails Damage {
  if packed.size == log_size { return packed }
  var decoder = Decoder(packed), reader = byte_coder.Reader(log_size)
  log = reader.text(edit decoder)
  decoder.finish()
  if log.size != log_size { fail :malformed }
  log
}
