// Packs and unpacks one block of a log. A block that wouldn't shrink is stored as it is, which its
// size gives away.
import ./damage { Damage }
import ./frame { BlockSize }
import ./layout
import ./slots

pub fn pack(log: [u8]) -> List<u8> {
  require log.size <= frame.max_block_size

  packed = layout.write(slots.to_columns(log), log.size)
  if packed.size >= log.size { return log }

  // The operator may delete the log next, so a bug in a coder has to be caught now.
  restored = unpack(packed, log.size) catch _ { panic("a block that was just packed is refused") }
  if restored != log { panic("a block that was just packed unpacks to other bytes") }
  packed
}

pub fn unpack(packed: [u8], log_size: BlockSize) -> List<u8> fails Damage {
  if packed.size == log_size { return packed }
  layout.read(packed, log_size).restore(log_size)
}
