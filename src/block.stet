// Packs and unpacks one block of a log. A block that wouldn't shrink is stored as it is, which its
// size gives away.
import ./costs { Cost, Costs }
import ./damage { Damage }
import ./frame { BlockSize }
import ./layout
import ./slots

pub fn pack(log: [u8]) -> List<u8> {
  require log.size <= frame.max_block_size

  claim result.size <= log.size
  claim unpack(result, log.size).log == log  // This rests on the check below.

  packed = layout.write(slots.to_columns(log), log.size)
  if packed.size >= log.size { return log }

  // The operator may delete the log next, so a bug in a coder has to be caught now.
  restored = unpack(packed, log.size) catch _ { panic("a block that was just packed is refused") }
  if restored.log != log { panic("a block that was just packed unpacks to other bytes") }
  packed
}

pub data Unpacked { log: List<u8>, costs: Costs }

pub fn unpack(packed: [u8], log_size: BlockSize) -> Unpacked fails Damage {
  if packed.size == log_size {
    var spent = Costs {}
    spent.charge(:stored, Cost { count: Int(log_size > 0), bytes: log_size })
    return Unpacked { log: packed, costs: spent }
  }

  (columns, spent) = layout.read(packed, log_size)
  Unpacked { log: columns.restore(log_size), costs: spent }
}
