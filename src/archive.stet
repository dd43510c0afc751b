// An archive is a signature, a frame for each block of the log, and an empty frame that marks the
// end. Blocks are packed separately, so only a few of them are in memory at a time.
import crc
import io
import ./damage { Damage }
import ./frame { Frame }

const signature = "FLOG"
const version: u8 = 1

pub type BlockLimit = Int where 1 <= it <= frame.max_block_size

pub fn pack(edit log: io.Reader, block_limit: BlockLimit, add: fn([u8]) fails io.Error) {
  add(concat([signature, [version]]))
  var log_checksum = u32(0)
  while log.fill(block_limit) > 0 {
    block = copy first_block(log.buffered(), block_limit)
    log.skip(block.size)
    log_checksum = crc.crc32c(log_checksum, block)
    add(frame.write(Frame { log_size: block.size, log_checksum, packed: block }))
  }

  add(frame.write(Frame { log_size: 0, log_checksum, packed: [] }))
}

// Returns as many whole lines as fit in the limit. A line that's longer than that is cut.
fn first_block(log: [u8], limit: BlockLimit) -> [u8] {
  if log.size < limit { return log }
  log[..(log[..limit].find_last('\n') else limit - 1) + 1]
}

// Passes each block of the log to `add`, once it has passed its checks.
pub fn unpack(edit archive: io.Reader, add: fn([u8]) fails io.Error) {
  read_signature(edit archive)
  var log_checksum = u32(0)
  loop {
    next = read_frame(edit archive)
    if next.packed.size != next.log_size { fail Damage.malformed }
    log_checksum = crc.crc32c(log_checksum, next.packed)
    if log_checksum != next.log_checksum { fail Damage.wrong_contents }
    if next.log_size == 0 { break }
    add(next.packed)
  }

  if archive.fill(1) > 0 { fail Damage.trailing_bytes }
}

fn read_signature(edit archive: io.Reader) {
  _ = archive.fill(signature.size + 1)
  start = archive.buffered().first_items(signature.size)
  if not signature.bytes.starts_with(start) { fail Damage.not_an_archive }
  found_version = archive.buffered().get(signature.size) else fail Damage.truncated
  if found_version != version { fail Damage.other_version }
  archive.skip(signature.size + 1)
}

fn read_frame(edit archive: io.Reader) -> Frame {
  _ = archive.fill(frame.header_size)
  size = frame.measure(archive.buffered())
  _ = archive.fill(size)
  next = frame.read(archive.buffered())
  archive.skip(size)
  next
}
