// An archive is a signature, a frame for each block of the log, and an empty frame that marks the
// end. Blocks are packed separately, so only a few of them are in memory at a time.
import cores
import crc
import io
import parallel
import ./block { Unpacked }
import ./costs { Cost, Costs }
import ./damage { Damage }
import ./frame { Frame }

const signature = "FLOG"
const version: u8 = 1

pub type BlockLimit = Int where 1 <= it <= frame.max_block_size

// One block is worked on for each core, up to a limit that bounds the memory on a large machine.
fn batch_size() -> Int { min(cores.count(), 8) }

pub fn pack(edit log: io.Reader, block_limit: BlockLimit, add: fn([u8]) fails io.Error) {
  add(concat([signature, [version]]))
  var log_checksum = u32(0)
  while log.fill(1) > 0 {
    blocks = read_blocks(edit log, block_limit)
    for i, packed in take parallel.map(blocks, bytes => block.pack(bytes)) {
      log_checksum = crc.crc32c(log_checksum, blocks[i])
      add(frame.write(Frame { log_size: blocks[i].size, log_checksum, packed }))
    }
  }

  add(frame.write(Frame { log_size: 0, log_checksum, packed: [] }))
}

fn read_blocks(edit log: io.Reader, limit: BlockLimit) -> List<List<u8>> {
  var blocks = List<List<u8>>()
  while blocks.size < batch_size() and log.fill(limit) > 0 {
    bytes = copy first_block(log.buffered(), limit)
    log.skip(bytes.size)
    blocks.push(bytes)
  }

  blocks
}

// Returns as many whole lines as fit in the limit. A line that's longer than that is cut.
fn first_block(log: [u8], limit: BlockLimit) -> [u8] {
  claim log.starts_with(result) and result.size <= limit
  claim result.is_empty() == log.is_empty()

  if log.size < limit { return log }
  log[..(log[..limit].find_last('\n') else limit - 1) + 1]
}

pub fn unpack(edit archive: io.Reader, add: fn([u8]) fails io.Error) {
  each_block(edit archive, unpacked => add(unpacked.log))
}

// Checks the whole archive. Returns the size of its log, and where its own bytes went.
pub fn survey(edit archive: io.Reader) -> (Int, Costs) {
  var log_size = 0, spent = Costs {}
  spent.charge(:framing, Cost { bytes: signature.size + 1 })
  each_block(edit archive, unpacked => {
    log_size += unpacked.log.size
    spent.add(unpacked.costs)
    spent.charge(:framing, Cost { count: 1, bytes: frame.header_size })
  })

  (log_size, spent)
}

// Visits each block once it has passed its checks, down to the empty one at the end.
fn each_block(edit archive: io.Reader, visit: fn(Unpacked) fails io.Error) {
  read_signature(edit archive)
  var log_checksum = u32(0)
  loop {
    frames = read_frames(edit archive)
    for i, unpacked in parallel.map(frames, next => block.unpack(next.packed, next.log_size)) {
      log_checksum = crc.crc32c(log_checksum, unpacked.log)
      if log_checksum != frames[i].log_checksum { fail Damage.wrong_contents }
      visit(unpacked)
    }

    if has_ended(frames) { break }
  }

  if archive.fill(1) > 0 { fail Damage.trailing_bytes }
}

fn read_signature(edit archive: io.Reader) {
  _ = archive.fill(signature.size + 1)
  start = archive.buffered().first_items(signature.size)
  if not signature.bytes.starts_with(start) { fail Damage.not_an_archive }
  found_version = archive.buffered().get(signature.size) else fail Damage.truncated
  if found_version != version { fail Damage.other_version }
  archive.skip(signature.size + 1)
}

fn has_ended(frames: [Frame]) -> Bool { frames.last() is some(last) and last.log_size == 0 }

fn read_frames(edit archive: io.Reader) -> List<Frame> {
  var frames = List<Frame>()
  while frames.size < batch_size() and not has_ended(frames) {
    frames.push(read_frame(edit archive))
  }

  frames
}

fn read_frame(edit archive: io.Reader) -> Frame {
  _ = archive.fill(frame.header_size)
  size = frame.measure(archive.buffered())
  _ = archive.fill(size)
  next = frame.read(archive.buffered())
  archive.skip(size)
  next
}
