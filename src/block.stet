// Packs and unpacks one block of a log. A block that wouldn't shrink is stored as it is, which its
// size gives away. Any other starts with a byte for its method, which choice.stet picks.
import ./adaptive/layout as adaptive_layout
import ./adaptive/slots
import ./bulk/codings
import ./bulk/layout as bulk_layout
import ./bulk/matching
import ./bulk/rendering
import ./bulk/sorting { Padded }
import ./bulk/table { Table }
import ./choice { Doubt, min_bulk_size, suits_bulk }
import ./costs { Cost, Costs }
import ./damage { Damage }
import ./frame { BlockSize }
import ./versions { Version }

// The archive's format depends on the order of these cases.
type Method =
  | adaptive  // Learns as it goes, so it suits short streams and free text.
  | bulk      // Many times as fast, but it has to pay for its tables.

// The large buffers that a core keeps from block to block. What's in them makes no difference.
pub type Workspace { values: List<Int> = [], codes: List<Int> = [], stage: List<u8> = [] }

pub fn Workspace.new() -> Workspace { Workspace {} }

// The operator may delete the log next, so a bug in a coder has to be caught now. Each method
// unpacks what it has packed, and the second claim rests on that.
pub fn Workspace.pack(edit self, padded: Padded) -> List<u8> {
  claim result.size <= padded.size
  claim unpacks_to(result, padded.log())

  log = padded.log()
  packed = match take @pack_in_bulk(padded) {
    :settled(in_bulk) => in_bulk
    :in_doubt(in_bulk, doubt) => {
      adaptive = pack_adaptively(log)
      if doubt.is_borne_out(in_bulk.size, adaptive.size) { adaptive } else { in_bulk }
    }
    :unsuited => pack_adaptively(log)
  }

  if packed.size >= log.size { log } else { packed }
}

type BulkOutcome =
  | settled(List<u8>)
  | in_doubt(List<u8>, Doubt)  // The adaptive method may do much better.
  | unsuited                   // It would.

fn Workspace.pack_in_bulk(edit self, padded: Padded) -> BulkOutcome {
  claim if result is :settled(packed) | :in_doubt(packed, _) {
    packed.size >= padded.size or unpacks_to(packed, padded.log())
  }

  if padded.size < min_bulk_size { return :unsuited }
  var block = matching.to_table(padded, @values.take())
  if not suits_bulk(block, padded.size) { return :unsuited }

  // This can't wait for the table to be read back, since a rare slot's field isn't written.
  lost_bytes = codings.bytes_lost_across_messages(block)

  var start: List<u8> = [u8(Int(Method.bulk))]
  start.reserve_exact(padded.size / 16)
  packed = bulk_layout.write(start, block, edit @codes)
  @values = take block.values
  var spent = Costs {}
  {
    if method_of(packed) is not :bulk { fail Damage.malformed }
    (block, spent) = read_table(packed[1..], padded.size, versions.latest, edit self)
    rendering.check(block, padded, edit @stage)
  } catch _ {
    panic("a block that was just packed doesn't unpack to the same bytes")
  }

  doubt = choice.doubt_about(block, spent, lost_bytes, padded.size)
  @values = take block.values
  if doubt is some(reason) { :in_doubt(packed, reason) } else { :settled(packed) }
}

fn pack_adaptively(log: [u8]) -> List<u8> {
  require log.size <= frame.max_block_size

  claim result.size >= log.size or unpacks_to(result, log)

  packed =
    concat([[u8(Int(Method.adaptive))], adaptive_layout.write(slots.to_columns(log), log.size)])
  if packed.size >= log.size { return packed }
  restored = unpack_adaptive(packed[1..], log.size) catch _ {
    panic("a block that was just packed is refused")
  }

  if restored.log != log { panic("a block that was just packed unpacks to other bytes") }
  packed
}

pub fn is_adaptive(packed: [u8], log_size: BlockSize, version: Version) -> Bool {
  packed.size < log_size and (version is :first or packed.first() == u8(Int(Method.adaptive)))
}

pub data Unpacked { log: List<u8>, costs: Costs }

// `spare` is only passed for its memory.
pub fn Workspace.unpack(
  edit self,
  packed: [u8],
  log_size: BlockSize,
  version: Version,
  take spare: List<u8>,
) -> Unpacked fails Damage {
  claim if plain_unpack(packed, log_size, version) returns log { succeeds and result.log == log }

  if packed.size == log_size {
    var spent = Costs {}
    spent.charge(:stored, Cost { count: Int(log_size > 0), bytes: log_size })
    return Unpacked { log: packed, costs: spent }
  }

  if version is :first { return unpack_adaptive(packed, log_size) }
  var unpacked = match method_of(packed) {
    :adaptive => unpack_adaptive(packed[1..], log_size)
    :bulk => @unpack_bulk(packed[1..], log_size, version, spare)
  }

  unpacked.costs.charge(:framing, Cost { bytes: 1 })
  unpacked
}

fn method_of(packed: [u8]) -> Method fails Damage {
  Method.all.get(packed.first() else fail :malformed) else fail :malformed
}

fn unpack_adaptive(packed: [u8], log_size: BlockSize) -> Unpacked fails Damage {
  (columns, spent) = adaptive_layout.read(packed, log_size)
  Unpacked { log: columns.restore(log_size), costs: spent }
}

fn Workspace.unpack_bulk(
  edit self,
  packed: [u8],
  log_size: BlockSize,
  version: Version,
  take spare: List<u8>,
) -> Unpacked fails Damage {
  claim if plain_unpack_bulk(packed, log_size, version) returns wanted {
    succeeds and result.log == wanted
  }

  (block, spent) = read_table(packed, log_size, version, edit self)
  log = rendering.restore(block, log_size, edit @stage, spare)
  @values = take block.values
  Unpacked { log, costs: spent }
}

// The buffers are emptied, so that no block can depend on what an earlier one left in them.
fn read_table(
  packed: [u8],
  log_size: BlockSize,
  version: Version,
  edit workspace: Workspace,
) -> (Table, Costs) fails Damage {
  claim same as plain_read_table except [workspace]
  claim if succeeds {
    identical(result, plain_read_table(packed, log_size, version))
  }

  workspace.values.clear()
  workspace.codes.clear()
  bulk_layout.read(packed, log_size, version, workspace.values.take(), edit workspace.codes)
}

// The rest of this file is only for the proofs.

// The log that a block stands for, worked out with no workspace.
pub fn plain_unpack(packed: [u8], log_size: BlockSize, version: Version) -> List<u8> fails Damage {
  if packed.size == log_size { return packed }
  if version is :first { return unpack_adaptive(packed, log_size).log }
  match method_of(packed) {
    :adaptive => unpack_adaptive(packed[1..], log_size).log
    :bulk => plain_unpack_bulk(packed[1..], log_size, version)
  }
}

// To a proof, this is also none if unpacking would crash or hang.
fn known_log(packed: [u8], log_size: BlockSize) -> List<u8>? {
  plain_unpack(packed, log_size, versions.latest) catch _ { return none }
}

pub spec fn unpacks_to(packed: [u8], log: [u8]) -> Bool {
  packed.size <= log.size <= frame.max_block_size
    and known_log(packed, log.size) is some(found)
    and found == log
}

fn plain_unpack_bulk(packed: [u8], log_size: BlockSize, version: Version) -> List<u8> fails Damage {
  rendering.plain_restore(plain_read_table(packed, log_size, version).0, log_size)
}

fn plain_read_table(packed: [u8], log_size: BlockSize, version: Version) -> (Table, Costs)
    fails Damage {
  var codes = List<Int>()
  bulk_layout.read(packed, log_size, version, [], edit codes)
}

// Whatever the two cores' buffers hold, one unpacks what the other packed.
pub fn comes_back(
  padded: Padded,
  edit packer: Workspace,
  edit unpacker: Workspace,
  take spare: List<u8>,
) -> Bool {
  claim succeeds and result

  packed = packer.pack(padded)
  unpacker.unpack(packed, padded.size, versions.latest, spare).log == padded.log()
}
