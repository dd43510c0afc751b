// Packs and unpacks one block of a log. A block that wouldn't shrink is stored as it is, which its
// size gives away. Any other starts with a byte for its method.
import ./adaptive/layout as adaptive_layout
import ./adaptive/slots
import ./bulk/codings
import ./bulk/layout as bulk_layout
import ./bulk/matching
import ./bulk/rendering
import ./bulk/sorting { Padded }
import ./bulk/table { Table }
import ./costs { Cost, Costs }
import ./damage { Damage }
import ./formats { Format }
import ./frame { BlockSize }
import ./tokens { Lines }
import ./versions { Version }

// The archive's format depends on the order of these cases.
type Method =
  | adaptive  // Learns as it goes, so it suits short streams and free text.
  | bulk      // Many times as fast, but it has to pay for its tables.

// The large buffers that a core keeps from block to block. What's in them makes no difference.
pub type Workspace { values: List<Int> = [], codes: List<Int> = [], stage: List<u8> = [] }

pub fn Workspace.new() -> Workspace { Workspace {} }

// The operator may delete the log next, so a bug in a coder has to be caught now. Each method
// unpacks what it has packed, and the second claim rests on that.
pub fn Workspace.pack(edit self, padded: Padded) -> List<u8> {
  claim result.size <= padded.size
  claim unpacks_to(result, padded.log())

  log = padded.log()
  packed = match take @pack_in_bulk(padded) {
    :settled(in_bulk) => in_bulk
    :in_doubt(in_bulk) => shorter(in_bulk, pack_adaptively(log))
    :suspect(in_bulk) => unless_far_shorter(in_bulk, pack_adaptively(log))
    :unsuited => pack_adaptively(log)
  }

  if packed.size >= log.size { log } else { packed }
}

fn shorter(take one: List<u8>, take other: List<u8>) -> List<u8> {
  if other.size < one.size { other } else { one }
}

// Earlier releases kept these blocks in bulk, and an archive only changes where that costs much.
fn unless_far_shorter(take in_bulk: List<u8>, take other: List<u8>) -> List<u8> {
  if in_bulk.size > other.size * 5 / 4 + 200 { other } else { in_bulk }
}

// A smaller block can't pay for the tables.
const min_bulk_size = 1 << 19

type BulkOutcome =
  | settled(List<u8>)
  | in_doubt(List<u8>)  // The adaptive method may do much better.
  | suspect(List<u8>)   // So it may here, if the log changes partway.
  | unsuited            // It would.

fn Workspace.pack_in_bulk(edit self, padded: Padded) -> BulkOutcome {
  claim if result is :settled(packed) | :in_doubt(packed) | :suspect(packed) {
    packed.size >= padded.size or unpacks_to(packed, padded.log())
  }

  if padded.size < min_bulk_size { return :unsuited }
  var block = matching.to_table(padded, @values.take())
  if not suits_bulk(block, padded.size) { return :unsuited }

  // This can't wait for the table to be read back, since a rare slot's field isn't written.
  lost_bytes = codings.bytes_lost_across_messages(block)

  var start: List<u8> = [u8(Int(Method.bulk))]
  start.reserve_exact(padded.size / 16)
  packed = bulk_layout.write(start, block, edit @codes)
  @values = take block.values
  var spent = Costs {}
  {
    if method_of(packed) is not :bulk { fail Damage.malformed }
    (block, spent) = read_table(packed[1..], padded.size, versions.latest, edit self)
    rendering.check(block, padded, edit @stage)
  } catch _ {
    panic("a block that was just packed doesn't unpack to the same bytes")
  }

  is_doubted = is_in_doubt(block, spent, lost_bytes, padded.size)
  is_suspected = is_suspect(block, spent, padded.size)
  @values = take block.values
  if is_doubted {
    :in_doubt(packed)
  } else if is_suspected {
    :suspect(packed)
  } else {
    :settled(packed)
  }
}

// In bulk, a stream has one code for the whole block, and literals and leftover lines get a quick
// coder. The adaptive method follows a log as it changes, which tells most on cheap values, on
// names, and on numbers that carry on across messages (`lost_bytes`). The limits come from
// comparing the two on generated logs. The farm takes six bits an item, a fifth of it for names.
fn is_in_doubt(block: Table, spent: Costs, lost_bytes: Int, log_size: BlockSize) -> Bool {
  size = spent.total_bytes()
  if size < log_size / 8192 { return false }  // There's next to nothing left to save.
  bits_per_item = 8 * size / (block.value_count() + block.order.size)
  bits_per_item < 1
    or 5 * (spent.bytes_of(:literals) + spent.bytes_of(:leftovers)) > size
    or 3 * spent.bytes_of(:names) > size
    or 8 * lost_bytes > size
    or (bits_per_item < 4 and 16 * block.repeat_count() > block.value_count())
}

// Whether most of the block went on a counter that's kept as text, or on an order of lines that
// takes about a bit each. A change halfway through a log can cause either.
fn is_suspect(block: Table, spent: Costs, log_size: BlockSize) -> Bool {
  size = spent.total_bytes()
  if size < log_size / 8192 { return false }
  if 8 * spent.bytes_of(:order) > 7 * size { return 4 * size < block.order.size }
  2 * spent.bytes_of(:text) > size
    and block.dictionaries.any(dictionary => 2 * dictionary.size > size and counts_up(dictionary))
}

// Whether many entries are numbers that are a little more than the one before, going by a sample.
fn counts_up(dictionary: Lines) -> Bool {
  var steps = 0
  for i in 0..32 {
    (_, some(rest)) = dictionary[i * dictionary.size / 32..].cut('\n') else continue
    (one, some(later)) = rest.cut('\n') else continue
    format = Format.of(one) else continue
    (some(from), some(to)) = (format.read(one), format.read(later.cut('\n').0)) else continue
    steps += Int(from < to <= from + 64)
  }

  steps >= 8
}

// The log has to be mostly templates, with enough values in each slot.
fn suits_bulk(block: Table, log_size: BlockSize) -> Bool {
  slot_count = block.groups.sum(group => group.slots.size)
  is_mostly_slots = 8 * block.leftovers.size <= log_size and 3 * block.text_size() <= log_size
  is_mostly_slots and 32 * slot_count <= block.value_count() <= log_size
}

fn pack_adaptively(log: [u8]) -> List<u8> {
  require log.size <= frame.max_block_size

  claim result.size >= log.size or unpacks_to(result, log)

  packed =
    concat([[u8(Int(Method.adaptive))], adaptive_layout.write(slots.to_columns(log), log.size)])
  if packed.size >= log.size { return packed }
  restored = unpack_adaptive(packed[1..], log.size) catch _ {
    panic("a block that was just packed is refused")
  }

  if restored.log != log { panic("a block that was just packed unpacks to other bytes") }
  packed
}

pub fn is_adaptive(packed: [u8], log_size: BlockSize, version: Version) -> Bool {
  packed.size < log_size and (version is :first or packed.first() == u8(Int(Method.adaptive)))
}

pub data Unpacked { log: List<u8>, costs: Costs }

// `spare` is only passed for its memory.
pub fn Workspace.unpack(
  edit self,
  packed: [u8],
  log_size: BlockSize,
  version: Version,
  take spare: List<u8>,
) -> Unpacked fails Damage {
  claim if plain_unpack(packed, log_size, version) returns log { succeeds and result.log == log }

  if packed.size == log_size {
    var spent = Costs {}
    spent.charge(:stored, Cost { count: Int(log_size > 0), bytes: log_size })
    return Unpacked { log: packed, costs: spent }
  }

  if version is :first { return unpack_adaptive(packed, log_size) }
  var unpacked = match method_of(packed) {
    :adaptive => unpack_adaptive(packed[1..], log_size)
    :bulk => @unpack_bulk(packed[1..], log_size, version, spare)
  }

  unpacked.costs.charge(:framing, Cost { bytes: 1 })
  unpacked
}

fn method_of(packed: [u8]) -> Method fails Damage {
  Method.all.get(packed.first() else fail :malformed) else fail :malformed
}

fn unpack_adaptive(packed: [u8], log_size: BlockSize) -> Unpacked fails Damage {
  (columns, spent) = adaptive_layout.read(packed, log_size)
  Unpacked { log: columns.restore(log_size), costs: spent }
}

fn Workspace.unpack_bulk(
  edit self,
  packed: [u8],
  log_size: BlockSize,
  version: Version,
  take spare: List<u8>,
) -> Unpacked fails Damage {
  claim if plain_unpack_bulk(packed, log_size, version) returns wanted {
    succeeds and result.log == wanted
  }

  (block, spent) = read_table(packed, log_size, version, edit self)
  log = rendering.restore(block, log_size, edit @stage, spare)
  @values = take block.values
  Unpacked { log, costs: spent }
}

// The buffers are emptied, so that no block can depend on what an earlier one left in them.
fn read_table(
  packed: [u8],
  log_size: BlockSize,
  version: Version,
  edit workspace: Workspace,
) -> (Table, Costs) fails Damage {
  claim same as plain_read_table except [workspace]
  claim if succeeds {
    identical(result, plain_read_table(packed, log_size, version))
  }

  workspace.values.clear()
  workspace.codes.clear()
  bulk_layout.read(packed, log_size, version, workspace.values.take(), edit workspace.codes)
}

// The rest of this file is only for the proofs.

// The log that a block stands for, worked out with no workspace.
pub fn plain_unpack(packed: [u8], log_size: BlockSize, version: Version) -> List<u8> fails Damage {
  if packed.size == log_size { return packed }
  if version is :first { return unpack_adaptive(packed, log_size).log }
  match method_of(packed) {
    :adaptive => unpack_adaptive(packed[1..], log_size).log
    :bulk => plain_unpack_bulk(packed[1..], log_size, version)
  }
}

// To a proof, this is also none if unpacking would crash or hang.
fn known_log(packed: [u8], log_size: BlockSize) -> List<u8>? {
  plain_unpack(packed, log_size, versions.latest) catch _ { return none }
}

pub spec fn unpacks_to(packed: [u8], log: [u8]) -> Bool {
  packed.size <= log.size <= frame.max_block_size
    and known_log(packed, log.size) is some(found)
    and found == log
}

fn plain_unpack_bulk(packed: [u8], log_size: BlockSize, version: Version) -> List<u8> fails Damage {
  rendering.plain_restore(plain_read_table(packed, log_size, version).0, log_size)
}

fn plain_read_table(packed: [u8], log_size: BlockSize, version: Version) -> (Table, Costs)
    fails Damage {
  var codes = List<Int>()
  bulk_layout.read(packed, log_size, version, [], edit codes)
}

// Whatever the two cores' buffers hold, one unpacks what the other packed.
pub fn comes_back(
  padded: Padded,
  edit packer: Workspace,
  edit unpacker: Workspace,
  take spare: List<u8>,
) -> Bool {
  claim succeeds and result

  packed = packer.pack(padded)
  unpacker.unpack(packed, padded.size, versions.latest, spare).log == padded.log()
}
