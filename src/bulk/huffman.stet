// Builds Huffman codes, and writes and reads the lengths that describe one.
import ../damage { Damage }
import ./bits { Reader, Writer }

// This keeps a decoder's table in the fastest cache.
pub const max_length = 11
pub const max_symbols = 1 << max_length

pub type Length = Int where 1 <= it <= max_length

// `bits` are in the order that they're written, from the lowest.
pub data Code { symbol: Size, length: Length = 1, bits: u64 = 0 } where bits < 1 << 16

// Returns a code for each symbol that occurs, in order. Two have to.
pub fn build(counts: [u32]) -> List<Code> {
  require counts.size <= max_symbols

  // A leaf is a count above the index of its code, so that plain numbers can be sorted.
  var codes = List<Code>(), leaves = List<Int>(), total = 0
  for symbol, count in counts {
    if count == 0 { continue }
    leaves.push((Int(count) << max_length) | codes.size)
    codes.push(Code { symbol })
    total += count
  }

  leaves.sort()

  // Treating the rarest symbols as less rare makes the tree shallower.
  var least = total >> max_length, depths = depths_of(leaves, least)
  while depths[0] > max_length {
    least = 2 * least + 1
    depths = depths_of(leaves, least)
  }

  for i, leaf in leaves { codes[leaf % max_symbols].length = depths[i] }
  assign_bits(edit codes)
  codes
}

// Returns the depth of each leaf, and then of each branch. The first leaf is as deep as any.
fn depths_of(leaves: [Int], least: Int) -> List<Int> {
  require leaves.size >= 2

  // Both the leaves and the branches are in order of weight, so the lightest is first in one.
  size = leaves.size
  var nodes = List.filled(2 * size - 1, Int.max_value()), leaf = 0, branch = size
  for i in 0..size { nodes[i] = max(leaves[i] >> max_length, least) }
  for parent in size..nodes.size {
    var weight = 0
    for _ in 0..2 {
      is_leaf = (leaf < size) & (nodes[leaf] <= nodes[branch])
      child = if is_leaf { leaf } else { branch }
      leaf += Int(is_leaf)
      branch += Int(not is_leaf)
      weight += replace(edit nodes[child], parent)
    }

    nodes[parent] = weight
  }

  nodes[nodes.size - 1] = 0
  for i in reverse 0..nodes.size - 1 { nodes[i] = nodes[nodes[i]] + 1 }
  nodes
}

const reversed: List<u16> =
  List.filled_by(max_symbols, i => { u16(i).reverse_bits() >> (16 - max_length) })

// How much of the tree is taken by those of the first `count` codes with lengths in `low..high`.
spec fn space(codes: [Code], count: Int, low: Int, high: Int) -> Int {
  claim result >= 0 and (max(low, 1) < high or result == 0)

  code = codes.get(count - 1) else return 0
  space(codes, count - 1, low, high)
    + if low <= code.length < high { max_symbols >> code.length } else { 0 }
}

spec fn space_at(codes: [Code], count: Int, length: Int) -> Int {
  space(codes, count, length, length + 1)
}

spec fn space_below(codes: [Code], length: Int) -> Int { space(codes, codes.size, 0, length) }
spec fn all_space(codes: [Code]) -> Int { codes.sum(code => max_symbols >> code.length) }

proof fn spaces_add_up(codes: [Code], count: Int, length: Int) {
  require 0 <= count <= codes.size, length >= 0
  decreases count

  claim space(codes, count, 0, length) + space_at(codes, count, length)
    == space(codes, count, 0, length + 1)
  claim space(codes, count, 0, length + 1) <= all_space(codes[..count])

  if count > 0 { spaces_add_up(codes, count - 1, length) }
}

proof fn space_grows(codes: [Code], count: Int, length: Int) {
  require 0 <= count <= codes.size
  decreases codes.size - count

  claim space_at(codes, count, length) <= space_at(codes, codes.size, length)

  if count < codes.size { space_grows(codes, count + 1, length) }
}

// Gives out the canonical codes. The lengths have to fill the tree exactly.
fn assign_bits(edit codes: [Code]) {
  require codes.sum(code => max_symbols >> code.length) == max_symbols

  claim never panics

  spec given = codes
  prove every length in 0..=max_length {
    space_below(given, length) + space_at(given, given.size, length)
        == space_below(given, length + 1)
      and space_below(given, length + 1) <= max_symbols
  } by {
    spaces_add_up(given, given.size, length)
  }

  var next = [0; max_length + 2]
  for code in codes { next[code.length + 1] += max_symbols >> code.length }

  for length in 1..max_length + 1 {
    invariant every n in 1..=length { next[n] == space_below(given, n) }
    invariant every n in length..=max_length { next[n + 1] == space_at(given, given.size, n) }

    next[length + 1] += next[length]
  }

  for i, edit code in codes {
    invariant every n in 1..=max_length { next[n] == space_below(given, n) + space_at(given, i, n) }

    proof space_grows(given, i + 1, code.length)
    code.bits = u64(reversed[next[code.length]])
    next[code.length] += max_symbols >> code.length
  }
}

pub fn put(edit writer: Writer, codes: [Code]) {
  var next_symbol = 0, length = 0
  for code in codes {
    writer.put_count(code.symbol - next_symbol)
    writer.put_step(code.length - length)
    (next_symbol, length) = (code.symbol + 1, code.length)
  }
}

// Reads lengths until they fill the tree, so any bits at all begin with one of the codes.
pub fn read(edit reader: Reader) -> List<Code> fails Damage {
  claim if succeeds { result.size > 0 }
  claim never panics

  var codes = List<Code>(), next_symbol = 0, last_length = 0, room = max_symbols
  while room > 0 {
    invariant room == max_symbols - all_space(codes)

    symbol = next_symbol + reader.count(max_symbols - 1 - next_symbol)
    length = Length.of(last_length + reader.step(max_length)) else fail :malformed
    codes.push(Code { symbol, length })
    (next_symbol, last_length) = (symbol + 1, length)
    room -= max_symbols >> length
  }

  if room < 0 { fail :malformed }
  assign_bits(edit codes)
  codes
}
