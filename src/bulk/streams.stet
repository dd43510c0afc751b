// The entropy coder for a whole stream of Ints, whose number the reader already knows. A stream is
// written in whichever of these ways suits it:
//
//   plain    its lowest value, and each value's distance from that in a fixed width
//   coded    a Huffman code for each value's sign and top bits, followed by its other bits
//   sparse   its usual value, and streams for where the others are and what they are
//   split    a stream for each third of the bits, for values that are too wide for the others
//   runs     streams for how long each value holds still, and for what it is
//
// Distances wrap, so any Ints come back.
import ../damage { Damage }
import ../versions { Version }
import ./bits { Reader, Tip, Width, Writer }
import ./huffman { Code }

// The archive's format depends on the order of these cases.
type Method = plain | coded | sparse | split | runs

// The second version has no runs, so it takes a bit less.
fn method_width(version: Version) -> Width {
  if version is :second { 2 } else { 3 }
}

// What the values are, which decides how they're grouped into symbols.
pub type Kind =
  | amounts      // Those that are near each other are about as likely.
  | differences  // The same, but they lie around zero.
  | labels       // Each small one has odds of its own.
  | bytes

// How many bits after a value's leading one go into its symbol.
type Precision = Int where 0 <= it <= 7

fn Kind.precision(self, count: Size) -> Precision {
  match self {
    :amounts | :differences => (u64(count).bit_width() - 8).clamp(1, 4)
    :labels => (u64(count).bit_width() - 4).clamp(1, 7)
    :bytes => 7
  }
}

const max_width = 31

// A shorter stream can't pay for a table.
const min_coded = 12

// A long stream is decoded from four places at once, since each code waits for the one before it.
const lane_count = 4
const min_laned = 256

pub fn put(edit writer: Writer, values: [Int], kind: Kind) { put_at(edit writer, values, kind, 0) }

// The streams that make up another are one level further down. Only the top one may be split.
const max_depth = 3

fn put_at(edit writer: Writer, values: [Int], kind: Kind, depth: Int) {
  if values.is_empty() { return }
  (lowest, highest) = bounds(values)
  width = u64.wrap(highest -% lowest).bit_width()
  if width > max_width { return put_split(edit writer, values, kind) }
  if width == 0 or values.size < min_coded { return put_plain(edit writer, values, lowest, width) }
  if depth < max_depth and usual_value(values, values.size.ceil_div(16)) is some(usual) {
    return put_sparse(edit writer, values, usual, kind, depth)
  }

  base = if kind is :amounts { lowest } else { 0.clamp(lowest, highest) }
  magnitude = max(highest - base, base - lowest)
  var precision = kind.precision(values.size)
  while symbol_of(-1 - magnitude, precision) >= huffman.max_symbols { precision -= 1 }

  var symbols = List.filled(values.size, u16(0))
  find_symbols(values, base, precision, edit symbols)
  counts = count_symbols(symbols, symbol_of(-1 - magnitude, precision) + 1)

  // The quick look above can fall in step with a counter, and so miss the usual value.
  has_usual_symbol = counts.any(count => 3 * Int(count) >= 2 * values.size)
  if depth < max_depth and has_usual_symbol and usual_value(values, 1) is some(usual) {
    return put_sparse(edit writer, values, usual, kind, depth)
  }

  if counts[symbols[0]] == u32(values.size) { return put_plain(edit writer, values, lowest, width) }

  // A table takes about five bits for each symbol. Plain values are quicker, so they win a tie.
  codes = huffman.build(counts)
  cost = codes.sum(code => 5 + Int(counts[code.symbol]) * total_width(code, precision))
  if depth < max_depth and holds_still(values, counts, precision) {
    (before, start) = (writer.tip, writer.position())
    put_runs(edit writer, values, kind, depth)
    if writer.position() - start < min(cost, width * values.size) { return }
    writer.tip = before
  }

  if cost + cost / 128 >= width * values.size {
    return put_plain(edit writer, values, lowest, width)
  }

  put_method(edit writer, :coded)
  writer.put_int(base)
  writer.put(u64(precision), 3)
  huffman.put(edit writer, codes)
  writer.make_room(cost + 128)
  put_lanes(
    edit writer,
    values,
    symbols,
    encodings(codes, base, precision),
    widest(codes, precision),
  )
}

fn put_method(edit writer: Writer, method: Method) {
  writer.put(u64(Int(method)), method_width(versions.latest))
}

pub simd fn bounds(values: [Int]) -> (Int, Int) {
  var lows = [Int.max_value(); 8], highs = [Int.min_value(); 8]
  whole = values.size & ~7
  for at in 0..whole by 8 {
    for k in 0..8 {
      (lows[k], highs[k]) = (min(lows[k], values[at + k]), max(highs[k], values[at + k]))
    }
  }

  var lowest = Int.max_value(), highest = Int.min_value()
  for k in 0..8 {
    (lowest, highest) = (min(lowest, lows[k]), max(highest, highs[k]))
  }

  for value in values[whole..] {
    (lowest, highest) = (min(lowest, value), max(highest, value))
  }

  (lowest, highest)
}

const part_shifts = [0, max_width, 2 * max_width]

// Each part keeps what its kind is measured from: amounts stay above their lowest, and the others
// around zero. A few wide values then leave the rest as cheap as they were.
fn put_split(edit writer: Writer, values: [Int], kind: Kind) {
  put_method(edit writer, :split)
  var rests = values.list(), parts = List.filled(values.size, 0)
  for _ in part_shifts {
    floor = if kind is :amounts { bounds(rests).0 } else { -(1 << (max_width - 1)) }
    for i, edit rest in rests {
      parts[i] = floor +% ((rest -% floor) & ((1 << max_width) - 1))
      rest = (rest -% parts[i]) >> max_width
    }

    put_at(edit writer, parts, kind, 1)
  }
}

simd fn put_plain(edit writer: Writer, values: [Int], lowest: Int, width: Width) {
  put_method(edit writer, :plain)
  writer.put_int(lowest)
  writer.put_count(width)
  if width == 0 { return }
  writer.make_room(width * values.size)
  var tip = writer.tip
  edit bytes = writer.bytes[..]
  for value in values { tip.put(edit bytes, u64.wrap(value -% lowest), width) }
  writer.tip = tip
}

// Returns a value that makes up two thirds of the stream. It can only miss one if `stride` is
// over 1.
simd fn usual_value(values: [Int], stride: Int) -> Int? {
  var candidate = 0, lead = 0
  for at in 0..values.size by stride {
    value = values[at]
    candidate = if lead == 0 { value } else { candidate }
    lead += if value == candidate { 1 } else { -1 }
  }

  if lead < 4 { return none }
  var count = 0
  for value in values { count += Int(value == candidate) }
  if 3 * count >= 2 * values.size { candidate } else { none }
}

simd fn put_sparse(edit writer: Writer, values: [Int], usual: Int, kind: Kind, depth: Int) {
  var gaps = List<Int>(), others = List<Int>(), next = 0
  for start in 0..values.size by 64 {
    var unusual = u64(0)
    for k, value in values[start..].first_items(64) { unusual |= u64(Int(value != usual)) << k }
    while unusual != 0 {
      at = start + unusual.trailing_zeros()
      gaps.push(at - next)
      others.push(values[at])
      next = at + 1
      unusual &= unusual - 1
    }
  }

  put_method(edit writer, :sparse)
  writer.put_int(usual)
  writer.put_count(others.size)
  put_at(edit writer, gaps, :amounts, depth + 1)
  put_at(edit writer, others, kind, depth + 1)
}

pub simd fn count_repeats(values: [Int]) -> Size {
  var count = 0
  for i in 1..values.size { count += Int(values[i] == values[i - 1]) }
  count
}

// Whether values repeat clearly more often than their symbols' counts would have them do by chance.
// A symbol's values are taken to be equally likely, since that's how they'd be paid for.
fn holds_still(values: [Int], counts: [u32], precision: Precision) -> Bool {
  var equal_pairs = 0
  for symbol, count in counts {
    equal_pairs += (Int(count) * Int(count)) >> extra_width(symbol, precision)
  }

  count_repeats(values) > equal_pairs / values.size + values.size / 16
}

fn put_runs(edit writer: Writer, values: [Int], kind: Kind, depth: Int) {
  var lengths = List<Int>(), held = List<Int>(), start = 0
  for end in 1..=values.size {
    if values.get(end) == values[start] { continue }
    lengths.push(end - start)
    held.push(values[start])
    start = end
  }

  put_method(edit writer, :runs)
  writer.put_count(held.size)
  put_at(edit writer, lengths, :amounts, depth + 1)
  put_at(edit writer, held, kind, depth + 1)
}

// A symbol stands for the distances that have the same sign, width and top bits. Those of small
// distances stand for only one.
inline fn symbol_of(distance: Int, precision: Precision) -> Int {
  magnitude = u64.wrap(distance ^ (distance >> 63))
  extra = (magnitude >> (precision + 1)).bit_width()
  2 *% ((extra << precision) +% Int.wrap(magnitude >> (extra & 63))) +% Int(distance < 0)
}

// The number of bits that follow a symbol's code.
inline fn extra_width(symbol: Size, precision: Precision) -> Size {
  max((symbol >> (precision + 1)) - 1, 0)
}

inline fn total_width(code: Code, precision: Precision) -> Size {
  code.length + extra_width(code.symbol, precision)
}

fn widest(codes: [Code], precision: Precision) -> Size {
  var width = 0
  for code in codes { width = max(width, total_width(code, precision)) }
  width
}

// The lowest distance that has this symbol.
inline fn first_of(symbol: Size, precision: Precision) -> Int {
  extra = extra_width(symbol, precision)
  top = symbol / 2 - (extra << precision)
  (if symbol % 2 == 0 { top } else { -1 - top }) * (1 << extra)
}

simd fn find_symbols(values: [Int], base: Int, precision: Precision, edit symbols: [u16]) {
  require symbols.size == values.size

  whole = values.size & ~7
  for at in 0..whole by 8 {
    var row = [0; 8]
    for k in 0..8 { row[k] = symbol_of(values[at + k] -% base, precision) }
    for k in 0..8 { symbols[at + k] = u16.wrap(row[k]) }
  }

  for i in whole..values.size { symbols[i] = u16(symbol_of(values[i] - base, precision)) }
}

// A count can't wrap, since no stream is that long.
fn count_symbols(symbols: [u16], alphabet_size: Size) -> List<u32> {
  var counts = List.filled(alphabet_size, u32(0))
  whole = symbols.size & ~3
  for at in 0..whole by 4 {
    for k in 0..4 { counts[symbols[at + k]] = counts[symbols[at + k]] +% 1 }
  }

  for symbol in symbols[whole..] { counts[symbol] += 1 }
  counts
}

type Shift = u16 where it <= 56

// A value's field is `(value << length) + offset`, which wraps to its code and its extra bits.
type Encoding { offset: u64 = 0, length: Shift = 1, width: Shift = 0 }

fn encodings(codes: [Code], base: Int, precision: Precision) -> List<Encoding> {
  var table = List.filled(codes[codes.size - 1].symbol + 1, Encoding {})
  for code in codes {
    first = u64.wrap(base +% first_of(code.symbol, precision))
    table[code.symbol] = Encoding {
      offset: code.bits -% (first <<% code.length),
      length: u16(code.length),
      width: u16(total_width(code, precision)),
    }
  }

  table
}

// The width of the field that gives a lane's size in bits.
fn lane_size_width(lane_size: Size) -> Width { u64(56 * lane_size).bit_width() }

// The last lane also has the values that are left over, and needs no size.
fn put_lanes(edit writer: Writer, values: [Int], symbols: [u16], table: [Encoding], widest: Size) {
  if values.size < min_laned {
    return put_codes(edit writer, values, symbols, table, widest)
  }

  size = values.size / lane_count
  sizes_at = writer.position()
  for _ in 1..lane_count { writer.tip.put(edit writer.bytes, 0, lane_size_width(size)) }
  for lane in 0..lane_count - 1 {
    start = writer.position()
    put_codes(edit writer, values.chunk(lane, size), symbols.chunk(lane, size), table, widest)
    writer.patch(sizes_at + lane * lane_size_width(size), u64(writer.position() - start))
  }

  done = (lane_count - 1) * size
  put_codes(edit writer, values[done..], symbols[done..], table, widest)
}

simd fn put_codes(
  edit writer: Writer,
  values: [Int],
  symbols: [u16],
  table: [Encoding],
  widest: Size,
) {
  require symbols.size == values.size

  var tip = writer.tip
  edit bytes = writer.bytes[..]
  done = if widest <= 14 {
    put_groups(edit tip, edit bytes, values, symbols, table, 4)
  } else if widest <= 28 {
    put_groups(edit tip, edit bytes, values, symbols, table, 2)
  } else {
    0
  }

  _ = put_groups(edit tip, edit bytes, values[done..], symbols[done..], table, 1)
  writer.tip = tip
}

// Writes as many whole groups as there are, each with one store, and returns how many values it
// took.
inline fn put_groups(
  edit tip: Tip,
  edit bytes: [u8],
  values: [Int],
  symbols: [u16],
  table: [Encoding],
  group_size: Int,
) -> Size {
  var at: Size = 0
  while at + group_size <= values.size {
    var fields = u64(0), width = 0
    for k in 0..group_size {
      encoding = table[symbols[at + k]]
      fields |= ((u64.wrap(values[at + k]) <<% encoding.length) +% encoding.offset) <<% (width & 63)
      width += encoding.width
    }

    tip.put(edit bytes, fields, width)
    at += group_size
  }

  at
}

// Fills `values` from the stream.
pub fn read(edit reader: Reader, edit values: [Int]) fails Damage {
  // It's never more than `max_depth` streams deep.
  claim never panics except ["deep recursion"]
  claim terminates

  read_at(edit reader, edit values, 0)
}

pub fn read_list(edit reader: Reader, count: Size) -> List<Int> fails Damage {
  var values = List.filled(count, 0)
  read(edit reader, edit values)
  values
}

fn read_at(edit reader: Reader, edit values: [Int], depth: Int) fails Damage {
  require 0 <= depth <= max_depth
  decreases (max_depth - depth, 1)

  if values.is_empty() { return }
  method = Method.all.get(Int(reader.field(method_width(reader.version)))) else fail :malformed
  match method {
    :plain => read_plain(edit reader, edit values)
    :coded => read_coded(edit reader, edit values)
    :sparse if depth < max_depth => read_sparse(edit reader, edit values, depth)
    :runs if depth < max_depth => read_runs(edit reader, edit values, depth)
    :split if depth == 0 => read_split(edit reader, edit values)
    else => fail :malformed
  }
}

simd fn read_plain(edit reader: Reader, edit values: [Int]) fails Damage {
  lowest = reader.int()
  width = reader.count(max_width)
  if width == 0 { return values.fill(lowest) }
  bytes = reader.bytes
  var position = reader.position
  for edit value in values {
    value = lowest +% Int(bits.window(bytes, position) & bits.low_mask(width))
    position += width
  }

  reader.position = position
}

simd fn read_sparse(edit reader: Reader, edit values: [Int], depth: Int) fails Damage {
  require 0 <= depth < max_depth
  decreases (max_depth - depth, 0)

  values.fill(reader.int())
  var gaps = List.filled(reader.count(values.size), 0), others = List.filled(gaps.size, 0), next = 0
  read_at(edit reader, edit gaps, depth + 1)
  read_at(edit reader, edit others, depth + 1)
  for i, gap in gaps {
    if not 0 <= gap < values.size - next { fail :malformed }
    values[next + gap] = others[i]
    next += gap + 1
  }
}

simd fn read_runs(edit reader: Reader, edit values: [Int], depth: Int) fails Damage {
  require 0 <= depth < max_depth
  decreases (max_depth - depth, 0)

  var lengths = List.filled(reader.count(values.size), 0), held = List.filled(lengths.size, 0)
  read_at(edit reader, edit lengths, depth + 1)
  read_at(edit reader, edit held, depth + 1)
  var done = 0
  for i, length in lengths {
    if not 1 <= length <= values.size - done { fail :malformed }
    values[done..done + length].fill(held[i])
    done += length
  }

  if done < values.size { fail :malformed }
}

fn read_split(edit reader: Reader, edit values: [Int]) fails Damage {
  decreases (max_depth, 0)

  var parts = List.filled(values.size, 0)
  values.fill(0)
  for shift in part_shifts {
    read_at(edit reader, edit parts, 1)
    for i, part in parts { values[i] = values[i] +% (part <<% shift) }
  }
}

// `first` is the symbol's first distance, and `width` takes in the extra bits.
type Decoding { first: i32 = 0, length: Shift = 0, width: Shift = 0 }

fn decodings(codes: [Code], precision: Precision) -> List<Decoding> fails Damage {
  claim if succeeds { result.size > 0 }

  var longest = 1
  for code in codes { longest = max(longest, code.length) }
  var table = List.filled(1 << longest, Decoding {})
  for code in codes {
    if extra_width(code.symbol, precision) + precision >= max_width { fail :malformed }
    proof first_fits(code.symbol, precision)
    entry = Decoding {
      first: i32(first_of(code.symbol, precision)),
      length: u16(code.length),
      width: u16(total_width(code, precision)),
    }

    for at in Int(code.bits)..table.size by 1 << code.length { table[at] = entry }
  }

  table
}

proof fn first_fits(symbol: Size, precision: Precision) {
  require extra_width(symbol, precision) + precision < max_width

  claim -(1 << max_width) <= first_of(symbol, precision) < 1 << max_width

  extra = extra_width(symbol, precision)
  top = symbol / 2 - (extra << precision)
  prove 0 <= top < 2 << precision by { cases precision }
  prove (top + 1) * (1 << extra) <= 1 << max_width by { cases extra }
}

// Decodes a group of values from one load. Their widths can't add up to more than 57.
inline fn decode(
  bytes: [u8],
  edit position: Size,
  table: [Decoding],
  base: Int,
  has_extra_bits: Bool,
  edit group: [Int],
) fails Damage {
  var word = bits.window(bytes, position), used = 0
  for edit value in group {
    entry = table[Int.wrap(word) & (table.size - 1)]
    extra = if has_extra_bits { (word & bits.low_mask(entry.width)) >> entry.length } else { 0 }
    value = base +% Int(entry.first) +% Int.wrap(extra)
    word >>= entry.width
    used += entry.width
  }

  position = position +% used
}

// Decodes as many whole groups as each lane has, and returns how many values that is in each.
inline fn decode_lanes(
  bytes: [u8],
  edit positions: [Size; lane_count],
  table: [Decoding],
  base: Int,
  has_extra_bits: Bool,
  group_size: Int,
  edit values: [Int],
) -> Size fails Damage {
  size = values.size / lane_count
  var at: Size = 0
  while at + group_size <= size {
    for lane in 0..lane_count {
      start = lane * size + at
      decode(
        bytes,
        edit positions[lane],
        table,
        base,
        has_extra_bits,
        edit values[start..start + group_size],
      )
    }

    at += group_size
  }

  at
}

simd fn read_coded(edit reader: Reader, edit values: [Int]) fails Damage {
  base = reader.int()
  precision = Int(reader.field(3))
  codes = huffman.read(edit reader)
  table = decodings(codes, precision)
  if table.is_empty() { panic("there are two codes") }
  bytes = reader.bytes
  var starts = [reader.position; lane_count], size = 0
  if values.size >= min_laned {
    size = values.size / lane_count
    for lane in 1..lane_count { starts[lane] = Int(reader.field(lane_size_width(size))) }
    starts[0] = reader.position
    for lane in 1..lane_count { starts[lane] += starts[lane - 1] }
  }

  var positions = copy starts
  edit laned = values[..lane_count * size]
  done = if extra_width(codes[codes.size - 1].symbol, precision) == 0 {
    decode_lanes(bytes, edit positions, table, base, false, 5, edit laned)
  } else if widest(codes, precision) <= 19 {
    decode_lanes(bytes, edit positions, table, base, true, 3, edit laned)
  } else {
    decode_lanes(bytes, edit positions, table, base, true, 1, edit laned)
  }

  for lane, lane_position in copy positions {
    var position = lane_position
    is_last = lane == lane_count - 1
    for i in lane * size + done..if is_last { values.size } else { (lane + 1) * size } {
      decode(bytes, edit position, table, base, true, edit values[i..i + 1])
    }

    if not is_last and position != starts[lane + 1] { fail :malformed }
    reader.position = position
  }
}
