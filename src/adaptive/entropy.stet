// An adaptive binary range coder, which is the last stage for everything in a block.
//
// Each bit is coded against the odds that have been learned for its place, so no frequency tables
// are stored, and a stream of ten values costs little. The range has 64 bits and is topped up 32 at
// a time, which makes that branch rare. Coding the bit itself takes no branch.
import ../damage { Damage }

const min_range = u64(1) << 32

// The odds never get closer to certainty than this many 65,536ths.
const margin = 16

// After n bits, the odds move 1/(n + 1.5) of the way toward the next, so they start as an average
// of all that's been seen, and end as a moving one. The steps are in 65,536ths.
const max_seen = 255
const steps: List<u16> = List.filled_by(max_seen + 1, n => u16((2 << 16) / (2 * n + 3)))

type Bit = Int where 0 <= it <= 1

// What's been learned about one bit. The chance is in 65,536ths.
pub type Odds { chance_of_zero: u16 = 1 << 15, seen: u8 = 0 }
  claim margin <= @chance_of_zero <= 65_536 - margin

pub fn Odds.new() -> Odds { Odds {} }

inline fn Odds.learn(edit self, bit: Bit) {
  chance = Int(@chance_of_zero)
  goal = (65_536 - margin) - bit * (65_536 - 2 * margin)
  @chance_of_zero = u16.wrap(chance + (((goal - chance) * Int(steps[@seen])) >> 16))
  @seen = u8(min(Int(@seen) + 1, max_seen))
}

// The number of bits in a symbol.
pub type Width = Int where 0 <= it <= 24

// A symbol is coded a bit at a time, from the top, down a binary tree of odds with its root at 1.
pub fn new_tree(width: Width) -> List<Odds> { List.filled(1 << width, Odds {}) }

// Returns all ones if the bit is set, and otherwise zero.
inline fn mask_of(bit: Bit) -> u64 { u64.wrap(-bit) }

pub type Encoder { out: List<u8> = [], low: u64 = 0, range: u64 = u64.max_value() }

pub fn Encoder.new() -> Encoder { Encoder {} }

pub inline fn Encoder.put_bit(edit self, edit odds: Odds, bit: Bit) {
  split = (@range >> 16) * u64(odds.chance_of_zero)
  mask = mask_of(bit)
  @narrow(split & mask, (split & ~mask) | ((@range - split) & mask))
  odds.learn(bit)
}

pub inline fn Encoder.put_symbol(edit self, edit tree: [Odds], width: Width, symbol: Int) {
  require 0 <= symbol < 1 << width

  path = symbol + (1 << width)
  for below in reverse 0..width {
    @put_bit(edit tree[path >> (below + 1)], (path >> below) & 1)
  }
}

// Writes the low `count` bits of a number as they are, for when there's nothing to learn.
pub inline fn Encoder.put_raw(edit self, number: Natural, count: Int) {
  require 0 <= count <= 62

  for done in 0..count by 16 {
    width = min(count - done, 16)
    part = @range >> width
    @narrow(part * u64((number >> done) & ((1 << width) - 1)), part)
  }
}

inline fn Encoder.narrow(edit self, offset: u64, range: u64) {
  @low = @low +% offset
  if @low < offset { carry(edit @out) }
  @range = range
  if range < min_range {
    @out.put_be32(u32(@low >> 32))
    @low = @low <<% 32
    @range = range << 32
  }
}

// Adds one to the big-endian number that's been written so far.
fn carry(edit out: [u8]) {
  for at in reverse 0..out.size {
    out[at] = out[at] +% 1
    if out[at] != 0 { return }
  }
}

pub fn Encoder.finish(take self) -> List<u8> {
  @out.put_be64(@low)
  take @out
}

// `offset` is how far above the bottom of the range the coded number lies.
pub type Decoder { input: [u8], pub readonly position: Size, offset: u64, range: u64 }
  claim @range >= min_range

pub fn Decoder.new(input: [u8]) -> Decoder fails Damage {
  offset = input.be64(0) else fail :malformed
  Decoder { input, position: 8, offset, range: u64.max_value() }
}

pub inline fn Decoder.bit(edit self, edit odds: Odds) -> Bit fails Damage {
  split = (@range >> 16) * u64(odds.chance_of_zero)
  bit = Int(@offset >= split)
  mask = mask_of(bit)
  @narrow(split & mask, (split & ~mask) | ((@range - split) & mask))
  odds.learn(bit)
  bit
}

pub inline fn Decoder.symbol(edit self, edit tree: [Odds], width: Width) -> Size fails Damage {
  claim if succeeds { result < 1 << width }

  var path = 1
  for done in 0..width {
    invariant 1 << done <= path < 2 << done

    path = 2 * path + @bit(edit tree[path])
  }

  path - (1 << width)
}

pub inline fn Decoder.raw(edit self, count: Int) -> Int fails Damage {
  require 0 <= count <= 62

  var number = 0
  for done in 0..count by 16 {
    width = min(count - done, 16)
    part = @range >> width
    bits = @offset / part
    if bits >= u64(1) << width { fail :malformed }
    @narrow(part * bits, part)
    number |= Int(bits) << done
  }

  number
}

inline fn Decoder.narrow(edit self, offset: u64, range: u64) fails Damage {
  proved require range > 0

  @offset -= offset
  if range < min_range {
    next = @input.be32(@position) else fail :malformed
    @position += 4
    @offset = (@offset <<% 32) | u64(next)
    @range = range << 32
  } else {
    @range = range
  }
}

// Fails unless the input ends just as the encoder would have ended it.
pub fn Decoder.finish(self) fails Damage {
  if @position != @input.size or @offset != 0 { fail :malformed }
}

pub type Natural = Int where 0 <= it

// How many bits after a number's leading one are modeled. Those below are mostly noise.
const modeled_bits = 4

// What's been learned about a stream of numbers. Each is coded as its width in bits, then its top
// few bits, and then the rest as they are.
pub type NumberModel { widths: [Odds; 64], top_bits: [[Odds; 1 << modeled_bits]; 64] }

pub fn NumberModel.new() -> NumberModel {
  NumberModel { widths: [Odds {}; 64], top_bits: [[Odds {}; 1 << modeled_bits]; 64] }
}

pub fn Encoder.put_number(edit self, edit model: NumberModel, number: Natural) {
  width = u64(number).bit_width()
  @put_symbol(edit model.widths, 6, width)
  if width <= 1 { return }
  modeled = min(width - 1, modeled_bits)
  raw = width - 1 - modeled
  @put_symbol(edit model.top_bits[width], modeled, (number >> raw) - (1 << modeled))
  @put_raw(number, raw)
}

pub fn Decoder.number(edit self, edit model: NumberModel) -> Natural fails Damage {
  claim never panics
  claim terminates

  width = @symbol(edit model.widths, 6)
  if width <= 1 { return width }
  modeled = min(width - 1, modeled_bits)
  raw = width - 1 - modeled
  top = (1 << modeled) + @symbol(edit model.top_bits[width], modeled)
  (top << raw) | @raw(raw)
}

// Reads a size, a count or an index, which has to be checked before anything is built on it.
pub fn Decoder.number_up_to(edit self, edit model: NumberModel, limit: Int) -> Size fails Damage {
  claim if succeeds { result <= limit }

  number = Size.of(@number(edit model)) else fail :malformed
  if number > limit { fail :malformed }
  number
}
