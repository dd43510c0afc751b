// Reads and writes fields of a few bits, starting from the lowest bit of each byte.
import ../adaptive/prediction
import ../damage { Damage }
import ../versions { Version }

// A field this wide can be read with one load, wherever in a byte it starts.
pub type Width = Int where 0 <= it <= 56

pub inline fn low_mask(width: Width) -> u64 { (u64(1) << width) - 1 }

// Where a writer has got to. It's apart from the bytes so that a loop can keep it in registers.
pub data Tip { size: Size = 0, pending: u64 = 0, pending_count: Int = 0 }
  where 0 <= pending_count <= 7

// `bytes` needs room for eight more.
pub inline fn Tip.put(edit self, edit bytes: [u8], field: u64, width: Width) {
  word = @pending | (field <<% @pending_count)
  count = @pending_count +% width
  bytes.store_le64(@size, word)
  self = Tip { size: @size + (count >> 3), pending: word >> (count & 56), pending_count: count & 7 }
}

pub data Writer { bytes: List<u8> = [], tip: Tip = Tip {} }

pub fn Writer.position(self) -> Int { 8 * @tip.size + @tip.pending_count }

pub inline fn Writer.make_room(edit self, bit_count: Int) {
  needed = @tip.size + bit_count / 8 + 16
  if @bytes.size < needed { @bytes.grow_to(needed + 4096, 0) }
}

pub fn Writer.put(edit self, field: u64, width: Width) {
  require field <= low_mask(width)

  @make_room(width)
  @tip.put(edit @bytes, field, width)
}

// Fills in a field that was written as zeros, at least 64 bits ago.
pub fn Writer.patch(edit self, position: Int, field: u64) {
  @bytes.store_le64(position / 8, @bytes.load_le64(position / 8) | (field << (position % 8)))
}

// A count is an Elias gamma code, so 0 takes one bit, 1 and 2 take three, and so on.
pub fn Writer.put_count(edit self, count: Int) {
  require 0 <= count < 1 << 27

  width = u64(count + 1).bit_width() - 1
  @put((2 * (u64(count + 1) & low_mask(width)) + 1) << width, 2 * width + 1)
}

// Writes any Int, as its width and then its bits.
pub fn Writer.put_int(edit self, number: Int) {
  code = u64.wrap((number <<% 1) ^ (number >> 63))
  width = code.bit_width()
  @put_count(width)
  @put(code & low_mask(32), min(width, 32))
  @put(code >> 32, max(width - 32, 0))
}

pub fn Writer.put_step(edit self, step: Int) { @put_count(prediction.zigzag(step)) }

// Ends with eight bytes of zeros, so that a reader can load a whole word at any field.
pub fn Writer.finish(take self) -> List<u8> {
  @bytes.truncate(@position().ceil_div(8))
  @bytes.grow_by(8, 0)
  take @bytes
}

// Returns at least 57 bits, from a position in bits.
pub inline fn window(bytes: [u8], position: Size) -> u64 fails Damage {
  word = bytes.le64(position >> 3) else fail :malformed
  word >> (position & 7)
}

pub data Reader { bytes: [u8], position: Size = 0, version: Version = versions.latest }

pub fn Reader.field(edit self, width: Width) -> u64 fails Damage {
  claim if succeeds { result <= low_mask(width) }

  field = window(@bytes, @position) & low_mask(width)
  @position += width
  field
}

// Reads a size, a count or an index, which has to be checked before anything is built on it.
pub fn Reader.count(edit self, limit: Int) -> Size fails Damage {
  claim if succeeds { result <= limit }

  word = window(@bytes, @position)
  width = word.trailing_zeros()
  if width > 27 { fail :malformed }
  count = Int((word >> (width + 1)) & low_mask(width)) + (1 << width) - 1
  if count > limit { fail :malformed }
  @position += 2 * width + 1
  count
}

pub fn Reader.int(edit self) -> Int fails Damage {
  width = @count(64)
  code = @field(min(width, 32)) | (@field(max(width - 32, 0)) << 32)
  Int(code >> 1) ^ -Int(code & 1)
}

// Reads a step of at most `limit` either way.
pub fn Reader.step(edit self, limit: Int) -> Int fails Damage {
  prediction.from_zigzag(@count(2 * limit))
}

// Fails unless the input ends just as the writer would have ended it.
pub fn Reader.finish(self) fails Damage {
  if @bytes.size != @position.ceil_div(8) + 8 { fail :malformed }
  if window(@bytes, @position) != 0 or @bytes[@bytes.size - 1] != 0 { fail :malformed }
}
