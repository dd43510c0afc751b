// The general coder, for text that has no better one. It replaces repeats with matches, as LZ77
// does, and predicts each other byte from the one before it.
//
// A block's texts share one history and one model, so a short text gains from the earlier ones.
import ../damage { Damage }
import ./entropy { Decoder, Encoder, NumberModel, Odds }

// A shorter match costs about as much as its bytes would.
const min_match = 5

// An entry in the table of recent positions has 24 bits for the position, and 8 more bits of its
// hash, which rule out most false matches without a trip to the history.
const position_bits = 24
const ways = 8

// The most text that one block can hold.
pub type Capacity = Int where 0 <= it <= 1 << position_bits

type Model {
  sizes: NumberModel = NumberModel(),
  is_match: [Odds; 4] = [Odds(); 4],  // Chosen by whether the last two steps were matches.
  bytes: List<[Odds; 256]> = List.filled(256, [Odds(); 256]),
  lengths: NumberModel = NumberModel(),
  distances: NumberModel = NumberModel(),
}
  claim @bytes.size == 256

type Match { length: Size = 0, distance: Size = 0 }

pub type Writer {
  model: Model = Model {},
  history: List<u8> = [],
  // Its size is a power of two, and each row has its newest entry first.
  recent: List<[u32; ways]>,
  indexed: Size = 0,  // The positions before this one have been put in `recent`.
}

pub fn Writer.new(capacity: Capacity) -> Writer {
  Writer { recent: List.filled(1 << min(u64(capacity / ways).bit_width(), 15), [u32(0); ways]) }
}

pub fn Writer.put(edit self, edit encoder: Encoder, text: [u8]) {
  require @history.size + text.size <= 1 << position_bits

  encoder.put_number(edit @model.sizes, text.size)
  var at = @history.size, last_steps = 0
  @history.extend(text)
  var found = @longest_match(at)
  while at < @history.size {
    // A match is passed up if a longer one starts at the next byte.
    next = @longest_match(at + 1)
    is_match = found.length >= max(min_match, next.length)
    encoder.put_bit(edit @model.is_match[last_steps], Int(is_match))
    last_steps = (2 * last_steps + Int(is_match)) & 3
    if is_match {
      encoder.put_number(edit @model.lengths, found.length - min_match)
      encoder.put_number(edit @model.distances, found.distance - 1)
      at += found.length
      found = @longest_match(at)
    } else {
      encoder.put_symbol(edit @model.bytes[byte_before(@history, at)], 8, @history[at])
      at += 1
      found = next
    }
  }
}

// The first byte is coded as if a line had just ended.
inline fn byte_before(history: [u8], at: Int) -> u8 {
  if at == 0 { '\n' } else { history[at - 1] }
}

// Returns the row of `recent` for the bytes at a position, and the entry that stands for it.
inline fn Writer.hash(self, at: Int) -> (Int, u32) {
  bytes = (u64(@history.load_le32(at)) << 8) | u64(@history[at + 4])
  hash = bytes *% 0x9e37_79b9_7f4a_7c15
  (Int(hash >> 40) & (@recent.size - 1), (u32(hash >> 56) << position_bits) | u32(at))
}

fn Writer.longest_match(edit self, at: Int) -> Match {
  if at > @history.size - min_match { return Match {} }
  while @indexed < at {
    (row, entry) = @hash(@indexed)
    older = @recent[row]
    @recent[row][1..].copy_from(older[..ways - 1])
    @recent[row][0] = entry
    @indexed += 1
  }

  (row, wanted) = @hash(at)
  var best = Match {}
  for entry in @recent[row] {
    from = Int(entry & ((1 << position_bits) - 1))
    if (entry ^ wanted) >> position_bits != 0 or from >= at { continue }
    length = @history[at..].common_prefix(@history[from..]).size
    if length > best.length { best = Match { length, distance: at - from } }
  }

  best
}

pub type Reader { model: Model = Model {}, history: List<u8> = [], capacity: Capacity }

// The reader refuses texts that add up to more than `capacity`.
pub fn Reader.new(capacity: Capacity) -> Reader { Reader { capacity } }

pub fn Reader.text(edit self, edit decoder: Decoder) -> List<u8> fails Damage {
  claim never panics
  claim terminates

  start = @history.size
  end = start + decoder.number_up_to(edit @model.sizes, @capacity - start)
  var last_steps = 0
  while @history.size < end {
    at = @history.size
    is_match = decoder.bit(edit @model.is_match[last_steps])
    last_steps = (2 * last_steps + is_match) & 3
    if is_match == 1 {
      length = min_match + decoder.number_up_to(edit @model.lengths, end - at - min_match)
      distance = 1 + decoder.number_up_to(edit @model.distances, at - 1)
      repeat(edit @history, distance, length)
    } else {
      @history.push(u8(decoder.symbol(edit @model.bytes[byte_before(@history, at)], 8)))
    }
  }

  copy @history[start..]
}

// Appends `length` bytes from `distance` back. They may overlap the bytes that they add.
pub fn repeat(edit history: List<u8>, distance: Size, length: Size) {
  require 1 <= distance <= history.size

  claim history.size == old history.size + length

  from = history.size - distance
  var at = history.size
  history.grow_by(length, 0)
  while at < history.size {
    count = min(at - from, history.size - at)
    history.copy_items(from, at, count)
    at += count
  }
}
