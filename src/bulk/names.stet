// Builds the dictionaries of a block's fields. A name that's entered twice only costs room, so a
// search may give up, and no log can make one slow.
import ../fields { Field }
import ../tokens { Lines }

const max_probes = 16
const golden: u64 = 0x9e37_79b9_7f4a_7c15

// A name that's at `start` in its field's dictionary. No name has the tag 0.
type Known { tag: u32 = 0, start: u32 = 0, index: u32 = 0, field: u16 = 0, size: u8 = 0 }

// A name of up to eight bytes, by its key. At first it belongs to no field.
pub data Short { key: u64 = 0, field: u32 = u32.max_value(), index: u32 = 0 }

pub const short_bits = 12

pub type Names {
  log: [u8],
  pub dictionaries: List<Lines>,
  counts: List<u32>,
  known: List<Known> = List.filled(1 << 13, Known {}),
  known_count: Size = 0,
  pub readonly shorts: List<Short> = List.filled(1 << short_bits, Short {}),
}

// The log has to go on for eight bytes after any name.
pub fn Names.new(log: [u8], field_count: Size) -> Names {
  dictionaries = List.filled(field_count, List<u8>())
  Names { log, dictionaries, counts: List.filled(field_count, u32(0)) }
}

// No name has a newline in it, so none of a key's bytes is zero until the name has ended.
pub inline fn key_of(word: u64, size: Int) -> u64 {
  (word ^ 0x0a0a_0a0a_0a0a_0a0a) & if size >= 8 { ~u64(0) } else { (u64(1) << (8 * size)) - 1 }
}

pub inline fn short_home(key: u64, field: Field) -> Int {
  Int(((key +% u64(field)) *% golden) >> (64 - short_bits))
}

inline fn mixed(word: u64) -> u64 { (word *% golden) ^ word.mul_high(golden) }

// Returns the index of the name that's at `start` in the block, and adds it if it's new.
pub simd fn Names.index_of(edit self, field: Field, start: Size, size: u8) -> u32 {
  (log, end) = (@log, start + size)
  var hash = u64(field), at = start
  while at + 8 < end {
    hash = mixed(hash ^ log.load_le64(at))
    at += 8
  }

  last_key = key_of(log.load_le64(at), end - at)
  tag = u32(mixed(hash +% last_key) >> 32) | 1
  index = @find_or_add(tag, field, log[start..end])
  if size <= 8 {
    @shorts[short_home(last_key, field)] = Short { key: last_key, field: u32(field), index }
  }

  index
}

// The table's size is a power of two.
inline fn place_of(known: [Known], tag: u32, probe: Int) -> Int {
  (Int(tag >> 8) + probe) & (known.size - 1)
}

inline fn Names.find_or_add(edit self, tag: u32, field: Field, name: [u8]) -> u32 {
  edit dictionary = @dictionaries[field]
  for probe in 0..max_probes {
    other = @known[place_of(@known, tag, probe)]
    if other.tag == 0 { break }
    if other.tag == tag
        and other.field == field
        and dictionary[other.start..][..other.size] == name {
      return other.index
    }
  }

  index = @counts[field]
  @counts[field] += 1
  enter(edit @known, Known {
    tag,
    start: u32(dictionary.size),
    index,
    field: u16(field),
    size: u8(name.size),
  })

  tokens.add_line(edit dictionary, name)
  @known_count += 1
  if 2 * @known_count > @known.size { @known = doubled(@known) }
  index
}

inline fn enter(edit known: [Known], name: Known) {
  for probe in 0..max_probes {
    at = place_of(known, name.tag, probe)
    if known[at].tag == 0 {
      known[at] = name
      return
    }
  }
}

fn doubled(known: [Known]) -> List<Known> {
  var larger = List.filled(2 * known.size, Known {})
  for name in known {
    if name.tag != 0 { enter(edit larger, name) }
  }

  larger
}
