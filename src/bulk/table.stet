// A block as a table for each template, with a row for each of its lines and a column for each
// slot.
import ../fields { Field }
import ../formats { Format }
import ../templates { Template }
import ../tokens { Lines }
import ./streams

// How many values a vector holds. A column has this much spare room, so the last one can be whole.
pub const lanes = 8

pub inline fn row_at<T: Plain>(items: [T], at: Int) -> [T; lanes] {
  var row = [items[at]; lanes]
  row.copy_from(items[at..at + lanes])
  row
}

// How many rows are worked on together, which is as many as a mask has bits.
pub const batch_size = 64

// A line with a longer value is left over.
pub const max_value_size = 255

// A value that its slot's format can't write exactly. Its place in the column has a stand-in.
pub data Literal { row: Size, text: List<u8> } where text.size <= max_value_size

// With no format, a slot's values are indexes into its field's dictionary.
pub data Slot {
  field: Field,
  format: Format?,
  start: Size,                   // Where its column is in the table's values.
  literals: List<Literal> = [],  // In order of their rows.
}

pub data Group { template: Template, slots: List<Slot>, row_count: Size, longest_line: Size }

pub data Table {
  groups: List<Group>,
  order: List<u16>,           // The template number of each line.
  leftovers: List<u8>,        // The lines that have no template.
  dictionaries: List<Lines>,  // One for each field.
  values: List<Int>,          // It's reused from block to block, so it may be longer than needed.
}

// How many bytes go to the general coder.
pub fn Table.text_size(self) -> Size {
  var size = @leftovers.size + @dictionaries.sum(dictionary => dictionary.size)
  for group in @groups {
    size += group.template.pieces.sum(piece => piece.size + 1)
    for slot in group.slots { size += slot.literals.sum(literal => literal.text.size + 1) }
  }

  size
}

pub fn Table.value_count(self) -> Size { @groups.sum(group => group.slots.size * group.row_count) }

// How many values are the same as the one above them.
pub fn Table.repeat_count(self) -> Size {
  @groups.sum(
    group => group.slots.sum(slot => streams.count_repeats(slot.column(@values, group.row_count)))
  )
}

// A list that has to move leaves its old memory behind, so the first block leaves room for others.
pub fn make_room(edit values: List<Int>, size: Size) {
  if values.is_empty() { values.reserve_exact(size + size / 4) }
  values.grow_to(size, 0)
}

pub inline fn Slot.column(self, values: [Int], row_count: Size) -> [Int] {
  from values

  values[@start..@start + row_count]
}

// Visits the rows of a batch whose bits are set.
pub inline fn each_row<E>(rows: u64, visit: fn(Int) fails E) fails E {
  var left = rows
  while left != 0 {
    visit(left.trailing_zeros() % batch_size)
    left &= left - 1
  }
}

pub inline fn first_rows(count: Int) -> u64 {
  require 1 <= count <= batch_size

  ~u64(0) >> (batch_size - count)
}

// The text between slots is compared and copied in chunks of this size.
pub const chunk_size = 32

pub data Chunk { bytes: [u8; chunk_size], size: Int } where 0 <= size <= chunk_size

// Even an empty piece has a chunk.
pub fn chunks_of(piece: [u8]) -> List<Chunk> {
  List.filled_by(max(piece.size.ceil_div(chunk_size), 1), i => {
    text = piece[i * chunk_size..].first_items(chunk_size)
    var bytes = [u8(0); chunk_size]
    bytes[..text.size].copy_from(text)
    Chunk { bytes, size: text.size }
  })
}
