// Sorts slots into fields. A field is the same thing, such as a host or a frame number, in
// whichever templates it turns up. Its slots keep their own streams, but share what's learned.
//
// Slots are taken to be one field if they have the same label, which is the text from the last
// fixed word before them. If there's another slot in between, the label takes in that one's too.
import ./templates { Template }
import ./tokens

// Beyond this many, the last field takes every new label.
pub const max_fields = 1024

// Only the end of a long label counts, or each slot after a huge gap would keep a copy of it.
const max_label_size = 100

pub type Field = Int where 0 <= it < max_fields

// Returns the field of each slot. Fields are numbered in the order of their first slots.
pub fn assign(found: [Template]) -> List<Field> {
  var by_label = Map<List<u8>, Field>(), fields = List<Field>()
  for template in found {
    var label = List<u8>()
    for piece in template.pieces[..template.slot_count()] {
      if last_word_start(piece) is some(start) { label = piece[start..] } else { label += piece }
      label.remove_range(0, max(label.size - max_label_size, 0))
      fields.push(by_label.get_or_insert(label, min(by_label.size, max_fields - 1)))
      label.push('\n')  // This stands for the slot, since no piece before a slot has one.
    }
  }

  fields
}

fn last_word_start(piece: [u8]) -> Int? {
  last = try piece.find_last_where(byte => not tokens.is_gap(byte))
  (piece[..last].find_last_where(tokens.is_gap) else -1) + 1
}
