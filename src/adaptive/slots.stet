// Turns a block into columns, choosing how each slot is coded.
import ../fields { Field }
import ../templates
import ../tokens { Lines, Span }
import ./columns { Columns, Stream }
import ./numbers

pub fn to_columns(log: [u8]) -> Columns {
  learned = templates.learn(log)
  field_of = fields.assign(learned.templates)
  var streams = List.filled(field_of.size, Stream.text([]))
  var word_slots = List.filled((field_of.max() else -1) + 1, List<Size>())
  for slot, coded in take numbers.code_slots(log, learned, field_of) {
    match take coded {
      some(stream) => streams[slot] = :numbers(stream)
      none => word_slots[field_of[slot]].push(slot)
    }
  }

  dictionaries = List.filled_by(word_slots.size, field => {
    code_words(log, learned.slots, field, word_slots[field], edit streams)
  })

  Columns {
    templates: learned.templates,
    order: learned.order,
    leftovers: learned.leftovers,
    dictionaries,
    streams,
  }
}

// Sets the streams of a field's slots, and returns its dictionary. If over half of the values are
// new, the slots are left as text, and the dictionary is empty.
fn code_words(
  log: [u8],
  slots: [List<Span>],
  field: Field,
  members: [Size],
  edit streams: [Stream],
) -> Lines {
  max_entries = members.sum(slot => slots[slot].size) / 2
  var entries = Map<List<u8>, u32>()
  for slot in members {
    var indexes = List<u32>()
    for value in slots[slot] {
      indexes.push(entries.get_or_insert(value.of(log), u32(entries.size)))
      if entries.size > max_entries {
        for member in members { streams[member] = :text(as_lines(log, slots[member])) }
        return []
      }
    }

    streams[slot] = :names(field, indexes)
  }

  var dictionary = List<u8>()
  for entry, _ in entries { tokens.add_line(edit dictionary, entry) }
  dictionary
}

fn as_lines(log: [u8], values: [Span]) -> Lines {
  var lines = List<u8>()
  for value in values { tokens.add_line(edit lines, value.of(log)) }
  lines
}
