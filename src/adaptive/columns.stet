// A block as columns: its templates, the order of its lines, and a stream for each slot.
import ../damage { Damage }
import ../fields { Field }
import ../formats { Format, Value }
import ../frame { BlockSize }
import ../templates { Template }
import ../tokens { Lines }
import ./entropy { Natural }
import ./prediction { Earlier, Prediction }

// `literals` are the values that the format can't write exactly.
pub data Numbers {
  field: Field,
  format: Format,
  prediction: Prediction,
  codes: List<Natural>,
  literals: Lines,
}

// A slot's values, one for each line of its template.
pub type Stream =
  | text(Lines)
  | names(Field, List<u32>)  // Indexes into the field's dictionary.
  | numbers(Numbers)

pub data Columns {
  templates: List<Template>,
  order: List<u16>,           // The template number of each line.
  leftovers: List<u8>,        // The lines that have no template.
  dictionaries: List<Lines>,  // One for each field.
  streams: List<Stream>,      // The first template's slots, then the second's, and so on.
}

// How far a slot has been restored. `text_done` counts the bytes of its text or its literals.
type Progress { values_done: Size = 0, text_done: Size = 0, last_value: Value = 0 }

// Puts the log back together. It fails unless the columns make exactly `log_size` bytes. Their
// indexes, and the lengths of their lists of codes, are checked as `layout.read` reads them.
pub fn Columns.restore(self, log_size: BlockSize) -> List<u8> fails Damage {
  claim if succeeds { result.size == log_size }

  bounds = templates.slot_bounds(@templates)
  entries = @dictionaries.map(lines => lines.split('\n').list())
  var progress = List.filled(@streams.size, Progress {})
  var last_in_field = [Value(0); fields.max_fields]
  var log = List<u8>(), leftovers = @leftovers[..]
  log.reserve(log_size)
  for number in @order {
    if number == templates.leftover {
      end = min(leftovers.find_or_end('\n') + 1, leftovers.size)
      log.extend(leftovers[..end])
      leftovers = leftovers[end..]
    } else {
      pieces = @templates[number - 1].pieces
      log.extend(pieces[0])
      for i, piece in pieces[1..] {
        slot = bounds[number - 1] + i
        edit done = progress[slot]
        match @streams[slot] {
          :text(lines) => log.extend(done.next_line(lines))
          :names(field, indexes) => log.extend(entries[field][indexes[done.values_done]])
          :numbers(numbers) =>
            numbers.restore_next(edit done, edit last_in_field[numbers.field], edit log)
        }

        done.values_done += 1
        log.extend(piece)
        if log.size > log_size { fail :malformed }
      }
    }

    if log.size > log_size { fail :malformed }
  }

  if log.size != log_size { fail :malformed }
  log
}

inline fn Numbers.restore_next(
  self,
  edit done: Progress,
  edit last_in_field: Value,
  edit log: List<u8>,
) fails Damage {
  code = @codes[done.values_done]
  if code == prediction.literal { return log.extend(done.next_line(@literals)) }
  earlier = Earlier { in_slot: done.last_value, in_field: last_in_field }
  value = @prediction.value(code, earlier) else fail :malformed
  if not @format.write(value, edit log) { fail :malformed }
  done.last_value = value
  last_in_field = value
}

fn Progress.next_line(edit self, lines: [u8]) -> [u8] fails Damage {
  from lines

  rest = lines[@text_done..]
  size = rest.find('\n') else fail :malformed
  @text_done += size + 1
  rest[..size]
}
