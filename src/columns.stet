// A block as columns: its templates, the order of its lines, and a stream for each slot.
import ./damage { Damage }
import ./fields { Field }
import ./frame { BlockSize }
import ./templates { Template }

// Values that are each followed by a newline, which no value has in it.
pub type Lines = List<u8>

// A slot's values, one for each line of its template.
pub type Stream =
  | text(Lines)
  | names(Field, List<u32>)  // Indexes into the field's dictionary.

pub data Columns {
  templates: List<Template>,
  order: List<u16>,           // The template number of each line.
  leftovers: List<u8>,        // The lines that have no template.
  dictionaries: List<Lines>,  // One for each field.
  streams: List<Stream>,      // The first template's slots, then the second's, and so on.
}

// How far a template's lines have been restored.
type Progress { first_slot: Size, lines_done: Size = 0 }

// Puts the log back together. It fails unless the columns make exactly `log_size` bytes.
pub fn Columns.restore(self, log_size: BlockSize) -> List<u8> fails Damage {
  claim if succeeds { result.size == log_size }

  var progress = List<Progress>(), slot_count = 0
  for template in @templates {
    progress.push(Progress { first_slot: slot_count })
    slot_count += template.slot_count()
  }

  entries = @dictionaries.map(lines => lines.split('\n').list())
  var log = List<u8>(), leftovers = @leftovers[..], text_done = List.filled(@streams.size, Size(0))
  log.reserve(log_size)
  for number in @order {
    if number == templates.leftover {
      end = min(leftovers.find_or_end('\n') + 1, leftovers.size)
      log.extend(leftovers[..end])
      leftovers = leftovers[end..]
    } else {
      pieces = @templates[number - 1].pieces
      edit done = progress[number - 1]
      log.extend(pieces[0])
      for i in 1..pieces.size {
        slot = done.first_slot + i - 1
        match @streams[slot] {
          :text(lines) => log.extend(next_line(lines, edit text_done[slot]))
          :names(field, indexes) => log.extend(entries[field][indexes[done.lines_done]])
        }

        log.extend(pieces[i])
        if log.size > log_size { fail :malformed }
      }

      done.lines_done += 1
    }

    if log.size > log_size { fail :malformed }
  }

  if log.size != log_size { fail :malformed }
  log
}

fn next_line(lines: [u8], edit done: Size) -> [u8] fails Damage {
  rest = lines[done..]
  size = rest.find('\n') else fail :malformed
  done += size + 1
  rest[..size]
}
