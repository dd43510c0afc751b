// Chooses how each slot's column becomes a stream, and does so in both directions.
//
// Differences wrap, so a forged one can only make a value that's refused when it's rendered.
import ../templates
import ./streams
import ./table { Table }

// The archive's format depends on the order of these cases.
pub type Coding =
  | names        // Indexes, in one stream with the field's other names.
  | amounts      // The values themselves.
  | slot_steps   // Differences down the column.
  | field_steps  // Differences in the order of the lines, in one stream for the field.

// A slot's place in the table's values, and the number of its template.
pub data Column { number: Size, start: Size, size: Size }

// Going through the lines costs the same however few have the field, so this share of them must.
pub fn is_common(value_count: Int, line_count: Int) -> Bool { 4 * value_count >= line_count }

// A code's width is an estimate of what it costs.
inline fn amount_width(amount: Int) -> Int { u64.wrap(amount).bit_width() }
inline fn step_width(step: Int) -> Int { amount_width((step <<% 1) ^ (step >> 63)) }

// Returns a column's lowest value, if distances from that are cheaper than steps. It looks at every
// value, since any sample can fall where a counter holds still.
simd fn base_of_amounts(column: [Int]) -> Int? {
  lowest = streams.bounds(column).0
  var as_amounts = 0, as_steps = 0
  for value in column { as_amounts = as_amounts +% amount_width(value -% lowest) }
  for i in 1..column.size {
    as_steps = as_steps +% step_width(column[i] -% column[i - 1])
  }

  if as_steps < as_amounts { none } else { lowest }
}

// A slot that could share its field's stream. `base` is none if it would have steps of its own.
type Candidate { slot: Size, column: Column, base: Int? }

// Returns the coding of each of the table's slots.
pub fn choose(block: Table) -> List<Coding> {
  var codings = List<Coding>(), by_field = List.filled(block.dictionaries.size, List<Candidate>())
  for i, group in block.groups {
    for slot in group.slots {
      if slot.format is none {
        codings.push(:names)
        continue
      }

      base = base_of_amounts(slot.column(block.values, group.row_count))
      edit candidates = by_field[slot.field]
      if candidates.last()?.column.number != i + 1 {
        column = Column { number: i + 1, start: slot.start, size: group.row_count }
        candidates.push(Candidate { slot: codings.size, column, base })
      }

      codings.push(if base is none { :slot_steps } else { :amounts })
    }
  }

  sample = sample_lines(block)
  for candidates in by_field {
    count = candidates.sum(candidate => candidate.column.size)
    if candidates.size < 2 or not is_common(count, block.order.size) { continue }
    if is_as_cheap_together(block, candidates, sample) {
      for candidate in candidates { codings[candidate.slot] = :field_steps }
    }
  }

  codings
}

// Following a field through every line is slow, so it's judged by stretches from all over a block.
const stretch_size = 64

type Line { number: u16, row: u32 }

fn sample_lines(block: Table, stretch_count: Int = 64) -> List<List<Line>> {
  var rows = List.filled(block.groups.size + 1, u32(0))
  block.order.chunks(max(block.order.size / stretch_count, stretch_size)).map(part => {
    stretch = part.first_items(stretch_size).map(number => {
      rows[number] += 1
      Line { number, row: rows[number] - 1 }
    })

    for number in part[stretch.size..] { rows[number] += 1 }
    stretch
  })
}

// A tie counts, since that's how a shared counter looks where it holds still.
fn is_as_cheap_together(block: Table, candidates: [Candidate], sample: [List<Line>]) -> Bool {
  var by_number: List<Candidate?> = List.filled(block.groups.size + 1, none)
  for candidate in candidates { by_number[candidate.column.number] = candidate }
  var together = 0, apart = 0
  for stretch in sample {
    var last: Int? = none
    for line in stretch {
      candidate = by_number[line.number] else continue
      at = candidate.column.start + Int(line.row)
      value = block.values[at]
      if last is some(earlier) and line.row > 0 {
        together += step_width(value -% earlier)
        apart += match candidate.base {
          some(base) => amount_width(value -% base)
          none => step_width(value -% block.values[at - 1])
        }
      }

      last = value
    }
  }

  together <= apart
}

// Estimates what's lost on numbers that carry on from one message to the next. A rare field can't
// share a stream. A common one can, but then pays a little each time to say that it's unchanged.
pub fn bytes_lost_across_messages(block: Table) -> Int {
  var counts = List.filled(block.dictionaries.size, 0)
  for group in block.groups {
    for slot in group.slots {
      if slot.format is not none { counts[slot.field] += group.row_count }
    }
  }

  sample = sample_lines(block, stretch_count: 16)
  var lost = List.filled(counts.size, 0), last: List<Int?> = List.filled(counts.size, none)
  for stretch in sample {
    last.fill(none)
    for line in stretch {
      if line.number == templates.leftover or line.row == 0 { continue }
      for slot in block.groups[line.number - 1].slots {
        if slot.format is none { continue }
        at = slot.start + Int(line.row)
        (value, above) = (block.values[at], block.values[at - 1])
        earlier = replace(edit last[slot.field], value) else continue
        lost[slot.field] += if is_common(counts[slot.field], block.order.size) {
          2 * Int(value == earlier and value != above)
        } else {
          step_width(value -% above) - step_width(value -% earlier)
        }
      }
    }
  }

  lost.sum(bits => max(bits, 0)) * block.order.size / (8 * sample.sum(stretch => stretch.size))
}

// Visits the places of the columns' values, in the order of their lines. No two columns may be in
// the same template.
inline fn each_in_order(order: [u16], columns: [Column], template_count: Size, visit: fn(Int)) {
  var next = List.filled(template_count + 1, -1)
  for column in columns { next[column.number] = column.start }
  for number in order {
    at = next[number]
    if at < 0 { continue }
    next[number] = at + 1
    visit(at)
  }
}

// In each pair below, the first fills `codes` from the values, and the second does the reverse. The
// first step is from 0, so it's written apart from the stream.

pub simd fn to_slot_steps(column: [Int], edit codes: [Int]) {
  require codes.size == column.size, column.size > 0

  codes[0] = column[0]
  for i in 1..column.size { codes[i] = column[i] -% column[i - 1] }
}

// This one works in place.
pub fn from_slot_steps(edit column: [Int]) {
  var last = 0
  for edit value in column {
    last = last +% value
    value = last
  }
}

pub fn to_field_steps(block: Table, columns: [Column], edit codes: [Int]) {
  var last = 0, done = 0
  values = block.values[..]
  each_in_order(block.order, columns, block.groups.size, at => {
    codes[done] = values[at] -% last
    (last, done) = (values[at], done + 1)
  })
}

pub fn from_field_steps(edit block: Table, columns: [Column], codes: [Int]) {
  var last = 0, done = 0
  edit values = block.values[..]
  each_in_order(block.order, columns, block.groups.size, at => {
    last = last +% codes[done]
    values[at] = last
    done += 1
  })
}

// Most runs of this many names have no new one, and can be done in vectors.
const run_size = 128

// Visits the columns in runs, with each run's place in the values and the codes, and its size.
inline fn each_run(columns: [Column], visit: fn(Size, Size, Size)) {
  var done = 0
  for column in columns {
    for first in 0..column.size by run_size {
      visit(column.start + first, done + first, min(column.size - first, run_size))
    }

    done += column.size
  }
}

// A dictionary is in order of first use, so 0 stands for its next entry. Other codes are one more
// than their index.
pub simd fn to_name_codes(values: [Int], columns: [Column], edit codes: [Int]) {
  var unused = 0
  each_run(columns, (start, done, size) => {
    indexes = values[start..start + size]
    edit run = codes[done..done + size]
    var new_count = 0
    for i, index in indexes {
      run[i] = index +% 1
      new_count += Int(index >= unused)
    }

    if new_count == 0 { return }
    for i, index in indexes {
      run[i] = if index == unused { 0 } else { index +% 1 }
      unused = max(unused, index +% 1)
    }
  })
}

pub simd fn from_name_codes(edit values: [Int], columns: [Column], codes: [Int]) {
  var unused = 0
  each_run(columns, (start, done, size) => {
    run = codes[done..done + size]
    edit indexes = values[start..start + size]
    var new_count = 0
    for i, code in run {
      indexes[i] = code -% 1
      new_count += Int((code == 0) | (code > unused))
    }

    if new_count == 0 { return }
    for i, code in run {
      indexes[i] = if code == 0 { unused } else { code -% 1 }
      unused = max(unused, indexes[i] +% 1)
    }
  })
}
