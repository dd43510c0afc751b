// Chooses how each slot's column becomes a stream, and does so in both directions.
//
// Differences wrap, so a forged one can only make a value that's refused when it's rendered.
import ./table { Table }

// The archive's format depends on the order of these cases.
pub type Coding =
  | names        // Indexes, in one stream with the field's other names.
  | amounts      // The values themselves.
  | slot_steps   // Differences down the column.
  | field_steps  // Differences in the order of the lines, in one stream for the field.

// A slot's place in the table's values, and the number of its template.
pub data Column { number: Size, start: Size, size: Size }

// Going through the lines costs the same however few have the field, so this share of them must.
pub fn is_common(value_count: Int, line_count: Int) -> Bool { 4 * value_count >= line_count }

const sample_size = 64

// Estimates are in sixteenths of a bit for each value.
inline fn mean_width(count: Size, code: fn(Int) -> Int) -> Int {
  var total = 0
  for i in 0..count { total += u64.wrap(code(i)).bit_width() }
  16 * total / max(count, 1)
}

inline fn step_width(values: [Int]) -> Int {
  mean_width(max(values.size - 1, 0), i => {
    step = values[i + 1] -% values[i]
    (step <<% 1) ^ (step >> 63)
  })
}

// Returns the better coding for a column by itself, and its estimate.
simd fn choose_alone(column: [Int]) -> (Coding, Int) {
  sample = column.first_items(sample_size)
  lowest = sample.min() else 0
  as_amounts = mean_width(sample.size, i => sample[i] -% lowest)
  as_steps = step_width(sample)
  if as_steps < as_amounts { (:slot_steps, as_steps) } else { (:amounts, as_amounts) }
}

// The slots of a field that could share a stream, and what they'd cost apart.
type Candidate { slots: List<Size> = [], columns: List<Column> = [], cost: Int = 0 }

// Returns the coding of each of the table's slots.
pub fn choose(block: Table) -> List<Coding> {
  var codings = List<Coding>(), candidates = List.filled(block.dictionaries.size, Candidate {})
  for i, group in block.groups {
    for slot in group.slots {
      if slot.format is none {
        codings.push(:names)
        continue
      }

      (coding, estimate) = choose_alone(slot.column(block.values, group.row_count))
      edit candidate = candidates[slot.field]
      if candidate.columns.last()?.number != i + 1 {
        candidate.slots.push(codings.size)
        candidate.columns.push(Column { number: i + 1, start: slot.start, size: group.row_count })
        candidate.cost += estimate * group.row_count
      }

      codings.push(coding)
    }
  }

  for candidate in candidates {
    count = candidate.columns.sum(column => column.size)
    if candidate.columns.size < 2 or not is_common(count, block.order.size) { continue }
    var sample = List.filled(4 * sample_size, 0), size = 0
    each_in_order(
      block.order.first_items(sample.size),
      candidate.columns,
      block.groups.size,
      at => {
        sample[size] = block.values[at]
        size += 1
      },
    )

    if size > 1 and step_width(sample[..size]) * count < candidate.cost {
      for slot in candidate.slots { codings[slot] = :field_steps }
    }
  }

  codings
}

// Visits the places of the columns' values, in the order of their lines. No two columns may be in
// the same template.
inline fn each_in_order(order: [u16], columns: [Column], template_count: Size, visit: fn(Int)) {
  var next = List.filled(template_count + 1, -1)
  for column in columns { next[column.number] = column.start }
  for number in order {
    at = next[number]
    if at < 0 { continue }
    next[number] = at + 1
    visit(at)
  }
}

// In each pair below, the first fills `codes` from the values, and the second does the reverse. The
// first step is from 0, so it's written apart from the stream.

pub simd fn to_slot_steps(column: [Int], edit codes: [Int]) {
  require codes.size == column.size, column.size > 0

  codes[0] = column[0]
  for i in 1..column.size { codes[i] = column[i] -% column[i - 1] }
}

// This one works in place.
pub fn from_slot_steps(edit column: [Int]) {
  var last = 0
  for edit value in column {
    last = last +% value
    value = last
  }
}

pub fn to_field_steps(block: Table, columns: [Column], edit codes: [Int]) {
  var last = 0, done = 0
  values = block.values[..]
  each_in_order(block.order, columns, block.groups.size, at => {
    codes[done] = values[at] -% last
    (last, done) = (values[at], done + 1)
  })
}

pub fn from_field_steps(edit block: Table, columns: [Column], codes: [Int]) {
  var last = 0, done = 0
  edit values = block.values[..]
  each_in_order(block.order, columns, block.groups.size, at => {
    last = last +% codes[done]
    values[at] = last
    done += 1
  })
}

// Most runs of this many names have no new one, and can be done in vectors.
const run_size = 128

// Visits the columns in runs, with each run's place in the values and the codes, and its size.
inline fn each_run(columns: [Column], visit: fn(Size, Size, Size)) {
  var done = 0
  for column in columns {
    for first in 0..column.size by run_size {
      visit(column.start + first, done + first, min(column.size - first, run_size))
    }

    done += column.size
  }
}

// A dictionary is in order of first use, so 0 stands for its next entry. Other codes are one more
// than their index.
pub simd fn to_name_codes(values: [Int], columns: [Column], edit codes: [Int]) {
  var unused = 0
  each_run(columns, (start, done, size) => {
    indexes = values[start..start + size]
    edit run = codes[done..done + size]
    var new_count = 0
    for i, index in indexes {
      run[i] = index +% 1
      new_count += Int(index >= unused)
    }

    if new_count == 0 { return }
    for i, index in indexes {
      run[i] = if index == unused { 0 } else { index +% 1 }
      unused = max(unused, index +% 1)
    }
  })
}

pub simd fn from_name_codes(edit values: [Int], columns: [Column], codes: [Int]) {
  var unused = 0
  each_run(columns, (start, done, size) => {
    run = codes[done..done + size]
    edit indexes = values[start..start + size]
    var new_count = 0
    for i, code in run {
      indexes[i] = code -% 1
      new_count += Int((code == 0) | (code > unused))
    }

    if new_count == 0 { return }
    for i, code in run {
      indexes[i] = if code == 0 { unused } else { code -% 1 }
      unused = max(unused, indexes[i] +% 1)
    }
  })
}
