import ../templates { Template }
import ./sorting { padded_copy }
import ./table { Group, Slot }

// The plain way, a value at a time. It trusts the table, apart from its values.
pub fn plainly_restored(block: Table) -> List<u8>? {
  var log = List<u8>(), rows_done = List.filled(block.groups.size + 1, 0)
  leftovers = block.leftovers.split_inclusive('\n')
  entries = block.dictionaries.map(dictionary => dictionary.split('\n').list())
  for number in block.order {
    row = rows_done[number]
    rows_done[number] += 1
    if number == templates.leftover {
      if leftovers.get(row) is some(line) { log.extend(line) }
      continue
    }

    group = block.groups[number - 1]
    log.extend(group.template.pieces[0])
    for i, slot in group.slots {
      value = block.values[slot.start + row]
      if slot.literals.first_where(it => it.row == row) is some(literal) {
        log.extend(literal.text)
      } else if slot.format is some(format) {
        if not format.write(try Value.of(value), edit log) { return none }
      } else {
        log.extend(try entries[slot.field].get(value))
      }

      log.extend(group.template.pieces[i + 1])
    }
  }

  log
}

pub fn restored(block: Table, log_size: BlockSize) -> List<u8> {
  var stage = List.filled(1000, u8('?'))
  restore(block, log_size, edit stage, List.filled(1000, u8('?')))
}

// The lines "<value>", and then a leftover one.
fn one_slot(format: Format?, values: [Int], take literals: List<Literal> = []) -> Table {
  template = Template { pieces: ["<".bytes, ">\n".bytes] }
  slot = Slot { field: 0, format, start: 0, literals }
  Table {
    groups: [Group { template, slots: [slot], row_count: values.size, longest_line: 260 }],
    order: List.filled(values.size, u16(1)) + [0],
    leftovers: "end".bytes,
    dictionaries: ["a\n\n{"b".repeat(max_value_size)}\n".bytes],
    values: values.list() + List.filled(lanes, 0),
  }
}

test "names, literals and leftover lines go back in their places" {
  expect restored(one_slot(none, [2, 0, 1]), 268) == "<{"b".repeat(255)}>\n<a>\n<>\nend".bytes
  block = one_slot(:decimal(1, 1), [5, 5, -5], [Literal { row: 1, text: "nan".bytes }])
  expect restored(block, 22) == "<0.5>\n<nan>\n<-0.5>\nend".bytes
}

test "any numbers are written the plain way, or refused" (format: Format, numbers: List<Int>) {
  shift = each(0, 30, 48)
  block = one_slot(format, numbers.map(number => number >> shift).repeat(9))
  if plainly_restored(block) is some(log) {
    expect restored(block, log.size) == log
  } else {
    expect restored(block, 100_000) fails :malformed
  }
}

test "a log of many batches comes back, and no other passes for it" {
  literals = List.filled_by(50, i => Literal { row: 99 * i, text: "odd".bytes })
  block = one_slot(:date_time(:space, 3), List.filled_by(5000, i => 77_777 * i), literals)
  log = plainly_restored(block) else panic("they're in range")
  expect restored(block, log.size) == log

  checked(block, log)
  expect checked(block, each(log + [0], copy log[..log.size - 1])) fails :malformed
  expect checked(block, log.replace("end", "and")) fails :wrong_contents
}

fn checked(block: Table, log: [u8]) {
  var stage = List<u8>()
  bytes = padded_copy(log)
  check(block, Padded { bytes, size: log.size }, edit stage)
}

test "a log with any one byte changed doesn't pass for the table's" {
  block = one_slot(none, [0, 2, 1])
  log = restored(block, 268)
  checked(block, log)
  for at in 0..log.size {
    var other = copy log
    other[at] ^= 1
    expect checked(block, other) fails :wrong_contents
  }
}

test "a table that makes a log of the wrong size is refused" {
  expect restored(one_slot(none, [0, 0]), 11) == "<a>\n<a>\nend".bytes
  expect restored(one_slot(none, [0, 0]), each(0, 10, 12)) fails :malformed
}

test "an index that's beyond its dictionary is refused" {
  expect restored(one_slot(none, [each(-1, 3)]), 7) fails :malformed
}

test "a line that's longer than its template says is refused" {
  var block = one_slot(none, List.filled(100, 2))
  block.groups[0].longest_line = each(0, 257)
  expect restored(block, 25_803) fails :malformed
}

// `layout.read` never makes these.
test "a table whose parts don't fit together is refused" {
  var block = one_slot(none, [0, 0])
  match each(0..7) {
    0 => block.order[0] = 2
    1 => block.order[2] = 1
    2 => block.values.truncate(2)
    3 => block.dictionaries.clear()
    4 => block.groups[0].slots.clear()
    5 => block.groups[0].longest_line = max_line_size + 1
    else => block.groups[0].template.pieces[0].grow_by(max_row_size, '<')
  }

  expect restored(block, 11) fails :malformed
}
