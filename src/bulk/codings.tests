import ./matching { table_of }

fn chosen(lines: [Text]) -> List<Coding> { choose(table_of(lines.join(""))) }

test "measurements are left as they are, and names are names" {
  expect chosen(List.filled_by(40, i => "on n{i % 3} load {500 + i * 37 % 11}\n"))
    == [:names, :amounts]
}

test "a counter that several templates share becomes differences in its field" {
  lines = List.filled_by(40, i => "#{9000 + i} " + if i % 3 == 0 { "up\n" } else { "went down\n" })
  expect chosen(lines) == [:field_steps, :field_steps]
}

test "counters that only look alike become differences in their own slots" {
  expect chosen(List.filled_by(40, i => "n={9000 + i} up\nn={500 - i} went down\n"))
    == [:slot_steps, :slot_steps]
}

type Run = Int where 1 <= it <= 400

// Makes a log in which a counter holds each of its values for a run of lines.
fn counted(runs: [Run], template_count: Int) -> List<Text> {
  var lines = List<Text>()
  for count, run in runs {
    for _ in 0..run {
      lines.push("#{9000 + count} up{"!".repeat(lines.size % template_count)}\n")
    }
  }

  lines
}

test "a counter becomes differences, however long it holds still" (first: Run, later: Run) {
  runs = [first].list() + List.filled(30, later)
  expect chosen(counted(runs, 1)) == [:slot_steps]
  expect chosen(counted(runs, 3)) == [:field_steps, :field_steps, :field_steps]
}

test "counters that start out alike, and then part, keep their own slots" (together: Run) {
  lines = List.filled_by(together + 100, i => {
    "n={9000 + i} up\nn={if i < together { 9000 + i } else { 500_000 - i }} went down\n"
  })

  expect chosen(lines) == [:slot_steps, :slot_steps]
}

test "a name's first use has the code 0, even after an entry that's never used" {
  columns = [Column { number: 1, start: 0, size: 4 }, Column { number: 2, start: 4, size: 3 }]
  indexes: List<Int> = [0, 1, 0, 2, 4, 5, 1]
  var codes = List.filled(7, 9), restored = List.filled(7, 9)
  to_name_codes(indexes, columns, edit codes)
  from_name_codes(edit restored, columns, codes)
  expect codes == [0, 0, 1, 0, 5, 0, 2] and restored == indexes
}

test "steps add up to the column again" (first: Int, rest: List<Int>) {
  column = [first].list() + rest
  var codes = List.filled(column.size, 0)
  to_slot_steps(column, edit codes)
  from_slot_steps(edit codes)
  expect codes == column
}
