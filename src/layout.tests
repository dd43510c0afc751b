import ./farm { simulated_log }
import ./slots

test "reading undoes writing" (size: u16, seed: u8) {
  block = slots.to_columns(simulated_log(size, seed))
  expect read(write(block, size), size) == block
}

test "lines that always come in the same order cost almost nothing" {
  log = "start\n  first: yes\n[second]\n-- the third one --\n".repeat(2000)
  expect write(slots.to_columns(log), log.size).size < 100
}

test "more lines or values than the log has bytes are refused" {
  block = Columns {
    templates: [Template { pieces: [[], [], []] }],
    order: List.filled(10, u16(1)),
    leftovers: [],
    dictionaries: [],
    streams: [:text([]), :text([])],
  }

  expect read(write(block, 100), 20) == block
  expect read(write(block, 100), each(9, 19)) fails :malformed
}

test "an index that's beyond its dictionary is refused" {
  block = Columns {
    templates: [Template { pieces: [[], []] }],
    order: [1],
    leftovers: [],
    dictionaries: ["a\nb\nc\n".bytes],
    streams: [:names(0, [3])],
  }

  expect read(write(block, 100), 100) fails :malformed
}
