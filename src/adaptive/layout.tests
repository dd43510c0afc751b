import ../farm { simulated_log }
import ./slots

test "reading undoes writing" (size: u16, seed: u8) {
  block = slots.to_columns(simulated_log(size, seed))
  bytes = write(block, size)
  (found, spent) = read(bytes, size)
  expect found == block and spent.total_bytes() == bytes.size
}

test "lines that always come in the same order cost almost nothing" {
  log = "start\n  first: yes\n[second]\n-- the third one --\n".repeat(2000)
  expect write(slots.to_columns(log), log.size).size < 100
}

test "more lines or values than the log has bytes are refused" {
  block = Columns {
    templates: [Template { pieces: [[], [], []] }],
    order: List.filled(10, u16(1)),
    leftovers: [],
    dictionaries: [],
    streams: [:text([]), :text([])],
  }

  expect read(write(block, 100), 20).0 == block
  expect read(write(block, 100), each(9, 19)) fails :malformed
}

test "an index that's beyond its dictionary is refused" {
  block = Columns {
    templates: [Template { pieces: [[], []] }],
    order: [1],
    leftovers: [],
    dictionaries: ["a\nb\nc\n".bytes],
    streams: [:names(0, [3])],
  }

  expect read(write(block, 100), 100) fails :malformed
}

test "each part is charged for its own things" {
  var log = "left over\n"
  for i in 0..20 {
    load = if i == 7 { "007" } else { "{i * 37 % 11 * 1000}" }
    log.add("18:00:{10 + i} #{900 + i} n{i % 2} id x{i} load {load}\n")
  }

  (_, spent) = read(write(slots.to_columns(log), log.size), log.size)
  counts = Part.all.map(part => "{part.name}={spent.parts[Int(part)].count}").join(" ")
  expect counts
    == "timestamps=20 counters=20 measurements=19 names=20 dictionaries=2 text=20 "
      + "literals=1 templates=1 order=21 leftovers=1 stored=0 list=0 framing=0"
}
