import ../farm { simulated_log }
import ./matching { scrappy_log, table_of }
import ./rendering { plainly_restored, restored }

fn written(block: Table) -> List<u8> {
  var codes = List<Int>()
  write([], block, edit codes)
}

fn read_back(bytes: [u8], log_size: BlockSize) -> (Table, Costs) {
  var codes = List<Int>()
  read(bytes, log_size, [], edit codes)
}

// A scrappy log can have more values than bytes, so the reader is given room for those.
fn expect_back(log: [u8]) {
  bytes = written(table_of(log))
  (block, spent) = read_back(bytes, 4 * log.size)
  expect plainly_restored(block) == log and spent.total_bytes() == bytes.size
}

test "the farm's log comes back" (size: u16, seed: u8) { expect_back(simulated_log(size, seed)) }

test "a scrappy log comes back" (seed: Int, line_count: u8) {
  expect_back(scrappy_log(seed, 2 * Int(line_count)))
}

test "more lines or values than the log has bytes are refused" {
  bytes = written(table_of(List.filled_by(40, i => "{i % 10},{i % 7}\n").join("")))
  expect read_back(bytes, 80).0.order.size == 40
  expect read_back(bytes, each(39, 79)) fails :malformed
}

test "each part is charged for its own things" {
  var log = "left over\n"
  for i in 0..20 {
    load = if i == 7 { "007" } else { "{i * 37 % 11 * 1000}" }
    log.add("18:00:{10 + i} #{900 + i} n{i % 2} id x{i} load {load}\n")
  }

  (_, spent) = read_back(written(table_of(log)), log.size)
  counts = Part.all.map(part => "{part.name}={spent.parts[Int(part)].count}").join(" ")
  expect counts
    == "timestamps=20 counters=20 measurements=19 names=20 dictionaries=2 text=20 "
      + "literals=1 templates=1 order=21 leftovers=1 stored=0 framing=0"
}

test "a shared stream's bytes are divided by the templates' values" {
  parts = [Column { number: 1, start: 0, size: 2 }, Column { number: 2, start: 0, size: 1 }]
  var spent = List.filled(3, 0)
  share_out(100, Bundle { coding: :names, field: 0, format: none, columns: parts }, edit spent)
  expect spent == [0, 66, 34]
}

// Anyone can give a forged block the right checksum.
test "a block with any one bit changed doesn't crash" {
  lines = List.filled_by(30, i => {
    ending = if i % 3 == 0 { "took {i * i}.5s" } else if i == 7 { "at 007" } else { "at {i}" }
    "2027-01-05T18:00:{10 + i} #{900 + i} n{i % 3} {ending}\n"
  })

  log = lines.join("") + "the end"
  bytes = written(table_of(log))
  bit = each(0..8)
  for at in 0..bytes.size {
    var forged = copy bytes
    forged[at] ^= u8(1) << bit
    _ = restored(read_back(forged, log.size).0, log.size) catch damage {
      expect damage == :malformed
    }
  }
}
