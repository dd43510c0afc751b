import random
import ./adaptive/columns { Columns, Numbers }
import ./adaptive/entropy { Natural }
import ./adaptive/prediction { Prediction }
import ./bulk/sorting { padded_copy }
import ./farm { simulated_log }
import ./formats { Format }
import ./templates { Template }

fn pack(log: [u8]) -> List<u8> {
  var workspace = Workspace()
  bytes = padded_copy(log)
  workspace.pack(Padded { bytes, size: log.size })
}

fn unpack(packed: [u8], log_size: BlockSize) -> Unpacked {
  var workspace = Workspace()
  workspace.unpack(packed, log_size, versions.latest, [])
}

test "any bytes come back" (piece: List<u8>, copies: u8) {
  log = piece.repeat(Int(copies % 8))
  expect unpack(pack(log), log.size).log == log
}

test "noise is stored as it is" {
  var rng = random.new(1)
  noise = rng.bytes(2000)
  expect pack(noise) == noise
}

test "the farm's log shrinks, and comes back" {
  log = simulated_log(200_000, 1)
  packed = pack(log)
  expect packed.size < log.size / 10
  expect unpack(packed, log.size).log == log
}

test "a large block is packed in bulk, nearly as small, whatever the workspace last held" {
  var workspace = Workspace()
  for seed in [1, 2] {
    log = simulated_log(1_000_000, seed)
    bytes = padded_copy(log)
    packed = workspace.pack(Padded { bytes, size: log.size })
    expect packed[0] == u8(Int(Method.bulk)) and packed == pack(log)
    expect workspace.unpack(packed, log.size, versions.latest, bytes).log == log
    expect 100 * packed.size < 110 * pack_adaptively(log).size
  }
}

fn Workspace.sizes(self) -> (Size, Size, Size) { (@values.size, @codes.size, @stage.size) }

test "a workspace holds no more after several blocks than after one" {
  log = simulated_log(1_000_000, 1)
  bytes = padded_copy(log)
  var packer = Workspace(), unpacker = Workspace()
  held = List.filled_by(3, _ => {
    packed = packer.pack(Padded { bytes, size: log.size })
    expect unpacker.unpack(packed, log.size, versions.latest, []).log == log
    (packer.sizes(), unpacker.sizes())
  })

  expect not unpacker.stage.is_empty() and held.all(sizes => sizes == held[0])
}

// Ways for a value to go from line to line.
type Habit = missing | counts | fractions | ticks | one_host | few_hosts

fn Habit.value(self, line: Int, run: Int, edit rng: random.Rng) -> Text {
  step = line / run
  match self {
    :missing => "n/a"
    :counts => "{1001 + step}"
    :fractions => "{step / 50}.{(2 * step % 100).zero_pad(2)}"
    :ticks => "{10 + step / 3600}:{(step / 60 % 60).zero_pad(2)}:{(step % 60).zero_pad(2)}"
    :one_host => "node{37 * step % 200}"
    :few_hosts => "node{37 * (step + rng.below(4)) % 200}"
  }
}

const messages: [Str] = ["is loading its scene", "has one more bucket done", "went to disk"]

// The adaptive method is the first release's.
fn expect_nearly_as_small(log: Str) {
  expect pack(log).size <= pack_adaptively(log).size * 5 / 4 + 200
}

// Its one value has one habit at the start, and then another.
fn log_that_changes(seed: Int) -> Text {
  var rng = random.new(seed), log = ""
  (start_size, message_count) = (rng.below(16_000), 1 + rng.below(messages.size))
  parts = List.filled_by(2, _ => (Habit.all[rng.below(Habit.all.size)], 1 << rng.below(13)))
  var line = 0
  while log.size < min_bulk_size {
    part = Int(line >= start_size)
    (habit, run) = parts[part]
    message = messages[(1 + part) * line % message_count]
    log.add("for {habit.value(line, run, edit rng)}, it {message}\n")
    line += 1
  }

  log
}

test "no start or run makes a large block much larger than the adaptive method does" (seed: Int) {
  set_time_limit(120s)
  expect_nearly_as_small(log_that_changes(seed))
}

test "nor does a counter that gives way to something else halfway" {
  expect_nearly_as_small(log_that_changes(each(15_466_177_232_933, 1270, 11_920, 13_078)))
}

test "nor do messages with no values that change their order halfway" {
  expect_nearly_as_small(log_that_changes(505))
}

// Adds lines until there's enough to pack in bulk.
fn large_log(line: fn(Int) -> Text) -> Text {
  var log = "", count = 0
  while log.size < min_bulk_size {
    log.add(line(count))
    count += 1
  }

  log
}

// Why the bulk method may leave over a message that comes often.
type Obstacle = too_many_kinds | long_line | long_value

test "nor do lines that are left over, whatever the reason" {
  (obstacle, rarity) = (each(Obstacle.all), each(1, 2, 4, 8, 16))
  var rng = random.new(1)
  expect_nearly_as_small(large_log(i => {
    counters = List.filled_by(30, k => "{(k + 7) * i}").join(" ")
    match obstacle {
      :too_many_kinds if 0 < i < 4200 => "{i.to_radix(2, 13).replace("0", ",").replace("1", ";")}\n"
      :too_many_kinds if i % (30 * rarity) == 9 => "{counters}\n"
      :long_line if i % (700 * rarity) == 9 => "{counters} {"=".repeat(4100)}\n"
      :long_value if i % (70 * rarity) == 9 => "{counters} {"x".repeat(256)}{i % 3}\n"
      else => "the renderer has finished one more of its buckets, in {rng.below(8)} ms\n"
    }
  }))
}

test "nor do values that hold still from message to message, however few lines have them" {
  set_time_limit(120s)
  (field_count, run, share) = (each(1, 4, 5, 20), each(2, 6), each(1, 3))
  range = each(30, 300, 1_000_000)
  var rng = random.new(1), value = 0
  expect_nearly_as_small(large_log(i => {
    if i % share != 0 { return "it took {rng.below(8)} ms\n" }
    (field, step) = (i / share / run % field_count, i / share % run)
    if step == 0 { value = rng.below(range) }
    "job{"=".repeat(field)} {value} is at the next step{"!".repeat(step)}\n"
  }))
}

test "nor do names from a group that shifts, however large it is" {
  (group_size, run) = (each(2, 8, 20, 60), each(20, 200))
  var rng = random.new(1)
  expect_nearly_as_small(
    large_log(i => "node{i / run + rng.below(group_size)} has a bucket done\n")
  )
}

test "nor do a few numbers of any size, anywhere among small ones" (seed: Int) {
  set_time_limit(120s)
  var rng = random.new(seed), strays = Map<Int, Text>()
  (lowest, count, step) = (rng.below(1 << rng.below(12)), 2 << rng.below(7), 1 + 9 * rng.below(2))
  for _ in 0..=rng.below(6) {
    // Those that are just under a power of two have low bits that look like a small number's.
    limit = i128(1) << (1 + rng.below(66))
    size = limit - if rng.below(2) == 0 { rng.below(300) } else { limit * rng.below(500) / 1000 }
    strays[rng.below(2) * rng.below(8000)] = "{if rng.below(4) == 0 { -size } else { size }}"
  }

  expect_nearly_as_small(large_log(i => {
    value = strays.get(i) else "{lowest + step * rng.below(count)}"
    "the renderer has finished one more of its buckets, in {value} ms\n"
  }))
}

test "the farm, and a log that's tiny in bulk, aren't packed a second time" {
  ticking = List.filled_by(25_000, i => "frame {1001 + i / 20_000} is being rendered\n").join("")
  log = if each(true, false) { simulated_log(1_000_000, 1) } else { ticking.repeat(2).into_bytes() }
  bytes = padded_copy(log)
  var workspace = Workspace()
  expect workspace.pack_in_bulk(Padded { bytes, size: log.size }) is :settled(_)
}

test "every byte of a block is charged once, whatever its method" {
  log = simulated_log(each(0, 30, 20_000, 1_000_000), 1)
  packed = pack(log)
  spent = unpack(packed, log.size).costs
  expect spent.total_bytes() == packed.size
  expect spent.parts.all(cost => cost.bytes >= 0 and cost.count >= 0)
}

test "a large block with a byte changed doesn't crash" {
  log = simulated_log(min_bulk_size, 1)
  packed = pack(log)
  for at in 0..packed.size by 499 {
    var forged = copy packed
    forged[at] ^= u8(1) << (at % 8)
    expect_no_crash(forged, log.size)
  }
}

test "a large block that's mostly free text is packed adaptively" {
  var rng = random.new(1)
  log = rng.bytes(1000).replace("\n", " ").repeat(min_bulk_size / 1000 + 1)
  expect pack(log)[0] == u8(Int(Method.adaptive))
}

test "a block of another size than its frame says is refused" {
  log = simulated_log(2000, 1)
  expect unpack(pack(log), log.size + each(-1, 1)) fails :malformed
}

// Values of every type, beside ones that only look like them.
table Scrap     | text: Str {
  small         | "7"
  large         | "999999999999999999"
  lowest        | "-999999999999999999"
  oversized     | "18446744073709551616"
  padded        | "007"
  negative_zero | "-0"
  fraction      | "0.50"
  clock         | "23:59:59"
  leap_second   | "2016-12-31T23:59:60"
  dated         | "2027-01-05T18:00:00"
  far_future    | "9999-12-31 23:59:59.999999999"
  name          | "node-01"
  word          | "zoë"
  junk          | "\0\r"
  nothing       | ""
}

test "a slot can hold any mix of values" (usual: Scrap, rows: List<(Scrap, Scrap)>, end: List<u8>) {
  var log = "at {usual.text} it was {usual.text} again\n".repeat(40)
  for (first, second) in rows { log.add("at {first.text} it was {second.text} again\n") }
  bytes = concat([log, end])
  expect unpack(pack(bytes), bytes.size).log == bytes
}

// Anyone can give a forged block the right checksum. It may unpack to anything of the right size,
// which the log's checksum then has to match, but it mustn't crash.
fn expect_no_crash(forged: [u8], log_size: BlockSize) {
  unpacked = unpack(forged, log_size) catch damage {
    expect damage == :malformed
    return
  }

  expect unpacked.log.size == log_size
}

test "a block of arbitrary bytes doesn't crash" (forged: List<u8>, log_size: u16) {
  expect_no_crash(forged, log_size)
}

test "a block with any one byte changed doesn't crash" {
  log = simulated_log(4000, each(1, 2))
  packed = pack(log)
  for at in 0..packed.size {
    var forged = copy packed
    forged[at] ^= u8(1) << (at % 8)
    expect_no_crash(forged, log.size)
  }
}

// A changed byte derails the range coder long before the log is rebuilt, so these are coded
// properly, with nonsense in them.
test "well-coded numbers that make no sense don't crash" (
  format: Format,
  prediction: Prediction,
  codes: List<Natural>,
  literals: List<u8>,
) {
  forged = Columns {
    templates: [Template { pieces: [[], "\n".bytes] }],
    order: List.filled(codes.size, u16(1)),
    leftovers: [],
    dictionaries: [[]],
    streams: [:numbers(Numbers { field: 0, format, prediction, codes, literals })],
  }

  expect_no_crash(
    concat([[u8(Int(Method.adaptive))], adaptive_layout.write(forged, 10_000)]),
    10_000,
  )
}

test "a block with runs of bytes overwritten doesn't crash" (runs: List<(u16, List<u8>)>) {
  log = simulated_log(4000, 1)
  bytes = padded_copy(log)
  var codes = List<Int>()
  block = matching.to_table(Padded { bytes, size: log.size }, [])
  packed = each(pack(log), bulk_layout.write([u8(Int(Method.bulk))], block, edit codes))
  for (place, run) in runs {
    // Generated places are mostly small, so they're counted from both ends.
    for at in [Int(place) % packed.size, packed.size - 1 - Int(place) % packed.size] {
      expect_no_crash(
        concat([packed[..at], run, packed[min(at + run.size, packed.size)..]]),
        log.size,
      )
    }
  }
}
