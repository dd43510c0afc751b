import random
import ../farm { simulated_log }
import ./matching { scrappy_log, table_of }
import ./rendering { plainly_restored, restored }

fn written(block: Table) -> List<u8> {
  var codes = List<Int>()
  write([], block, edit codes)
}

fn read_back(bytes: [u8], log_size: BlockSize) -> (Table, Costs) {
  var codes = List<Int>()
  read(bytes, log_size, versions.latest, [], edit codes)
}

fn expect_back(log: [u8]) {
  bytes = written(table_of(log))
  (block, spent) = read_back(bytes, log.size)
  expect plainly_restored(block) == log and spent.total_bytes() == bytes.size
}

test "the farm's log comes back" (size: u16, seed: u8) { expect_back(simulated_log(size, seed)) }

test "a scrappy log comes back" (seed: Int, line_count: u8) {
  expect_back(scrappy_log(seed, 2 * Int(line_count)))
}

// Ways for a log to begin.
type Start = no_number | dash | zero | sentinel | unset_clock | other_messages

fn Start.line(self, i: Int) -> Text {
  match self {
    :no_number => "the gauge reads n/a now\n"
    :dash => "the gauge reads - now\n"
    :zero => "the gauge reads 0 now\n"
    :sentinel => "the gauge reads 4294967295 now\n"
    :unset_clock => "the gauge reads 2000-01-01T00:00:00.000 now\n"
    :other_messages => if i % 2 == 0 { "loading\n" } else { "the gauge reads 0 now\n" }
  }
}

// Ways for it to go on.
type Rest = counter | fractions | wandering | jittery_clock | cycle_of_messages

fn Rest.line(self, i: Int) -> Text {
  wobble = i * i % 7
  match self {
    :counter => "the gauge reads {1000 + i} now\n"
    :fractions => "the gauge reads {i / 50}.{(2 * i % 100).zero_pad(2)} now\n"
    :wandering => "the gauge reads {5000 + i / 4 + wobble} now\n"
    :jittery_clock => {
      time = (10_000 + i + wobble).with_commas().replace(",", ".")
      "the gauge reads 2027-01-05T18:00:{time} now\n"
    }
    :cycle_of_messages => ["the gauge reads {i} now\n", "up\n", "and down\n"][i % 3]
  }
}

fn written_size(log: Str) -> Size { written(table_of(log)).size }

type StartSize = Int where 1 <= it <= 9000

fn expect_little_difference(start: Start, start_size: StartSize, rest: Rest) {
  first = List.filled_by(start_size, i => start.line(i)).join("")
  expect_as_small_together(first, List.filled_by(3000, i => rest.line(i)).join(""))
}

fn expect_as_small_together(first: Str, second: Str) {
  expect written_size(first + second) <= (written_size(first) + written_size(second)) * 5 / 4 + 100
}

test "how a log begins makes little difference to what the rest costs" {
  expect_little_difference(each(Start.all), each(1, 500, 9000), each(Rest.all))
}

test "nor does the length of its start" (start: Start, start_size: StartSize, rest: Rest) {
  expect_little_difference(start, start_size, rest)
}

// Ways to write a counter that split into different tokens, and yet give a line the same signature.
type Shape = alone | out_of | version | file_name | path

fn Shape.lines(self, count: Size) -> Text {
  List
    .filled_by(count, i => match self {
      :alone => "it is at {i} now\n"
      :out_of => "it is at {i}/3000 now\n"
      :version => "it is at 1.2.{i} now\n"
      :file_name => "it is at face.{i}.abc now\n"
      :path => "it is at {i / 100}/{i}/cafe now\n"
    })
    .join("")
}

test "nor does the shape that its values have at first" {
  expect_as_small_together(each(Shape.all).lines(each(1, 500, 9000)), each(Shape.all).lines(3000))
}

test "more lines or values than the log has bytes are refused" {
  bytes = written(table_of(List.filled_by(40, i => "{i % 10},{i % 7}\n").join("")))
  expect read_back(bytes, 80).0.order.size == 40
  expect read_back(bytes, each(39, 79)) fails :malformed
}

test "each part is charged for its own things" {
  var log = "left over\n"
  for i in 0..20 {
    load = if i == 7 { "007" } else { "{i * 37 % 11 * 1000}" }
    log.add("18:00:{10 + i} #{900 + i} n{i % 2} id x{i} load {load}\n")
  }

  (_, spent) = read_back(written(table_of(log)), log.size)
  counts = Part.all.map(part => "{part.name}={spent.parts[Int(part)].count}").join(" ")
  expect counts
    == "timestamps=20 counters=20 measurements=19 names=20 dictionaries=2 text=20 "
      + "literals=1 templates=1 order=21 leftovers=1 stored=0 list=0 framing=0"
}

test "counters that share a stream with timestamps are reported as counters" {
  clocks = List.filled_by(40, i => "18:00:{10 + i} bucket done\n").join("")
  rays = List.filled_by(30, i => "{if i == 7 { "007" } else { "{900 + i}" }} rays were traced\n")
  log = clocks + rays.join("")
  (_, spent) = read_back(written(table_of(log)), log.size)
  expect spent.parts[Int(Part.counters)].count == 29
  expect spent.parts[Int(Part.timestamps)].count == 40
}

type Token = clock | number | name

test "each value is reported as what it is, whatever shares its field" (messages: List<Token>) {
  var log = ""
  for kind, token in messages {
    for i in 10..30 {
      value = match token {
        :clock => "18:00:{i}"
        :number => "{i}"
        :name => "n{i}"
      }

      log.add("{value} {"!".repeat(kind)}\n")
    }
  }

  (_, spent) = read_back(written(table_of(log)), log.size)
  counts = spent.parts.map(cost => cost.count)
  reported = [
    counts[Int(Part.timestamps)],
    counts[Int(Part.counters)] + counts[Int(Part.measurements)],
    counts[Int(Part.names)] + counts[Int(Part.text)],
  ]

  expect reported == Token.all.map(token => 20 * messages.count(it => it == token))
}

test "a shared stream's bytes are divided by the templates' values" {
  parts = [Column { number: 1, start: 0, size: 2 }, Column { number: 2, start: 0, size: 1 }]
  expect Bundle { coding: :names, field: 0, columns: parts }.shares_of(100) == [66, 34]
}

// Anyone can give a forged block the right checksum.
test "a block with any one bit changed doesn't crash" {
  lines = List.filled_by(30, i => {
    ending = if i % 3 == 0 { "took {i * i}.5s" } else if i == 7 { "at 007" } else { "at {i}" }
    "2027-01-05T18:00:{10 + i} #{900 + i} n{i % 3} {ending}\n"
  })

  log = lines.join("") + "the end"
  bytes = written(table_of(log))
  bit = each(0..8)
  for at in 0..bytes.size {
    var forged = copy bytes
    forged[at] ^= u8(1) << bit
    _ = restored(read_back(forged, log.size).0, log.size) catch damage {
      expect damage == :malformed
    }
  }
}

// A changed bit is mostly caught while the block is read, so these forgeries are written properly,
// from tables that make no sense. This returns whether the table was accepted.
fn expect_plain_or_refused(forged: Table) -> Bool {
  bytes = written(forged)
  log = plainly_restored(forged)
  log_size = BlockSize.of(log?.size else 100_000) else frame.max_block_size
  found = restored(read_back(bytes, log_size).0, log_size) catch damage {
    expect damage == :malformed
    return false
  }

  expect found == log
  true
}

// A template whose pieces have `text_size` bytes, and whose slots all have the same column.
fn widest_table(text_size: Size, slot_count: Size, slot: Slot, name_size: Size) -> Table {
  var pieces = List.filled(slot_count, List<u8>())
  pieces.push("{"=".repeat(text_size - 1)}\n".bytes)
  slots = List.filled(slot_count, slot)
  Table {
    groups: [
      Group { template: Template { pieces }, slots, row_count: 3, longest_line: max_line_size },
    ],
    order: [1, 1, 1],
    leftovers: [],
    dictionaries: ["{"n".repeat(name_size)}\n".bytes],
    values: List.filled(3 + lanes, 0),
  }
}

test "a table is accepted at each of its limits, and refused just beyond" {
  slot = Slot { field: 0, format: none, start: 0 }
  over = each(0, 1)
  block = each(
    widest_table(max_line_size + over, 1, slot, 0),
    widest_table(max_line_size - 10, 1, slot, 10 + over),
    widest_table(1, tokens.max_tokens + over, slot, 1),
    widest_table(1, 1, slot, max_value_size + over),
  )
  expect expect_plain_or_refused(block) == (over == 0)
}

test "the longest rows that can be forged stay on the stage" {
  literals = List.filled_by(3, row => Literal { row, text: List.filled(max_value_size, u8('x')) })
  format: Format? =
    each(none, some(Format.decimal(1, 0)), some(:decimal(18, 18)), some(:date_time(:space, 6)))
  slot = Slot { field: 0, format, start: 0, literals: if format is none { [] } else { literals } }
  var block = widest_table(max_line_size, tokens.max_tokens, slot, max_value_size)
  block.groups[0].longest_line = each(0, max_line_size)
  expect not expect_plain_or_refused(block)
}

type Lie =
  | value(Int)
  | column(Int)
  | format(Format?)
  | field(u8)
  | literal(row: u8, size: u8)
  | piece(size: u16)
  | longest_line(u16)
  | dictionary(count: u8, size: u16)
  | leftovers(List<u8>)

fn tell(lie: Lie, edit block: Table, edit rng: random.Rng) {
  edit group = block.groups[rng.below(block.groups.size)]
  index = rng.below(group.slots.size)
  edit slot = group.slots[index]
  match lie {
    :value(value) => block.values[slot.start + rng.below(group.row_count)] = value
    :column(value) => block.values[slot.start..][..group.row_count].fill(value)
    :format(format) => slot.format = format
    :field(field) => slot.field = Int(field) % block.dictionaries.size
    :literal(row, size) => slot.literals.push(Literal { row, text: List.filled(size, u8('x')) })
    :piece(size) => group.template.pieces[index] = List.filled(size % 5000, u8('='))
    :longest_line(size) => group.longest_line = size
    :dictionary(count, size) =>
      block.dictionaries[slot.field] = "{"n".repeat(size % 300)}\n".repeat(count).bytes
    :leftovers(text) => block.leftovers = text
  }
}

test "a well-coded table with lies in it is restored the plain way, or refused" (
  lies: List<Lie>,
  seed: Int,
) {
  lines = List.filled_by(150, i => {
    ending = if i % 3 == 0 { "took {i * i}.5s" } else if i == 7 { "at 007" } else { "at {i}" }
    "2027-01-05T18:00:{10 + i / 3} #{900 + i} n{i % 5} {ending}\n"
  })

  var block = table_of(lines.join("") + "the end"), rng = random.new(seed)
  for edit group in block.groups { group.longest_line = max_line_size }
  expect expect_plain_or_refused(block)

  // A lie that's refused would hide the later ones, so it's taken back.
  for lie in lies {
    var forged = copy block
    tell(lie, edit forged, edit rng)
    if expect_plain_or_refused(forged) { block = forged }
  }
}

test "a slot whose field has no dictionary is refused" {
  expect from_way(each(-1, 2, fields.max_fields) * 4096, 2, 0) fails :malformed
}

// No writer makes these. The first would fill one column twice, and the second could be very slow.
test "a field's steps can't be in one template twice, or in only a few lines" {
  (numbers, line_count) = each(([1, 2], 8), ([1, 1], 8), ([1, 2], 9))
  var block = table_of("a 1\na 2\na 3\nb, 1\nb, 2\nb, 3\n"), writer = bits.Writer {}, codes = [0, 0]
  block.order = [u16(1), 2].list() + List.filled(line_count - 2, templates.leftover)
  writer.put_int(5)
  streams.put(edit writer, [1], :differences)
  bytes = writer.finish()
  var reader = bits.Reader { bytes }
  shared = numbers.map(number => Column { number, start: number, size: 1 })
  bundle = Bundle { coding: :field_steps, field: 0, columns: shared }
  if numbers == [1, 2] and line_count == 8 {
    expect read_bundle(edit reader, edit block, bundle, edit codes) succeeds
  } else {
    expect read_bundle(edit reader, edit block, bundle, edit codes) fails :malformed
  }
}
