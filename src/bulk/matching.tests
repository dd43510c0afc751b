import random
import ../farm { simulated_log }
import ./rendering { plainly_restored, restored }
import ./sorting { padded_copy }

// Checks that both ways of rendering the table give the log back.
pub fn table_of(log: [u8]) -> Table {
  bytes = padded_copy(log)
  block = to_table(Padded { bytes, size: log.size }, [])
  expect plainly_restored(block) == log and restored(block, log.size) == log
  block
}

// Makes a line of each value, after the given text.
fn lines_of(before: Str, values: Str) -> Text {
  values.words().map(value => "{before}{value}\n").join("")
}

fn column(block: Table, group: Int) -> List<Int> {
  block.groups[group].slots[0].column(block.values, block.groups[group].row_count).list()
}

test "names that recur go in a dictionary, which their field's slots share" {
  block = table_of(lines_of("up on ", "n1 n2 n1 n1") + lines_of("it fell on ", "n2 n3 n2"))
  expect block.dictionaries == ["n1\nn2\nn3\n".bytes]
  expect column(block, 0) == [0, 1, 0, 0] and column(block, 1) == [1, 2, 1]
}

test "a value that its slot can't write exactly is kept literally" {
  block = table_of(lines_of("it is at ", "1 007 -0 4 1.5 99999999999999999999999 -6 123456789 9"))
  expect block.groups[0].slots[0].literals.map(it => it.text.utf8_lossy()).join(" ")
    == "007 -0 1.5 99999999999999999999999"
  expect column(block, 0) == [1, 1, 1, 4, 4, 4, -6, 123_456_789, 9]
}

test "timestamps are read across midnight, a leap second and a step back" {
  times = "2016-12-31T23:59:59 2017-01-01T00:00:01 2016-12-31T23:59:60 2017-01-01T00:00:00"
  block = table_of(lines_of("at ", "2016-12-31T23:59:58 2016-12-31T23:59:58 {times}"))
  expect column(block, 0).map(second => second - 536_544_000) == [-2, -2, -1, 1, 1, 0]
  expect block.groups[0].slots[0].literals.map(it => it.row) == [4]
}

test "a line that doesn't match is left over, and the rows after it move up" {
  odd_one = each("n 007 is dab", "n {"7".repeat(max_value_size + 1)} is bad")
  lines = List.filled_by(400, i => match i {
    69 | 71 => "n 0{i} is bad\n"
    70 => "{odd_one}\n"
    else => "n {i} is bad\n"
  })

  block = table_of(lines.join(""))
  expect block.leftovers == "{odd_one}\n".bytes and block.groups[0].row_count == 399
  expect block.groups[0].slots[0].literals.map(it => it.row) == [69, 70]
}

test "if many lines don't match, the template is learned again" {
  block = table_of("it was a bad day\nit was a fab day\n".repeat(3))
  expect block.leftovers == [] and block.dictionaries == ["bad\nfab\n".bytes]
}

test "lines with more tokens than a template can have aren't suspect" {
  log = List.filled_by(10, i => "{i} ".repeat(tokens.max_tokens + 2) + "\n").join("")
  bytes = padded_copy(log)
  padded = Padded { bytes, size: log.size }
  var sorter = Sorter(padded)
  expect match_guesses(padded, edit sorter, []).1 == []
}

test "blank lines aren't given room for the slots of a line of numbers" {
  log = "{"1/".repeat(63)}1\n" + "\n".repeat(1000) + "{"2/".repeat(63)}2\n"
  expect table_of(log).values.size <= log.size
}

test "the farm's lines nearly all match" {
  log = simulated_log(300_000, 1)
  expect table_of(log).leftovers.size < log.size / 30
}

// Many of these leave a line's signature as it is, so its guess is often wrong.
const scraps: [Str] = [
  "7",
  "12",
  "007",
  "-3",
  "0.50",
  "12345678",
  "123456789",
  "99999999999999999999",
  "23:59:59",
  "24:00:00",
  "2027-01-05T18:00:00.250",
  "2027-01-06 18:00:00",
  "a",
  "fade",
  ".",
  "/",
  "-",
  "",
  "ms",
  "node-01",
  "/a/long/path/with/a/lot/of/parts/to/it",
  " ",
  "\0",
  "\n",
]

pub fn scrappy_log(seed: Int, line_count: Int) -> List<u8> {
  var rng = random.new(seed), log = List<u8>()
  gaps = [" ", "", ".", ": ", " and then there came a long piece of text, "]
  kinds = List.filled_by(3, _ => List.filled_by(rng.below(5), _ => {
    (scraps[rng.below(scraps.size)], gaps[rng.below(gaps.size)])
  }))

  rarity = 1 << rng.below(9)
  for _ in 0..line_count {
    for (usual, gap) in kinds[rng.below(kinds.size)] {
      var value =
        copy (if rng.below(rarity) == 0 { scraps[rng.below(scraps.size)] } else { usual }).bytes
      if value.last()?.is_digit() == true { value[value.size - 1] = '0' + u8(rng.below(10)) }
      log.extend(concat([value, gap]))
    }

    log.push('\n')
  }

  log
}

test "nothing is lost" (seed: Int, line_count: u8, last: List<u8>) {
  _ = table_of(scrappy_log(seed, 2 * Int(line_count)) + last)
}

test "what follows a block makes no difference" (seed: Int, filler: u8) {
  log = scrappy_log(seed, 100)
  bytes = log + List.filled(sorting.padding, filler)
  (block, usual) = (to_table(Padded { bytes, size: log.size }, [7, 7, 7]), table_of(log))
  expect block.groups == usual.groups and block.dictionaries == usual.dictionaries
}
