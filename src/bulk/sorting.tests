import ../farm { simulated_log }

pub fn padded_copy(log: [u8]) -> List<u8> { concat([log, List.filled(padding, u8('\n'))]) }

fn guessed(log: [u8]) -> Guesses {
  bytes = padded_copy(log)
  var sorter = Sorter(Padded { bytes, size: log.size })
  sorter.guess()
}

fn shown(found: [Template]) -> List<Text> {
  found.map(template => template.pieces.join("*".bytes).utf8_lossy())
}

fn signature_of(line: [u8]) -> u32 { sign(padded_copy(line), 0).0 }

test "numbers and ids don't change a signature, wherever they push the rest" {
  words = "word ".repeat(each(0, 22, 60))
  expect signature_of("id 7 {words}is up") == signature_of("id -30.5fe9c00 {words}is up")
  expect signature_of("id 7 {words}is up") != signature_of("id 7 {words}is on")
}

test "lines end where their newlines are" (lines: List<u8>, last: List<u8>) {
  log = lines.flat_map(size => List.filled(Int(size), u8('x')) + ['\n']) + last
  bytes = padded_copy(log)
  starts = Sorter(Padded { bytes, size: log.size }).starts
  expect List.filled_by(starts.size - 1, i => log[starts[i]..starts[i + 1]])
    == log.split_inclusive('\n')
}

test "only the tokens that change become slots" {
  expect shown(guessed("v2 frame 1 took 5ms\nv2 frame 2 took 7ms\nv2 frame 3 took 7ms\n").templates)
    == ["v2 frame * took *ms\n"]
}

test "rare lines, long ones and a last line with no newline are left over" {
  guesses = guessed("at 1\nat  2\nat 3\nat {"7".repeat(max_line_size)}\nat 4\nat 5")
  expect guesses.order == [1, 0, 1, 0, 1, 0]
  expect guesses.lines_of(0) == [1, 3, 5] and guesses.lines_of(1) == [0, 2, 4]
}

test "a wrong guess is put right when it's reconsidered" {
  log = "it was a bad day\nit was a fab day\n".repeat(3)
  bytes = padded_copy(log)
  var sorter = Sorter(Padded { bytes, size: log.size })
  expect shown(sorter.guess().templates) == ["it was a bad day\n"]
  sorter.reconsider([1, 3, 5])
  expect shown(sorter.guess().templates) == ["it was a * day\n"]
}

// A table has room for every value that's guessed. These lines all have the same signature.
test "no line is guessed to have more values than bytes" (kinds: List<(u8, u8)>) {
  lines = kinds.flat_map(((width, copies)) => {
    List.filled_by(copies % 8, i => "{i}/".repeat(width % 80) + "\n")
  })

  guesses = guessed(lines.join(""))
  for i, number in guesses.order {
    expect number == leftover or guesses.templates[number - 1].slot_count() <= lines[i].size
  }
}

test "the farm's common messages are those that a look at every line finds" {
  log = simulated_log(100_000, 1)
  expect shown(guessed(log).templates)[..10] == shown(templates.learn(log).templates)[..10]
}

test "beyond the limits, new kinds of line are left over, and old ones are still known" {
  // The words spell out a number, so that most lines have their own signature and cluster.
  lines = List.filled_by(
    3 * max_signatures,
    i => "{"x".repeat(i % 100)}{",".repeat(i / 100)} {"z".repeat(i % 97)}\n",
  )
  guesses = guessed("at 1\nat 2\n" + lines.join("") + "at 3\n" + "and now this\n".repeat(3))
  expect guesses.order.last_items(4) == [guesses.order[0], 0, 0, 0] and guesses.order[0] != 0
}
