import ./farm { simulated_log }

// Shows each template with a * for each slot.
fn learned_from(log: [u8]) -> List<Text> {
  learn(log).templates.map(template => template.pieces.join("*".bytes).utf8_lossy())
}

// A plain way to put a log back together.
fn rebuilt(log: [u8]) -> List<u8> {
  learned = learn(log)
  var out = List<u8>(), leftovers = learned.leftovers.split_inclusive('\n')
  for line, number in learned.order {
    earlier_lines = learned.order[..line].count(other => other == number)
    if number == leftover {
      out.extend(leftovers[earlier_lines])
      continue
    }

    first_slot = learned.templates[..number - 1].sum(template => template.slot_count())
    for i, piece in learned.templates[number - 1].pieces {
      if i > 0 {
        out.extend(learned.slots[first_slot + i - 1][earlier_lines].of(log))
      }

      out.extend(piece)
    }
  }

  out
}

test "only the tokens that change become slots" {
  expect learned_from("v2 frame 1 took 5ms\nv2 frame 2 took 7ms\nv2 frame 3 took 7ms\n")
    == ["v2 frame * took *ms\n"]
  expect learned_from("bo paused the job\nchen paused the job\nhana paused the job\n")
    == ["* paused the job\n"]
  expect learned_from("1,2\n3,4\n5,6\n") == ["*,*\n"]
}

test "lines that share only half of their words stay apart" {
  expect learned_from("a b c d\na b x y\n".repeat(3)) == ["a b c d\n", "a b x y\n"]
}

test "rare lines, odd spacing and a last line with no newline are left over" {
  learned = learn("at 1\nat  2\nat 3\nhello\nat 4\nat 5")
  expect learned.order == [1, 0, 1, 0, 1, 0]
  expect learned.leftovers == "at  2\nhello\nat 5".bytes
}

test "the farm's messages are found" {
  log = simulated_log(100_000, 1)
  expect learned_from(log)[0] == "*Z #* * INFO render: frame * bucket */240 done in *s\n"
  expect rebuilt(log) == log
}

test "lines with as many tokens as a set holds, or more" {
  words = "a ".repeat(each(62..66))
  log = "{words}1\n{words}2\n{words}3\n"
  expect learn(log).slots.size == 1 and rebuilt(log) == log.bytes
}

test "beyond the limits, lines are left over" {
  // The gaps spell out a number, so that each line has its own shape.
  lines = List.filled_by(max_clusters + 5, i => i.to_radix(2).replace("0", ".").replace("1", ","))
  learned = learn((lines.join("\n") + "\n").repeat(min_lines))
  expect learned.templates.size == max_templates
  expect learned.leftovers == (lines[max_templates..].join("\n") + "\n").repeat(min_lines).bytes
}

// With so few scraps, lines often have the same shape.
table Scrap | text: Str {
  a         | "a"
  b         | "b "
  zero      | "0"
  one       | "1"
  unit      | "ms"
  space     | " "
  newline   | "\n"
}

test "nothing is lost" (lines: List<[Scrap; 3]>, last: List<u8>) {
  var log = List<u8>()
  for scraps in lines {
    log.extend("x y z {scraps.map(scrap => scrap.text).join("")}\n")
  }

  log = log.repeat(2) + last
  expect rebuilt(log) == log
}
