pub fn simulated_log(size: Size, seed: Int) -> List<u8> {
  var log = List<u8>()
  write_log(size, seed, piece => log.extend(piece))
  log
}

test "a log has the size that was asked for" (size: u16, seed: Int) {
  expect simulated_log(size, seed).size == size
}

test "the seed decides the log" {
  expect simulated_log(100_000, 1).starts_with(simulated_log(70_000, 1))
  expect simulated_log(500, 1) != simulated_log(500, 2)
}

test "the farm has a few hundred things to say" {
  expect chatter.topics.sum(topic => topic.messages.sum(choices => choices.size)) >= 200
}

test "a mess changes only the last line" {
  line = "12:00 #5 render: done\n"
  for seed in 0..40 {
    var farm = Farm(seed), log = concat([line, line.trim()])
    farm.make_a_mess(line.size, edit log)
    expect log.starts_with(line) and log[line.size..] != line.trim().bytes
  }
}

test "a message can have several choices" {
  expect wordings("<a|b> to <c|d>") == ["a to c", "a to d", "b to c", "b to d"]
}

test "a < that's never closed is just text" { expect wordings("load < 5") == ["load < 5"] }
