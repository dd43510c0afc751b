import random
import ./farm { simulated_log }

test "any bytes come back" (piece: List<u8>, copies: u8) {
  log = piece.repeat(Int(copies % 8))
  expect unpack(pack(log), log.size).log == log
}

test "noise is stored as it is" {
  var rng = random.new(1)
  noise = rng.bytes(2000)
  expect pack(noise) == noise
}

test "the farm's log shrinks, and comes back" {
  log = simulated_log(200_000, 1)
  packed = pack(log)
  expect packed.size < log.size / 10
  expect unpack(packed, log.size).log == log
}

test "a block of another size than its frame says is refused" {
  log = simulated_log(2000, 1)
  expect unpack(pack(log), log.size + each(-1, 1)) fails :malformed
}
