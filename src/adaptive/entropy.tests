import random

type Step = flag(Bool) | byte(u8) | number(Natural)

fn encoded(sequence: [Step]) -> List<u8> {
  var encoder = Encoder(), odds = Odds(), tree = new_tree(8), model = NumberModel()
  for step in sequence {
    match step {
      :flag(flag) => encoder.put_bit(edit odds, Int(flag))
      :byte(byte) => encoder.put_symbol(edit tree, 8, byte)
      :number(number) => encoder.put_number(edit model, number)
    }
  }

  encoder.finish()
}

// Reads one value of the same kind as each step.
fn decoded(bytes: [u8], kinds: [Step]) -> List<Step> {
  var decoder = Decoder(bytes), odds = Odds(), tree = new_tree(8), model = NumberModel()
  sequence = kinds.map(kind => match kind {
    :flag(_) => Step.flag(decoder.bit(edit odds) == 1)
    :byte(_) => Step.byte(u8(decoder.symbol(edit tree, 8)))
    :number(_) => Step.number(decoder.number(edit model))
  })

  decoder.finish()
  sequence
}

test "decoding undoes encoding" (sequence: List<Step>) {
  expect decoded(encoded(sequence), sequence) == sequence
}

test "numbers of every width come back, in a run that's long enough to carry" {
  var rng = random.new(1), sequence = List<Step>()
  for width in 0..63 {
    sequence.extend([:number(1 << width), :number((1 << width) - 1), :number(Int.max_value())])
    for _ in 0..100 { sequence.push(:number(rng.below(1 << width))) }
  }

  expect decoded(encoded(sequence), sequence) == sequence
}

test "a surprise comes back after the odds have reached their limit" {
  usual = each(false, true)
  sequence = List.filled(20_000, Step.flag(usual)) + [:flag(not usual), :flag(usual)]
  expect encoded(sequence).size <= 32
  expect decoded(encoded(sequence), sequence) == sequence
}

test "a carry runs through bytes that are full" {
  var bytes: List<u8> = [7, 1, 0xff, 0xff]
  carry(edit bytes)
  expect bytes == [7, 2, 0, 0]
}

test "a biased coin costs within 3% of its entropy" {
  var rng = random.new(2)
  flips = List.filled_by(40_000, _ => Step.flag(rng.below(10) == 0))
  expect encoded(flips).size < 2415  // 0.469 bits a flip would be 2,345 bytes.
}

test "input that's short or has bytes left over is refused" {
  sequence = List.filled_by(30, i => Step.number(i * i * i))
  bytes = encoded(sequence)
  for size in 0..bytes.size { expect decoded(bytes[..size], sequence) fails :malformed }
  expect decoded(bytes + [0], sequence) fails :malformed
}
