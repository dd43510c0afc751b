import random

fn written(values: [Int], kind: Kind) -> List<u8> {
  var writer = Writer {}
  put(edit writer, values, kind)
  writer.finish()
}

fn read_back(bytes: [u8], count: Size) -> List<Int> {
  var reader = Reader { bytes }, values = List.filled(count, 0)
  read(edit reader, edit values)
  reader.finish()
  values
}

// Mostly small steps from `middle`, with a share of them up to `width` bits wide.
fn drawn(count: Size, middle: Int, width: Int, percent: Int, seed: Int) -> List<Int> {
  var rng = random.new(seed)
  List.filled_by(count, _ => {
    step = rng.below(1 << rng.below(width + 1)) * (if rng.below(4) == 0 { -1 } else { 1 })
    if rng.below(100) < percent { middle +% step } else { middle }
  })
}

test "any Ints come back" (values: List<Int>, kind: Kind) {
  expect read_back(written(values, kind), values.size) == values
}

test "long streams come back" (count: u16, middle: Int, width: u8, percent: u8, kind: Kind) {
  values = drawn(count % 1500, middle, width % 63, percent, count)
  expect read_back(written(values, kind), values.size) == values
}

test "streams on either side of the widest that isn't split come back" {
  edge = (1 << max_width) - each(0, 1)
  values = drawn(3000, 0, 3, 100, 1).map(step => step.abs()) + [edge, 0]
  signed = if each(true, false) { values } else { values.map(value => -value) }
  expect read_back(written(signed, each(Kind.all)), signed.size) == signed
}

test "a distance is its symbol's first, plus its extra bits" (number: Int, precision: Precision) {
  distance = number >> (63 - max_width)
  symbol = symbol_of(distance, precision)
  expect 0 <= distance - first_of(symbol, precision) < 1 << extra_width(symbol, precision)
}

test "a stream costs little more than its entropy" {
  var rng = random.new(1)
  expect written(List.filled(10_000, 48_000), :amounts).size < 16
  expect written(List.filled_by(10_000, _ => 5000 + rng.below(1024)), :amounts).size < 12_520

  // 6.64 bits a value would be 8,305 bytes, and 0.469 would be 586.
  expect written(List.filled_by(10_000, _ => rng.below(100)), :labels).size < 8500
  expect written(List.filled_by(10_000, _ => Int(rng.below(10) == 0)), :differences).size < 630
}

type Run = Int where 1 <= it <= 2000

// Each run may take five bytes, for its value and its length.
test "a value costs no more for holding still" (runs: List<(u8, Run)>, noise: u8, kind: Kind) {
  var rng = random.new(noise)
  restless = List.filled_by(20 * Int(noise), _ => rng.below(256))
  held = runs.flat_map(((value, run)) => List.filled(run, Int(value)))
  values = if each(true, false) { restless + held } else { held + restless }
  bytes = written(values, kind)
  expect read_back(bytes, values.size) == values
  expect bytes.size <= written(restless, kind).size * 5 / 4 + 5 * runs.size + 40
}

test "a run is found among values that share its symbol" {
  var rng = random.new(9)
  restless = List.filled_by(180, _ => rng.below(256))
  expect written(restless + List.filled(93, 128), :differences).size
    <= written(restless, :differences).size + 13
}

// A stray value far below the rest crowds them into a few symbols.
test "saying each value again costs little, wherever the values lie" (
  distance: u32,
  copies: u8,
  kind: Kind,
) {
  var rng = random.new(copies)
  once = [0].list() + List.filled_by(300, _ => Int(distance) + rng.below(1000))
  held = once.flat_map(value => List.filled(2 + copies % 8, value))
  expect written(held, kind).size <= written(once, kind).size * 5 / 4
}

// Each may take 16 bytes, and the streams for their top bits another 40. A Huffman code makes room
// for them by giving one more bit to one of the usual values.
test "a few large amounts leave the others as cheap as they were" (
  strays: List<(u16, u64, u8)>,
  lowest: i16,
  spread: u8,
) {
  var rng = random.new(spread)
  usual = List.filled_by(3000, _ => Int(lowest) + rng.below(2 + Int(spread)))
  var values = copy usual
  for (place, bits, width) in strays.first_items(8) {
    values[Int(place) % values.size] =
      Int(lowest) + Int((bits *% 0x9e37_79b9_7f4a_7c15) >> (2 + width % 62))
  }

  bytes = written(values, :amounts)
  expect read_back(bytes, values.size) == values
  allowance = 16 * min(strays.size, 8) + 40 + usual.size / (2 + Int(spread)) / 8
  expect bytes.size <= written(usual, :amounts).size * 5 / 4 + allowance
}

type Period = Int where 10 <= it <= 200

test "a slow counter's steps cost almost nothing, wherever they fall" (period: Period) {
  (count, phase) = (each(15, 16, 17), each(0, 1, period - 1))
  steps = List.filled_by(2 * count * period - 1, i => Int(i % period == phase))
  expect written(steps, :differences).size < 50
}

test "runs that don't fill their stream exactly are refused" {
  var writer = Writer {}
  put_method(edit writer, :runs)
  writer.put_count(2)
  put(edit writer, each([4, 5], [4, 7], [0, 10], [-1, 11]), :amounts)
  put(edit writer, [1, 2], :labels)
  expect read_back(writer.finish(), 10) fails :malformed
}

test "a stream with any one bit changed doesn't crash" {
  run = each(1, 6)
  values = drawn(300, 7, each(5, 50), each(20, 100), 1).flat_map(value => List.filled(run, value))
  bytes = written(values, :amounts)
  for at in 0..8 * min(bytes.size, 100) {
    var forged = copy bytes
    forged[at / 8] ^= u8(1) << (at % 8)
    _ = read_back(forged, values.size) catch damage { expect damage == :malformed }
  }
}
