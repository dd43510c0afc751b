type Item = field(u64, Width) | count(u16) | int(Int) | step(i16)

fn written(items: [Item]) -> List<u8> {
  var writer = Writer {}
  for item in items {
    match item {
      :field(field, width) => writer.put(field & low_mask(width), width)
      :count(count) => writer.put_count(count)
      :int(number) => writer.put_int(number)
      :step(step) => writer.put_step(step)
    }
  }

  writer.finish()
}

fn read_back(bytes: [u8], items: [Item]) {
  var reader = Reader { bytes }
  for item in items {
    match item {
      :field(field, width) => expect reader.field(width) == field & low_mask(width)
      :count(count) => expect reader.count(count) == count
      :int(number) => expect reader.int() == number
      :step(step) => expect reader.step(1 << 15) == step
    }
  }

  reader.finish()
}

test "reading undoes writing" (items: List<Item>) { read_back(written(items), items) }

test "the format, worked by hand" {
  expect written([:field(2, 2), :count(0), :count(4)]) == [0b0110_0110, 0, 0, 0, 0, 0, 0, 0, 0]
}

test "input that's short or has bytes left over is refused" {
  items = [Item.int(Int.min_value()), :int(Int.max_value())]
  bytes = written(items)
  read_back(bytes, items)
  expect read_back(bytes[..bytes.size - 1], items) fails :malformed
  expect read_back(bytes + [0], items) fails :malformed
}

test "a count beyond its limit is refused" {
  bytes = written([:count(8)])
  var reader = Reader { bytes }
  expect reader.count(7) fails :malformed
}
