fn written(order: [u16], template_count: Size) -> List<u8> {
  var writer = Writer {}, codes = List<Int>()
  put(edit writer, order, template_count, edit codes)
  writer.finish()
}

fn read_back(bytes: [u8], template_count: Size, max_lines: Size) -> (List<u16>, List<u32>) {
  var reader = Reader { bytes }, codes = List<Int>()
  found = read(edit reader, template_count, max_lines, edit codes)
  reader.finish()
  found
}

test "any order comes back, with its counts" (usual: List<u8>, odd: List<u8>) {
  order = (usual.repeat(5) + odd).map(number => u16(number % 8))
  counts = List.filled_by(8, number => u32(order.count(other => other == number)))
  expect read_back(written(order, 7), 7, order.size) == (order, counts)
}

test "lines that always come in the same order cost almost nothing" {
  expect written([u16(1), 2, 3, 4].repeat(2000), 4).size < 24
}

test "more lines than the limit are refused" {
  expect read_back(written([u16(1), 2].repeat(10), 2), 2, 19) fails :malformed
}

test "a template that isn't there is refused" {
  var writer = Writer {}
  streams.put(edit writer, [0, 0], :labels)
  writer.put_count(1)
  streams.put(edit writer, [each(-1, 2)], :labels)
  writer.put_count(0)
  expect read_back(writer.finish(), 1, 5) fails :malformed
}
