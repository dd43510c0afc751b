fn read_back(codes: [Code]) -> List<Code> {
  var writer = Writer {}
  put(edit writer, codes)
  bytes = writer.finish()
  var reader = Reader { bytes }
  read(edit reader)
}

test "a code, worked by hand" {
  expect build([5, 0, 1, 1, 2]).map(code => (code.symbol, code.length, code.bits))
    == [(0, 1, 0b0), (2, 3, 0b011), (3, 3, 0b111), (4, 2, 0b01)]
}

test "no code begins with another, and all are read back" (more: List<u32>) {
  codes = build([u32(1), 1].list() + more.first_items(100))
  for code in codes {
    expect codes.count(other => other.bits & bits.low_mask(code.length) == code.bits) == 1
  }

  expect read_back(codes) == codes
}

test "codes stay short however uneven the counts are" {
  size = each(30, max_symbols)
  codes = build(List.filled_by(size, i => u32(1) << min(i, 29)))
  expect codes.size == size and read_back(codes) == codes
}

test "lengths that overfill the tree are refused" {
  codes = [Code { symbol: 0, length: 2 }, Code { symbol: 1 }, Code { symbol: 2 }]
  expect read_back(codes) fails :malformed
}
