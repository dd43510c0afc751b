// Returns each log's name and bytes.
fn split_all(blocks: [List<u8>]) -> List<(List<u8>, List<u8>)> {
  var splitter = Splitter(), logs = List<(List<u8>, List<u8>)>(), ended = 0
  for block in blocks + [[]] {
    splitter.split(block, portion => {
      if portion.is_first() { logs.push((portion.log.name, [])) }
      edit bytes = logs[logs.size - 1].1
      expect portion.at == bytes.size
      bytes.extend(portion.bytes)
      ended += Int(portion.is_last())
    })
  }

  expect ended == logs.size
  logs
}

test "logs come back from batches and blocks of any size" (logs: List<List<u8>>, size: u8) {
  named = List.filled_by(logs.size, i => (copy "{i.zero_pad(6)}".bytes, copy logs[i]))
  var blocks = List<List<u8>>()
  for batch in named.chunks(each(1, 3, 1000)) {
    entries = batch.map(((name, log)) => Entry { name, size: log.size, modified: 0 })
    blocks.push(listing.first_batch(entries).0)
    for block in batch.flat_map(((_, log)) => copy log).chunks(1 + Int(size)) { blocks.push(block) }
  }

  expect split_all(blocks) == named
}

test "bytes that the list doesn't account for are refused, and so are too few" {
  list = copy "0 2 a\u{0}\n0 1 b\u{0}\n".bytes
  expect split_all([list, "xyz".bytes]).size == 2
  expect split_all([list]) fails :bad_list
  expect split_all([list, each("x", "xy", "wxyz").bytes]) fails :bad_list
  expect split_all([list, "xyz".bytes, "more".bytes]) fails :bad_list
}

test "any blocks are split or refused" (list: List<Entry>, blocks: List<List<u8>>) {
  _ = split_all([listing.first_batch(list).0] + blocks) catch Damage(_) { return }
}
