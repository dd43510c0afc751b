// Enters each of a text's lines in both fields, and checks that its index leads back to it.
fn dictionaries_of(lines: [u8]) -> List<Lines> {
  log = concat([lines, "        "])
  var names = Names(log, 2), start = 0, entered = List<(Field, u32, [u8])>()
  for line in lines.split('\n') {
    for field in 0..2 {
      entered.push((field, names.index_of(field, start, u8(line.size)), line))
    }

    start += line.size + 1
  }

  entries = names.dictionaries.map(dictionary => dictionary.split('\n').list())
  for (field, index, name) in entered { expect entries[field][index] == name }
  copy names.dictionaries
}

test "a name is entered once in each field" {
  once = "node-1\nnode-12\n\n\0\n/shows/aurora/sq010\n/shows/aurora/sq020\n"
  expect dictionaries_of(once.repeat(2)) == [once.bytes, once.bytes]
}

test "any names are found again" (lines: List<u8>) { _ = dictionaries_of(lines.first_items(255)) }

test "the table grows, and forgets next to nothing" {
  lines = List.filled_by(6000, i => "name {i}\n").join("")
  expect dictionaries_of(lines.repeat(2))[0].size < lines.size + 100
}

test "short names have the same key only if they're the same" (word: u64) {
  if word.le_bytes().has('\n') { return }
  size = each(0..8)
  expect key_of(word, size) != key_of(word, size + 1)
  expect key_of(word, size) == key_of(word ^ (u64(1) << (8 * size)), size)
}
