fn named(names: [Text]) -> List<Entry> {
  names.map(name => Entry { name: name.bytes, size: 0, modified: 0 })
}

// Reads the entries as two batches.
fn read_back(entries: [Entry], cut: Size = 0) -> List<Entry> {
  var reader = Reader()
  first = reader.read(first_batch(entries[..cut]).0)
  first + reader.read(first_batch(entries[cut..]).0)
}

test "the format, worked by hand" {
  entries = [
    Entry { name: "a b\n".bytes, size: 12, modified: -3 },
    Entry { name: "c/d".bytes, size: 0, modified: 1_799_172_000 },
  ]

  expect first_batch(entries).0 == "-3 12 a b\n\u{0}\n1799172000 0 c/d\u{0}\n".bytes
  expect read_back(entries) == entries
}

test "any name, size and time come back" (entry: Entry) {
  name = concat(["x", entry.name.filter(byte => byte != 0 and byte != '/')])
  expect read_back([Entry { ..entry, name }]) == [Entry { ..entry, name }]
}

test "a name that could lead elsewhere is refused" {
  name = each("", ".", "..", "/a", "a/", "a//b", "./a", "a/./b", "a/.", "../a", "a/../b", "a/..")
  expect read_back(named([name])) fails :bad_name
}

test "a name with a zero byte is refused" {
  expect read_back(named([each("a\u{0}b", "a\u{0}", "\u{0}", "a\u{0}\n")])) fails :bad_list
}

test "a log can't be a folder too, whatever is sorted between them" {
  expect read_back(named(["a", "a-b", "a-b.c", "a.d/e", "a/f"]), each(0..5)) fails :bad_name
}

// A slow model, a pair of names at a time. The names have to rise, none may have an empty, `.` or
// `..` part, and none may be both a log's and a folder's.
fn could_be_restored(names: [Text]) -> Bool {
  for i, name in names {
    if name.split('/').any(part => part == "" or part == "." or part == "..") { return false }
    if names[..i].any(other => other >= name or name.starts_with("{other}/")) { return false }
  }

  true
}

// One of these sorts before a slash, and one after it.
const pieces: [Str] = ["-", "a", "/a", "/-", ".", "/"]

test "names are accepted just when a folder could have them" (steps: List<(u8, u8)>) {
  // Each name is an earlier one with a piece added, so many are the starts of others.
  var names: List<Text> = ["a"]
  for (earlier, piece) in steps.first_items(6) {
    names.push(names[Int(earlier) % names.size] + pieces[Int(piece) % pieces.size])
  }

  if each(true, false) { names.sort() }
  if each(true, false) { _ = names.remove(0) }
  cut = each(0, names.size / 2)
  if could_be_restored(names) {
    expect read_back(named(names), cut) == named(names)
  } else {
    expect read_back(named(names), cut) fails :bad_name
  }
}

test "a line that's cut short, or has an impossible number, is refused" {
  var reader = Reader()
  whole = "5 7 a\u{0}\n".bytes
  expect reader.read(whole[..each(1..7)]) fails :bad_list
  numbers = each("5 -7", "x 7", " 7", "5 99999999999999999999", "99999999999999999999 7")
  expect reader.read("{numbers} b\u{0}\n") fails :bad_list
}

test "a batch ends before the line that wouldn't fit" {
  half = "a".repeat(frame.max_block_size / 2 - "0 0 \u{0}\n".size)
  expect first_batch(named([half, half, "b"])).1 == 2
  expect first_batch(named([half, half + "a"])).1 == 1
  expect first_batch(named([half.repeat(3)])).1 == 0
}

test "a name is shown with only its backslashes and control characters escaped" {
  entry = Entry { name: [1, 10, 31, ' ', '\\', '~', 127, 128, 255], size: 1234, modified: 0 }
  expect entry.shown() == concat([`1234 \x01\x0a\x1f \x5c~\x7f`, [u8(128), 255, '\n']])
}
