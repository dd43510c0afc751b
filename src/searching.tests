import sockets { FakeSignals, Signals }
import system { FakeDisk }
import ./search_model { expected_lines, few_letters }

with Fs, Disk, FileInfo, FileControl = FakeDisk.new(), Signals = FakeSignals {}

// Searches logs that are named 0, 1 and so on, and come in pieces of these sizes in turn.
fn searched(logs: [List<u8>], text: Wanted, sizes: [Size], max_held: Size) -> List<u8> {
  scratch = Scratch("/tmp")
  var searcher = Searcher(text, scratch, max_held), printed = List<u8>(), turn = 0
  for name, log in logs {
    searcher.name_log("{name}")
    var rest = log[..]
    while not rest.is_empty() {
      piece = rest.first_items(sizes[turn % sizes.size])
      searcher.add(piece, bytes => printed.extend(bytes))
      expect searcher.is_printing or searcher.held.size < max_held + text.size
      rest = rest[piece.size..]
      turn += 1
    }

    searcher.end_log(bytes => printed.extend(bytes))
  }

  printed
}

test "the text doesn't run on from one line or log to the next" {
  io.make_folders("/tmp")
  logs = ["xa\nbx a", "b\n\nab", "", "ab ab\r\n"].map(log => copy log.bytes)
  expect searched(logs, "ab".bytes, [each(1..9)], each(0, 1, 99)) == "1:3:ab\n3:1:ab ab\r\n".bytes
}

test "logs that are cut anywhere give what the model does" (
  picks: List<List<u8>>,
  wanted: List<Bool>,
  cuts: List<u8>,
) {
  io.make_folders("/tmp")
  logs = picks.map(log => few_letters(log))
  text = concat(["a", wanted.first_items(each(0, 1, 3)).map(is_a => "ba"[Int(is_a)])])
  var expected = List<u8>()
  for name, log in logs { expected.extend(expected_lines("{name}:", log, text)) }
  expect searched(logs, text, cuts.map(cut => Int(cut) % 20) + [1], each(0, 3, 999)) == expected
}

test "with no temporary file, a search only fails if it needs what would have been there" {
  io.make_folders("/tmp/farmlog-line")
  spared = copy "....................\nab..................\n...ab".bytes
  expect searched([spared], "ab".bytes, [2], 6) == expected_lines("0:", spared, "ab")
  expect searched(["..................ab".bytes], "ab".bytes, [2], 6) fails io.Error { .. }
}
