import file_details
import sockets { FakeSignals, Signals }
import system { FakeDisk }

with Fs, Disk, FileInfo, FileControl = FakeDisk.new(), Signals = FakeSignals {}

fn replayed(spool: Spool) -> List<u8> {
  var bytes = List<u8>()
  spool.replay(chunk => bytes.extend(chunk))
  bytes
}

test "a spool gives back just what was added since it was cleared" (lines: List<List<List<u8>>>) {
  io.make_folders("/tmp")
  scratch = Scratch("/tmp")
  var spool = Spool(scratch)
  for pieces in lines {
    for piece in pieces { spool.add(piece) }
    expect replayed(spool) == pieces.flat_map(piece => copy piece)
    spool.clear()
  }
}

test "the file is private and has no name, whatever was planted in its way" {
  io.make_folders("/tmp")
  io.save("/tmp/farmlog-line", "planted")
  file_details.chmod("/tmp/farmlog-line", 0o666)
  scratch = Scratch("/tmp")
  var spool = Spool(scratch)
  spool.add("secret")
  expect file_details.metadata_of(spool.file()).mode == 0o600
  expect io.list_names("/tmp") == ["farmlog-line"]
    and io.read_text("/tmp/farmlog-line") == "planted"
}

test "bytes that couldn't be kept are never passed over, and don't affect the next line" {
  io.make_folders("/tmp")
  scratch = Scratch("/tmp")
  var spool = Spool(scratch)
  spool.add("one")
  Disk.write_at.answer_next(:failed(:full))
  spool.add("two")
  spool.add("three")
  expect replayed(spool) fails io.Error { reason: :full, .. }
  spool.clear()
  spool.add("four")
  expect replayed(spool) == "four".bytes
}
