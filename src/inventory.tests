import system { FakeDisk, FileTime }

fn night() -> FakeDisk {
  var disk = FakeDisk.new()
  for name in ["a/b/c", "a.b", "a-b/c", "a0", ".hidden/.too"] {
    disk.files["night/{name}"] = name.bytes
  }

  disk
}

with Fs, Disk, FileInfo, FileControl = night()

fn of_night() -> Inventory { Inventory.of("night", io.Folder.open_to_read("night")) }

fn names(inventory: Inventory) -> List<Text> {
  inventory.logs.map(log => log.entry.name.utf8_lossy())
}

test "logs are found at any depth, and ordered by their whole names" {
  expect names(of_night()) == [".hidden/.too", "a-b/c", "a.b", "a/b/c", "a0"]
}

test "a log has its size, and its time rounded down to the second" {
  time = FileTime.from_seconds(-5, 999_999_999)
  file_details.set_times("night/a0", time, time)
  expect of_night().logs[4].entry == Entry { name: "a0".bytes, size: 2, modified: -5 }
}

test "links are skipped" {
  before = names(of_night())
  file_details.make_symlink(each("a0", "a", "..", "nowhere"), "night/link")
  expect names(of_night()) == before
}

test "a listing may repeat names, and needn't say what kind they are" {
  file_details.make_symlink("a0", "night/link")
  before = names(of_night())
  entries = io.list_names("night").map(name => unix.Entry { name: name.bytes, kind: :unknown })
  FileInfo.read_folder.answer_next(:ok(entries + entries))
  expect names(of_night()) == before
}

test "a log or a folder that can't be read is named" {
  name = each("a0", "a/b/c", "a/b")
  file_details.set_metadata(io.Folder.open_to_edit("night"), name, mode: 0o300)
  message = {
    _ = of_night()
    ""
  } catch e {
    "{e}"
  }

  expect message == "\"night/{name}\": access is denied"
}

test "a log is only opened again if it's the same file, with the same mode" {
  inventory = of_night()
  io.open_to_write("night/a0").add(" and more")
  expect inventory.reopen(inventory.logs[4]).size() == 11
  if each(true, false) { io.save("night/a0", "a0") } else { file_details.chmod("night/a0", 0o600) }
  expect inventory.reopen(inventory.logs[4]) fails io.Error { reason: :changed, .. }
}
