import system { FakeDisk }

with Fs, Disk, FileInfo, FileControl = FakeDisk.new(), Process = unix.FakeProcess.new()

fn begun(path: Path) -> Stage {
  stage = Stage.open(path)
  stage.begin(0o755).save("log", "new")
  stage
}

test "a folder appears only when it's published, and its stage then goes" {
  stage = begun(each("back", "back/", "./back"))
  expect not io.exists("back")
  stage.publish()
  stage.remove()
  expect io.list_names(".") == ["back"] and io.read_text("back/log") == "new"
}

test "a stage that's removed leaves nothing" {
  begun("back").remove()
  expect io.list_names(".").is_empty()
}

fn put_in_the_way(way: Int) {
  match way {
    0 => io.save("back", "old")
    1 => io.make_folders("back")
    2 => file_details.make_symlink("nowhere", "back")
    else => file_details.make_symlink(".", "back")
  }
}

test "nothing that has the name is replaced" {
  put_in_the_way(each(0..4))
  expect Stage.open(each("back", "back/", ".")) fails Taken { .. }
  expect io.list_names(".") == ["back"]
}

test "nor is anything that takes the name meanwhile" {
  stage = begun("back")
  put_in_the_way(each(0..4))
  before = io.stat_no_follow("back")
  expect stage.publish() fails Taken { .. }
  expect io.stat_no_follow("back") == before
}

test "a stage is left alone while it's in use, and is taken over afterwards" {
  first = begun("back")
  expect Stage.open("back") fails Taken { .. }
  expect io.exists(".partial-tree-of-back/unfinished/log")

  _ = take first
  second = Stage.open("back")
  _ = second.begin(0o755)
  second.publish()
  expect io.list_names("back").is_empty()
}

test "a stage isn't taken over if it's a link or another user's" {
  io.make_folders("theirs/unfinished")
  if each(true, false) {
    file_details.make_symlink("theirs", ".partial-tree-of-back")
  } else {
    io.rename("theirs", ".partial-tree-of-back")
    file_details.chown(".partial-tree-of-back", user: 7, group: none)
  }

  expect Stage.open("back") fails Taken { .. }
  expect io.exists(".partial-tree-of-back/unfinished")
}

test "a name that's as long as can be still has a stage" {
  name = "b".repeat(each(238, 239, 255))
  stage = begun("./{name}")
  stage.publish()
  stage.remove()
  expect io.list_names(".") == [name]
}
