import system { FakeDisk }

with Fs, Disk, FileInfo, FileControl = FakeDisk.new()

test "a file is reached wherever its path has to be cut" {
  top = io.Folder.open_or_create("top")
  path = "{"f".repeat(199)}/".repeat(each(20, 41)) + "g".repeat(each(91..96))
  top.make_folders(path)
  top.save("{path}/log", "here")
  expect open(top, "{path}/log").read_all() == "here".bytes
  expect open_folder(top, path).list_names() == ["log"]
  expect open_folder(top, "").list_names().size == 1
}

test "no link is followed, and nothing above the folder is reached" {
  top = io.Folder.open_or_create("top")
  top.save("log", "here")
  file_details.make_symlink(".", "top/link")
  expect open(top, each("link", "link/log", "../top/log")) fails io.Error { .. }
}
