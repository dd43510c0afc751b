// What a command reads. It's opened once, so the file that's asked about is the one that's read.
import file_details
import io
import unix { Metadata }
import ./modes { Access }
import ./inventory { Inventory }

// There's no file if this is a folder, or is standard input that can only be read in order.
pub type Input { pub readonly file: io.File?, pub readonly folder: Inventory? = none }

// Without a path, this is standard input.
pub fn Input.open(path: Path?) -> Input {
  Input { file: if path is some(named) { io.open(named) } else { io.open_stdin() } }
}

// Like `open`, but the path may lead to a folder.
pub fn Input.open_logs(path: Path?) -> Input {
  input = Input.open(path)
  if path is some(named) and input.file is some(file) and file.stat().kind is :folder {
    return Input { file: none, folder: Inventory.of(named, file_details.folder_of(file)) }
  }

  input
}

// Call this only once, and not for a folder.
pub fn Input.reader(self) -> io.Reader {
  if @file is some(file) { file.reader() } else { io.stdin() }
}

// Returns none for a pipe, a terminal or anything else that isn't an ordinary file.
fn Input.ordinary_file(self) -> Metadata? {
  found = if @file is some(file) {
    file_details.metadata_of(file)
  } else {
    // This may still be a file, if part of it has been read, or it's open for writing too.
    try file_details.metadata("/dev/stdin", follow: true)
  }

  if found.kind is :file { found } else { none }
}

// What a new output has to be as private as.
pub fn Input.sources(self) -> List<Access> {
  if @folder is some(folder) { return folder.sources() }
  found = @ordinary_file() else return []
  [Access { mode: found.mode, group: found.group }]
}

// Whether `path` leads to what's being read. A pipe's source can't be known.
pub fn Input.is_at(self, path: Path) -> Bool {
  there = io.stat(path) else return false
  if @file is some(file) { return file.stat().is_same_file(there) }
  @ordinary_file() is some(found) and found.device == there.device and found.inode == there.inode
}
