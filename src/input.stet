// What a command reads. It's opened once, so the file that's asked about is the one that's read.
import file_details
import io
import unix { Metadata }
import ./modes { Access }
import ./inventory { Inventory }
import ./single { SingleLog }

pub type Input =
  | stream  // Standard input that can only be read in order.
  | file(io.File)
  | log(SingleLog)
  | folder(Inventory)

// Without a path, this is standard input.
pub fn Input.open(path: Path?) -> Input {
  :file(if path is some(named) { io.open(named) } else { io.open_stdin() else return :stream })
}

// Like `open`, but the path may lead to a folder, and it notes how each log is now.
pub fn Input.open_logs(path: Path?) -> Input {
  input = Input.open(path)
  if input is :stream and input.ordinary_file() is not none {
    return :log(SingleLog.behind_stdin() else return :stream)
  }

  :file(file) = take input else return :stream
  if path is some(named) and file.stat().kind is :folder {
    return :folder(Inventory.of(named, file_details.folder_of(file)))
  }

  if single.suits(file) { :log(SingleLog(file, path)) } else { :file(file) }
}

// Call this only once.
pub fn Input.reader(self) -> io.Reader {
  match self {
    :stream => io.stdin()
    :file(file) => file.reader()
    :log(log) => if log.is_streamed { io.stdin() } else { log.file.reader() }
    :folder(_) => panic("a folder's logs are opened one by one")
  }
}

// These return none for a pipe, a terminal or anything else that isn't an ordinary file.

pub fn ordinary_file_at(path: Path) -> Metadata? {
  if_ordinary(try file_details.metadata(path, follow: true))
}

fn Input.ordinary_file(self) -> Metadata? {
  match self {
    // This may still be a file, if part of it has been read, or it's open for writing too.
    :stream => ordinary_file_at("/dev/stdin")
    :file(file) => if_ordinary(file_details.metadata_of(file))
    :log(log) => file_details.metadata_of(log.file)
    :folder(_) => none
  }
}

fn if_ordinary(found: Metadata) -> Metadata? {
  if found.kind is :file { found } else { none }
}

// What a new output has to be as private as.
pub fn Input.sources(self) -> List<Access> {
  if self is :folder(folder) { return folder.sources() }
  found = @ordinary_file() else return []
  [Access { mode: found.mode, group: found.group }]
}

// Whether this ordinary file is the one that's being read, or one of the folder's logs.
pub fn Input.has(self, file: Metadata) -> Bool {
  if self is :folder(folder) { return folder.has(file.device, file.inode) }
  @ordinary_file()?.is_same_file(file) == true
}

// Whether `path` leads to what's being read. A pipe's source can't be known.
pub fn Input.is_at(self, path: Path) -> Bool {
  there = io.stat(path) else return false
  if self is :file(file) { return file.stat().is_same_file(there) }
  @ordinary_file() is some(found) and found.device == there.device and found.inode == there.inode
}
