// Where a command's bytes come from, however it reads them. That's all that its output depends on.
import file_details
import io
import unix { Metadata }
import ./inventory { Inventory }
import ./modes { Access }

pub type Origin =
  | stdin  // This may still be a file, if part of it has been read, or it's open for writing too.
  | file(read io.File)
  | folder(read Inventory)

// These return none for a pipe, a terminal or anything else that isn't an ordinary file.

pub fn ordinary_file_at(path: Path) -> Metadata? {
  if_ordinary(try file_details.metadata(path, follow: true))
}

fn Origin.ordinary_file(self) -> Metadata? {
  match self {
    :stdin => ordinary_file_at("/dev/stdin")
    :file(file) => if_ordinary(file_details.metadata_of(file))
    :folder(_) => none
  }
}

fn if_ordinary(found: Metadata) -> Metadata? {
  if found.kind is :file { found } else { none }
}

// What a new output has to be as private as.
pub fn Origin.sources(self) -> List<Access> {
  if self is :folder(folder) { return folder.sources() }
  found = @ordinary_file() else return []
  [Access { mode: found.mode, group: found.group }]
}

// Whether this ordinary file is the one that's being read, or one of the folder's logs.
pub fn Origin.has(self, file: Metadata) -> Bool {
  if self is :folder(folder) { return folder.has(file.device, file.inode) }
  @ordinary_file()?.is_same_file(file) == true
}

// Whether `path` leads to what's being read. A pipe's source can't be known.
pub fn Origin.is_at(self, path: Path) -> Bool {
  there = io.stat(path) else return false
  if self is :file(file) { return file.stat().is_same_file(there) }
  @ordinary_file() is some(found) and found.device == there.device and found.inode == there.inode
}
