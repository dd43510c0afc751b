// Where a command's bytes come from, however it reads them. That's all that its output depends on.
import file_details
import io
import unix { Metadata }
import ./identity { ordinary_file_at }
import ./inventory { Inventory }
import ./modes { Access }

pub type Origin =
  | stdin  // This may still be a file, if part of it has been read, or it's open for writing too.
  | file(read io.File)
  | folder(read Inventory)

// What a new output has to be as private as. A pipe's own mode says nothing about what's in it.
pub fn Origin.sources(self) -> List<Access> {
  found: Metadata = match self {
    :stdin => ordinary_file_at("/dev/stdin") else return []
    :file(file) => file_details.metadata_of(file)
    :folder(folder) => return folder.sources()
  }

  if found.kind is :file { [Access { mode: found.mode, group: found.group }] } else { [] }
}
