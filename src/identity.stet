// Tells whether two names or openings lead to one file. Paths can't, since they don't show a hard
// link or a second mount.
import file_details
import unix { Metadata }

// A file or a folder, under any of its names.
pub data Identity { device: Int, inode: Int }

pub fn Identity.of(found: Metadata) -> Identity {
  Identity { device: found.device, inode: found.inode }
}

// These follow links, and return none if nothing is there.

pub fn Identity.at(path: Path) -> Identity? {
  Identity.of(try file_details.metadata(path, follow: true))
}

// This is also none for a pipe, a terminal or anything else that isn't an ordinary file.
pub fn ordinary_file_at(path: Path) -> Metadata? {
  found = try file_details.metadata(path, follow: true)
  if found.kind is :file { found } else { none }
}
