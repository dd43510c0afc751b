// What's below a folder that's being packed. All of it is looked at before anything is written,
// since the archive's mode depends on every log. No log is left open.
import file_details
import io
import system
import unix { Metadata }
import ./descent
import ./listing { Entry }
import ./modes { Access }
import ./snapshot { Snapshot }

// A file or a folder, under any of its names.
pub data Identity { device: Int, inode: Int }

fn Identity.of(found: Metadata) -> Identity {
  Identity { device: found.device, inode: found.inode }
}

// A log as it was when it was first opened.
pub data Found { entry: Entry, identity: Identity, access: Access, snapshot: Snapshot }

fn Found.of(name: [u8], file: io.File) -> Found {
  (snapshot, found) = Snapshot.of(file)
  Found {
    entry: Entry { name, size: snapshot.size, modified: found.modified.seconds },
    identity: Identity.of(found),
    access: Access { mode: found.mode, group: found.group },
    snapshot,
  }
}

// Call this once the log has been read from `file`.
pub fn Found.refuse_rewritten(self, file: io.File) {
  if @snapshot.is_removed(file) or @snapshot.is_overwritten(file) { fail file.error(:changed) }
}

pub type Inventory {
  pub readonly path: Path,
  pub readonly top: io.Folder,
  pub readonly logs: List<Found> = [],  // These are in the order of their names.
  folders: Map<Identity, Access> = Map(),
}

// `top` was opened by `path`.
pub fn Inventory.of(path: Path, take top: io.Folder) -> Inventory {
  var inventory = Inventory { path, top }, unvisited: List<Text> = [""]
  while take unvisited.pop() is some(next) { unvisited.append(inventory.visit(next)) }
  inventory.logs.sort_by(log => log.entry.name[..])
  inventory
}

// Notes a folder and its logs, and returns the paths of its subfolders. This doesn't use std's
// walks, which pass over a folder that has been moved, and so would lose its logs without a word.
fn Inventory.visit(edit self, path: Str) -> List<Text> {
  folder = descent.open_folder(@top, system.raw_name_bytes(path))
  about = file_details.metadata_of(folder)
  @folders[Identity.of(about)] = Access {
    mode: modes.through_folder(about.mode),
    group: about.group,
  }

  var subfolders = List<Text>()
  for name in folder.list_names() {
    whole_name = if path.is_empty() { name } else { "{path}/{name}" }
    match (folder.stat(name) else fail folder.error(name, :missing)).kind {
      :folder => subfolders.push(whole_name)
      :file => @logs.push(Found.of(system.raw_name_bytes(whole_name), folder.open(name)))
      else => Log.line("farmlog: skipped {folder.name_of(name)}, which isn't an ordinary file")
    }
  }

  subfolders
}

pub fn Inventory.sources(self) -> List<Access> { @folders.values() + @logs.map(log => log.access) }

// Whether this is one of the logs or folders, under whatever name.
pub fn Inventory.has(self, device: Int, inode: Int) -> Bool {
  identity = Identity { device, inode }
  @folders.has(identity) or @logs.any(log => log.identity == identity)
}

// Fails if the name now leads to another file, or the archive may be too open for this one.
pub fn Inventory.reopen(self, log: Found) -> io.File {
  file = descent.open(@top, log.entry.name)
  now = file_details.metadata_of(file)
  access = Access { mode: now.mode, group: now.group }
  if Identity.of(now) != log.identity or access != log.access { fail file.error(:changed) }
  file
}
