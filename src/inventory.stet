// What's below a folder that's being packed. All of it is looked at before anything is written,
// since the archive's mode depends on every log. No log is left open.
import file_details
import io
import system { Disk }
import unix { FileInfo }
import ./descent
import ./identity { Identity }
import ./listing { Entry }
import ./modes { Access }
import ./snapshot { Snapshot }

// A log as it was when it was first opened.
pub data Found { entry: Entry, identity: Identity, access: Access, snapshot: Snapshot }

fn Found.of(name: Str, file: io.File) -> Found {
  (snapshot, found) = Snapshot.of(file)
  if found.kind is :folder { fail file.error(:is_folder) }
  Found {
    entry: Entry {
      name: system.raw_name_bytes(name),
      size: snapshot.size,
      modified: found.modified.seconds,
    },
    identity: Identity.of(found),
    access: Access { mode: found.mode, group: found.group },
    snapshot,
  }
}

pub type Inventory {
  pub readonly path: Path,
  pub readonly top: io.Folder,
  pub readonly logs: List<Found>,    // These are in the order of their names.
  pub readonly skipped: List<Text>,  // What isn't an ordinary file or a folder.
  folders: Map<Identity, Access>,
}

// `top` was opened by `path`.
//
// A log can slip past a look through the folder by moving meanwhile. So there are two looks, and a
// log that moves once holds still for one of them. If it was opened under its old name, that name
// is refused here or by `reopen`, so it's never packed twice.
pub fn Inventory.of(path: Path, take top: io.Folder) -> Inventory {
  first = Look.through(top, earlier: Map())
  second = Look.through(top, earlier: take first.logs)
  if second.earlier.keys().min() is some(gone) { fail top.error(gone, :missing) }

  var logs = second.logs.values()
  logs.sort_by(log => log.entry.name[..])
  Inventory { path, top, logs, skipped: take second.skipped, folders: take second.folders }
}

// One walk through the folder. Its logs are under their whole names, and `earlier` has those of the
// last look that haven't been seen again.
type Look {
  earlier: Map<Text, Found>,
  logs: Map<Text, Found> = Map(),
  skipped: List<Text> = [],
  folders: Map<Identity, Access> = Map(),
}

fn Look.through(top: io.Folder, take earlier: Map<Text, Found>) -> Look {
  var look = Look { earlier }, unvisited = look.visit(top, "")
  while take unvisited.pop() is some(next) {
    unvisited.append(look.visit(top, next) catch e {
      if has_moved(e) { [] } else { fail e }
    })
  }

  look
}

// Whether what was just listed no longer has that name. If it's still below the folder, the other
// look finds it.
fn has_moved(error: io.Error) -> Bool { error.reason is :missing | :is_folder | :not_folder }

// Notes a folder and its logs, and returns the paths of its subfolders. A Folder's own calls would
// look at each name twice, which tells on a night of many logs.
fn Look.visit(edit self, top: io.Folder, path: Str) -> List<Text> {
  folder = descent.open(top, system.raw_name_bytes(path))
  entries = entries_of(folder)
  about = file_details.metadata_of(folder)
  @folders[Identity.of(about)] = Access {
    mode: modes.through_folder(about.mode),
    group: about.group,
  }

  var subfolders = List<Text>()
  for entry in entries {
    name = if path.is_empty() { entry.text() } else { "{path}/{entry.text()}" }
    shown = top.name_of(name)
    {
      match kind_of(folder, entry, shown) {
        :folder => subfolders.push(name)
        :file => {
          log = @earlier.swap_remove(name) else Found.of(name, open_in(folder, entry, shown))
          @logs[name] = log
        }
        else => @skipped.push(shown)
      }
    } catch e {
      if not has_moved(e) { fail e }
    }
  }

  subfolders
}

// A name that's given to something else meanwhile may be listed twice, but is only returned once.
fn entries_of(folder: io.File) -> List<unix.Entry> {
  var entries = match take FileInfo.read_folder(folder.handle) {
    :ok(listed) => listed
    :failed(reason) => fail folder.error(reason)
  }

  entries.sort_by(entry => entry.name[..])
  entries.dedup_by(entry => entry.name[..])
  entries
}

// Most disks give each name's kind along with it.
fn kind_of(folder: io.File, entry: unix.Entry, shown: Str) -> system.FileKind {
  if entry.kind is not :unknown { return entry.kind }
  match FileInfo.stat(folder.handle.below(entry.name), follow: false) {
    :ok(found) => found.kind
    :failed(reason) => fail io.Error { path: shown, reason }
  }
}

fn open_in(folder: io.File, entry: unix.Entry, shown: Str) -> io.File {
  match take Disk.open(folder.handle.below(entry.name), :read, :private) {
    :ok(handle) => io.File.of(handle, shown)
    :failed(reason) => fail io.Error { path: shown, reason }
  }
}

pub fn Inventory.sources(self) -> List<Access> { @folders.values() + @logs.map(log => log.access) }

// Whether this is one of the logs or folders.
pub fn Inventory.has(self, identity: Identity) -> Bool {
  @folders.has(identity) or @logs.any(log => log.identity == identity)
}

// Fails if the name now leads to another file, or the archive may be too open for this one.
pub fn Inventory.reopen(self, log: Found) -> io.File {
  file = descent.open(@top, log.entry.name)
  now = file_details.metadata_of(file)
  access = Access { mode: now.mode, group: now.group }
  if Identity.of(now) != log.identity or access != log.access { fail file.error(:changed) }
  file
}
