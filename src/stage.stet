// A private, hidden folder beside a new one, which is built inside it and then moved out whole.
// std's `save_tree` does that too, but refuses some names that a log may have, and has to be told
// the logs' mode before their group is known.
import file_details
import io
import system { Disk, Fs, FsError, OpenFile }
import unix { FileControl, FileInfo, Metadata, Process }

// Something has the name that a new folder needs.
pub data Taken { path: Text }

// Whoever has the lock on `folder` owns what's in it. `path` is the target, as the user called it.
// `parent` isn't an `io.Folder`, since that would need the right to list it.
pub type Stage { path: Path, parent: OpenFile, target: List<u8>, name: List<u8>, folder: io.Folder }

// The only name inside a stage.
const unfinished = "unfinished"

// Takes over any stage that a killed run left.
pub fn Stage.open(path: Path) -> Stage {
  if io.exists(path) { fail Taken { path: path.display() } }
  target = (path.name() else fail io.error(path, :invalid)).bytes
  parent = match take FileInfo.open_parent(path, :manage) {
    :ok(opened) => opened
    :failed(reason) => fail io.error(path, reason)
  }

  // A slash at the end of the path hides a file or a link from the first test.
  if FileInfo.stat(parent.entry(target), follow: false) is :ok(_) {
    fail Taken { path: path.display() }
  }

  name = stage_name(parent, target)
  folder = lock_stage(parent, name) catch io.Error(e) {
    if e.reason is :missing { fail taken(name) }    // Another run took it, and has ended.
    _ = FileControl.remove_folder_in(parent, name)  // If this fails too, `e` says more.
    fail io.error(path, e.reason)
  }

  Stage { path, parent, target, name, folder }
}

fn taken(name: [u8]) -> Taken { Taken { path: system.decode_file_name(name) } }

fn error_at(name: [u8], reason: FsError) -> io.Error {
  io.Error { path: system.decode_file_name(name), reason }
}

const max_name_size = 255

// The program's limits only allow the names that std's own saves would use beside the target.
fn stage_name(parent: OpenFile, target: [u8]) -> List<u8> {
  usual = concat([".partial-tree-of-", target])
  if usual.size <= max_name_size { return usual }

  // A draft's name is shortened to fit. It avoids names in use, so a killed run's stage stays.
  :ok(draft) = take Disk.draft(parent, target, :writable, 0o600) else return usual
  path = FileInfo.real_path_of(draft)
  _ = Disk.unlink(draft)
  if path is :ok(text) and text.cut_last('/').1 is some(name) {
    system.raw_name_bytes(name)
  } else {
    usual
  }
}

fn lock_stage(parent: OpenFile, name: [u8]) -> io.Folder {
  var is_new = true
  folder = make_folder(parent, name, 0o700) catch io.Error { reason: :exists, .. } {
    is_new = false
    open_folder(parent, name) catch _ { fail taken(name) }
  }

  found = file_details.metadata_of(folder)
  is_locked = match FileControl.flock(folder.handle, :exclusive) {
    :done => is_new or found.user == Process.user()
    :failed(reason) => is_new and reason is not :busy  // Some disks have no locks.
  }

  // The run that had the lock before may have removed this one.
  if not is_locked or not metadata_in(parent, name).is_same_file(found) { fail taken(name) }

  folder.remove_tree(unfinished, durable: false)
  folder
}

// Makes and opens a folder that has at least the permissions in `mode`, whatever the umask.
pub fn make_folder(parent: OpenFile, name: [u8], mode: Int) -> io.Folder {
  require 0 <= mode <= 0o777

  if Fs.mkdir(parent.entry(name), :mode(mode)) is :failed(reason) { fail error_at(name, reason) }
  made = metadata_in(parent, name).mode
  if mode & ~made != 0 {
    // This may clear the bit that hands the folder's group down, which the logs' mode relies on.
    if FileControl.chmod_in(parent, name, made | mode) is :failed(reason) {
      fail error_at(name, reason)
    }

    if made & ~metadata_in(parent, name).mode != 0 { fail error_at(name, :denied) }
  }

  open_folder(parent, name)
}

// `Folder.subfolder` would keep the whole path as its name, which is slow in a very deep tree.
fn open_folder(parent: OpenFile, name: [u8]) -> io.Folder {
  match take Disk.open(parent.entry(name), :manage, :private) {
    :ok(handle) => file_details.folder_of(io.File.of(handle, system.decode_file_name(name)))
    :failed(reason) => fail error_at(name, reason)
  }
}

fn metadata_in(parent: OpenFile, name: [u8]) -> Metadata {
  match FileInfo.stat(parent.entry(name), follow: false) {
    :ok(found) => found
    :failed(reason) => fail error_at(name, reason)
  }
}

// Returns the group and the mode that a new file gets here if it asks for `mode`.
pub fn Stage.try_file(self, mode: Int) -> Metadata {
  found = file_details.metadata_of(@folder.create_new(unfinished, replacing: none, mode))
  @folder.remove(unfinished, durable: false)
  found
}

// Makes the new folder. Its failures name it as the user did.
pub fn Stage.begin(self, mode: Int) -> io.Folder {
  made = make_folder(@folder.handle, unfinished, mode)
  file_details.folder_of(io.File.of(made.into_handle(), @path.display()))
}

pub fn Stage.sync(self) { @folder.sync_tree(unfinished) }

pub fn Stage.publish(self) {
  match FileControl.rename_new_in(@folder.handle, unfinished, @parent, @target) {
    :done => {}
    :failed(:exists | :not_empty) => fail Taken { path: @path.display() }
    :failed(reason) => fail io.error(@path, reason)
  }

  // A drop folder can't be synced, but on most disks syncing either end makes a move durable.
  {
    io.sync_parent(@path)
    @folder.sync()
  } catch e {
    fail io.error(@path, e.reason)
  }
}

// This leaves the new folder alone once it has been published. No other task runs meanwhile.
pub fn Stage.remove(self) {
  {
    @folder.remove_tree(unfinished, durable: false)
    if FileControl.remove_folder_in(@parent, @name) is :failed(reason)
        and reason is not :missing | :not_empty | :not_folder {
      fail error_at(@name, reason)
    }
  } catch e {
    Log.line("farmlog: couldn't remove the unfinished folder: {e}")
  }
}
