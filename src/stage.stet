// A private, hidden folder beside a new one, which is built inside it and then moved out whole.
// std's `save_tree` does that too, but refuses some names that a log may have, and has to be told
// the logs' mode before their group is known.
import file_details
import io
import system { Disk, Fs, OpenFile }
import unix { FileControl, FileInfo, Metadata, Process }

// Something has the name that a new folder needs.
pub data Taken { path: Text }

// Whoever has the lock on `folder` owns what's in it. `shown` is what the user called the target.
pub type Stage { parent: io.Folder, target: Text, shown: Text, name: Text, folder: io.Folder }

// The only name inside a stage.
const unfinished = "unfinished"

// Takes over any stage that a killed run left.
pub fn Stage.open(path: Path) -> Stage {
  shown = path.display()
  if io.exists(path) { fail Taken { path: shown } }
  target = path.name() else fail io.error(path, :invalid)
  parent = match take FileInfo.open_parent(path, :manage) {
    :ok(handle) => file_details.folder_of(io.File.of(handle, ""))
    :failed(reason) => fail io.error(path, reason)
  }

  // A slash at the end of the path hides a file or a link from the first test.
  target_name = system.decode_file_name(target.bytes)
  if parent.exists(target_name) { fail Taken { path: shown } }

  name = system.decode_file_name(stage_name(parent, target.bytes))
  folder = lock_stage(parent, name) catch io.Error(e) {
    if e.reason is :missing { fail Taken { path: name } }  // Another run took it, and has ended.
    _ = parent.remove_folder_if_empty(name, durable: false) catch _ { false }  // `e` says more.
    fail io.error(path, e.reason)
  }

  Stage { parent, target: target_name, shown, name, folder }
}

const max_name_size = 255

// The program's limits only allow the names that std's own saves would use beside the target.
fn stage_name(parent: io.Folder, target: [u8]) -> List<u8> {
  usual = concat([".partial-tree-of-", target])
  if usual.size <= max_name_size { return usual }

  // A draft's name is shortened to fit. It avoids names in use, so a killed run's stage stays.
  :ok(draft) = take Disk.draft(parent.handle, target, :writable, 0o600) else return usual
  path = FileInfo.real_path_of(draft)
  _ = Disk.unlink(draft)
  if path is :ok(text) and text.cut_last('/').1 is some(name) {
    system.raw_name_bytes(name)
  } else {
    usual
  }
}

fn lock_stage(parent: io.Folder, name: Str) -> io.Folder {
  var is_new = true
  folder = make_folder(parent, name, 0o700) catch io.Error { reason: :exists, .. } {
    is_new = false
    parent.subfolder(name) catch _ { fail Taken { path: name } }
  }

  found = file_details.metadata_of(folder)
  is_locked = match FileControl.flock(folder.handle, :exclusive) {
    :done => is_new or found.user == Process.user()
    :failed(reason) => is_new and reason is not :busy  // Some disks have no locks.
  }

  // The run that had the lock before may have removed this one.
  if not is_locked or file_details.metadata_in(parent, name)?.is_same_file(found) != true {
    fail Taken { path: name }
  }

  folder.remove_tree(unfinished, durable: false)
  folder
}

// Makes and opens a folder that has at least the permissions in `mode`, whatever the umask.
pub fn make_folder(parent: io.Folder, name: Str, mode: Int) -> io.Folder {
  require 0 <= mode <= 0o777

  at = parent.handle.entry(system.raw_name_bytes(name))
  if Fs.mkdir(at, :mode(mode)) is :failed(reason) { fail parent.error(name, reason) }
  made = mode_in(parent, name)
  if mode & ~made != 0 {
    // This may clear the bit that hands the folder's group down, which the logs' mode relies on.
    file_details.set_metadata(parent, name, mode: made | mode)
    if made & ~mode_in(parent, name) != 0 { fail parent.error(name, :denied) }
  }

  // `subfolder` would keep the whole path as its name, which is slow in a very deep tree.
  match take Disk.open(at, :manage, :private) {
    :ok(handle) => file_details.folder_of(io.File.of(handle, name))
    :failed(reason) => fail parent.error(name, reason)
  }
}

fn mode_in(parent: io.Folder, name: Str) -> Int {
  file_details.metadata_in(parent, name)?.mode else fail parent.error(name, :missing)
}

// Returns the group and the mode that a new file gets here if it asks for `mode`.
pub fn Stage.try_file(self, mode: Int) -> Metadata {
  found = file_details.metadata_of(@folder.create_new(unfinished, replacing: none, mode))
  @folder.remove(unfinished, durable: false)
  found
}

// Makes the new folder. Its failures name it as the user did.
pub fn Stage.begin(self, mode: Int) -> io.Folder {
  file_details.folder_of(io.File.of(make_folder(@folder, unfinished, mode).into_handle(), @shown))
}

pub fn Stage.sync(self) { @folder.sync_tree(unfinished) }

pub fn Stage.publish(self) {
  @folder.rename_new(unfinished, @target, into: @parent) catch e {
    if e.reason is :exists | :not_empty { fail Taken { path: @shown } }
    fail io.Error { path: @shown, reason: e.reason }
  }
}

// This leaves the new folder alone once it has been published. No other task runs meanwhile.
pub fn Stage.remove(self) {
  {
    @folder.remove_tree(unfinished, durable: false)
    _ = @parent.remove_folder_if_empty(@name, durable: false)
  } catch e {
    Log.line("farmlog: couldn't remove the unfinished folder: {e}")
  }
}
