// Opens a file or a folder at any depth below an open folder, without following a link. A Folder's
// own calls go a name at a time, which took 20 s for a tree that's a thousand folders deep.
import file_details
import io
import system { Disk, OpenFile }

// The most that the system takes in one call.
const max_stride = 4093

pub fn open(top: io.Folder, path: [u8]) -> io.File {
  var reached: OpenFile? = none, rest = path
  shown = top.name_of(system.decode_file_name(path))
  loop {
    size = if rest.size <= max_stride {
      rest.size
    } else {
      rest[..=max_stride].find_last('/') else fail io.Error { path: shown, reason: :invalid }
    }

    at = (reached else top.handle).below(rest[..size])
    match take Disk.open(at, :read, :private) {
      :ok(handle) if size == rest.size => return io.File.of(handle, shown)
      :ok(handle) => reached = handle
      :failed(reason) => fail io.Error { path: shown, reason }
    }

    rest = rest[size + 1..]
  }
}

// An empty path leads to `top` itself. The result allows the same changes as that does.
pub fn open_folder(top: io.Folder, path: [u8]) -> io.Folder {
  file_details.folder_of(open(top, path))
}
