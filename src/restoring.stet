// Restores a folder's logs as a new folder. Every file and folder is made anew, by one name in a
// folder that's open, so nothing is followed or replaced. Only a few are open at a time.
import file_details
import io
import system { FileTime }
import ./descent
import ./interruption { Watch }
import ./listing
import ./modes
import ./origin { Origin }
import ./splitting { Portion }
import ./stage { Stage }

pub data NewFolder { top: read io.Folder, log_mode: Int, watch: Watch }

// Runs `work`, and gives the folder its name if that succeeds. It's as private as `input`.
pub fn with_new_folder<E>(path: Path, input: Origin, work: fn(NewFolder) fails E | io.Error) {
  claim before Stage.publish(_) { Stage.sync returned _ }

  interruption.holding_signals(signals => {
    hidden = Stage.open(path)
    watch = Watch { signals, unfinished: :folder(hidden) }

    // As with a file, neither a failure nor a success counts until a check has found no signal.
    {
      usual = hidden.try_file(modes.usual)
      log_mode = usual.mode & modes.of_copy_of_all(input.sources(), usual.group)
      top = hidden.begin(modes.of_folder(log_mode))
      work(NewFolder { top, log_mode, watch })
      watch.during(() => hidden.sync())
      hidden.publish()
    } catch e {
      hidden.remove()
      watch.check()
      fail e
    }

    hidden.remove()
    watch.check()
  })
}

// Writes logs that come in the order of their names, so each folder's come together.
pub type Writer {
  into: NewFolder,
  path: List<u8> = [],  // The last log's name, up to and with its last slash.
  folder: io.Folder,    // The folder at that path.
  file: io.File? = none,
}

pub fn Writer.new(into: NewFolder) -> Writer {
  Writer { into, folder: descent.open_folder(into.top, []) }
}

pub fn Writer.add(edit self, portion: Portion) {
  @into.watch.check()
  @write(portion) catch e {
    fail @into.top.error(system.decode_file_name(portion.log.name), e.reason)
  }
}

fn Writer.write(edit self, portion: Portion) {
  file = if portion.is_first() {
    @create(portion.log.name)
  } else {
    @file.take() else panic("a log's portions come together")
  }

  file.write_at(portion.at, portion.bytes)
  if portion.is_last() {
    file_details.set_metadata(file, modified: FileTime.from_seconds(portion.log.modified))
    file.close()
  } else {
    @file = file
  }
}

fn Writer.create(edit self, name: [u8]) -> io.File {
  path = folder_path(name)
  existing = folder_path(path[..listing.common_size(path, @path)])
  if existing.size < @path.size {
    @folder = descent.open_folder(@into.top, existing.strip_suffix("/") else existing)
  }

  for part in path[existing.size..].split('/') {
    if part.is_empty() { break }  // This is after the last slash.
    @into.watch.check()
    mode = modes.of_folder(@into.log_mode)
    @folder = stage.make_folder(@folder.handle, part, mode)
  }

  @path = path
  @folder.create_new(system.decode_file_name(name[path.size..]), replacing: none, @into.log_mode)
}

fn folder_path(name: [u8]) -> [u8] { name[..(name.find_last('/') else -1) + 1] }
