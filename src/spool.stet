// Keeps the start of a very long line on disk, until it's known whether it has to be printed.
import io
import system { Disk }
import unix { FileInfo }
import ./interruption

// A private file with no name, so nothing is left of it however the program ends. Few searches need
// it, so one that couldn't be made isn't a failure yet.
pub type Scratch = open(io.File) | unavailable(io.Error)

// This doesn't use `file_changes.create_unnamed`. For that the limits would have to allow all of
// /tmp, and then no command could follow a link that leads out of there.
pub fn Scratch.new(temp_folder: Path) -> Scratch {
  path: Path = "{temp_folder}/farmlog-line"
  shown = "{path.display()} (a temporary file for a long line)"
  folder = match take FileInfo.open_parent(path, :manage) {
    :ok(opened) => opened
    :failed(reason) => return :unavailable(io.Error { path: shown, reason })
  }

  // The draft has a hidden name for a moment. It's never published, so it replaces nothing.
  interruption.putting_off_signals(() => {
    match take Disk.draft(folder, "farmlog-line", :anything, 0o600) {
      :ok(draft) => match Disk.unlink(draft.id()) {
        :done => Scratch.open(io.File.of(draft, shown))
        :failed(reason) => :unavailable(io.Error { path: shown, reason })
      }
      :failed(reason) => :unavailable(io.Error { path: shown, reason })
    }
  })
}

// Bytes that may never be needed. If they can't be kept, only `replay` fails.
pub type Spool { scratch: read Scratch, size: Size = 0, loss: io.Error? = none }

pub fn Spool.new(scratch: Scratch) -> Spool { Spool { scratch } }

fn Spool.file(self) -> read io.File {
  match @scratch {
    :open(file) => file
    :unavailable(error) => fail error
  }
}

pub fn Spool.add(edit self, bytes: [u8]) {
  if @loss is not none { return }
  @file().write_at(@size, bytes) catch e {
    @loss = e
    return
  }

  @size += bytes.size
}

pub fn Spool.replay(self, visit: fn([u8]) fails io.Error) {
  if @loss is some(error) { fail error }
  if @size > 0 { @file().read_with(max_bytes: @size, visit) }
}

// The file's space is used again for the next line.
pub fn Spool.clear(edit self) {
  @size = 0
  @loss = none
}
