// Where a command writes. A file is written as a hidden draft, which takes its name once it's
// whole. `io.save_or_print` does that too, but can't be told the draft's mode.
import file_changes
import file_details
import io
import system { Disk, FileId, OpenFile }
import unix { FileInfo }
import ./interruption { Watch }
import ./modes { Access }
import ./origin { Origin }

// A stream is a pipe, a device or, with no path, standard output. It leaves nothing to remove, so
// there a signal just ends the program, as it usually does.
pub type Output = stream(Path?) | draft(read io.File, Watch)

// Call this only once.
pub fn Output.write<E>(self, fill: fn(fn([u8]) fails io.Error) fails E | io.Error) {
  match self {
    :stream(path) => io.save_or_print(path, fill)
    :draft(file, watch) => file_changes.write_from(file, 0, (edit writer) => fill(bytes => {
      watch.check()
      writer.add(bytes)
    }))
  }
}

// Runs `work` so that a signal is noticed even while it waits.
pub fn Output.watching<E>(self, work: fn() fails E) {
  match self {
    :stream(_) => work()
    :draft(_, watch) => watch.during(work)
  }
}

// Runs `work`, and saves what it wrote if it succeeds. A new file is as private as `input`.
pub fn with_output<E>(path: Path?, input: Origin?, work: fn(Output) fails E | io.Error) {
  named = path else return work(:stream(none))
  target = file_to_save(named) else return work(:stream(named))
  place = Place.open(target, named)
  interruption.holding_signals(signals => {
    draft = place.new_draft(input?.sources() else [])
    watch = Watch { signals, unfinished: :file(draft.id) }

    // Ctrl-C also ends the program that feeds a pipe, and that looks like the end of the input. So
    // neither a failure nor a success counts until a check has found no signal.
    {
      work(:draft(draft.file, watch))
      watch.during(() => draft.file.sync())
      watch.during(() => place.publish(draft.file))
    } catch e {
      watch.check()
      fail e
    }
  })
}

// Where a file that's saved as `path` would go.
pub fn through_links(path: Path) -> Path {
  if Disk.save_target(path) is :other(_) { file_details.resolve_link(path) } else { path }
}

// Returns the ordinary file or the free name that `path` leads to, if it leads to one.
fn file_to_save(path: Path) -> Path? {
  target = through_links(path)
  if (io.stat_no_follow(target)?.kind else :file) is :file { target } else { none }
}

// Removing a draft does nothing once it has been published.
unique type Draft { id: FileId, file: io.File } cleanup Disk.unlink(id)

// A name in an open folder. `shown` is what the user called it.
type Place { path: Path, folder: OpenFile, name: List<u8>, shown: Text }

fn Place.open(target: Path, named: Path) -> Place {
  name = target.name() else fail io.error(named, :invalid)
  folder = match take FileInfo.open_parent(target, :manage) {
    :ok(opened) => opened
    :failed(reason) => fail io.error(named, reason)
  }

  // These were meant as a folder or a device, so `io.save_with` refuses them too.
  if target.display().ends_with("/") or FileInfo.real_path_of(folder) == :ok("/dev") {
    fail io.error(named, :invalid)
  }

  Place { path: target, folder, name: name.bytes, shown: named.display() }
}

// The mode is set as the draft is made, since anyone who opened it before a chmod could keep
// reading.
fn Place.new_draft(self, sources: [Access]) -> Draft {
  // The folder or the disk may choose the group, so it takes a draft to find that out.
  cautious = modes.of_copy_of_all(sources, group: none)
  draft = @draft_with_mode(cautious)
  if cautious == modes.usual { return draft }
  wanted = modes.of_copy_of_all(sources, file_details.metadata_of(draft.file).group)
  if wanted == cautious { return draft }

  _ = take draft
  @draft_with_mode(wanted)
}

// If there's a file to replace, the draft has that one's permissions instead.
fn Place.draft_with_mode(self, mode: Int) -> Draft {
  match take Disk.draft(@folder, @name, :writable, mode) {
    :ok(handle) => Draft { id: handle.id(), file: io.File.of(handle, @shown) }
    :failed(reason) => fail io.Error { path: @shown, reason }
  }
}

fn Place.publish(self, draft: io.File) {
  match Disk.publish(draft.handle, even_if_canceled: false, stays_open: false) {
    :done => io.sync_parent(@path)
    :failed(reason) => fail draft.error(reason)
    :timed_out | :canceled => fail draft.error(:busy)
    :malformed => fail draft.error(:other)
  }
}
