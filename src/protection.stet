// No command writes to what it's reading. It has three ways to write, and each has a check here:
//
//   `-o`             refuse_saving_over
//   standard output  refuse_printing_onto
//   standard error   messages_reach, and then Silence
//
// All three compare files by their Identity, and only go by paths where there's no file to compare.
// The standard streams only count if they're ordinary files, since a terminal or /dev/null is often
// behind all three at once, and comes to no harm.
import file_details
import io
import system { Disk, LogLevel, LogRecord }
import unix { FileInfo }
import ./identity { Identity, ordinary_file_at }
import ./inventory { Inventory }
import ./logs { Logs }
import ./origin { Origin }
import ./output { through_links }

pub table Clash   | message: LogLine {
  output_is_input | "the output would replace the input"
  output_inside   | "the output would be inside the folder, or replace one of its logs"
  prints_on_input | "the output would be printed onto the input"
  prints_inside   | "the output would be printed onto a log inside the folder"
}

// Whether this is what's being read, or a part of it. A pipe's source can't be known.
fn is_read(file: Identity, input: Origin) -> Bool {
  match input {
    :stdin => stream_file("/dev/stdin") == file
    :file(opened) => Identity.of(file_details.metadata_of(opened)) == file
    :folder(folder) => folder.has(file)
  }
}

fn stream_file(stream: Path) -> Identity? { Identity.of(try ordinary_file_at(stream)) }

// With no path, the output is printed. With one, nothing is, so standard output may lead anywhere.
pub fn check_output(input: Origin, output: Path?) {
  claim if succeeds and output is none { refuse_printing_onto returned _ }

  if output is some(path) { refuse_saving_over(input, path) } else { refuse_printing_onto(input) }
}

pub fn refuse_printing_onto(input: Origin) {
  if stream_file("/dev/stdout") is some(file) and is_read(file, input) {
    fail if input is :folder(_) { Clash.prints_inside } else { Clash.prints_on_input }
  }
}

// `-o` isn't a standard stream, so naming the input there is refused even if it's a pipe or a
// device.
fn refuse_saving_over(input: Origin, path: Path) {
  if input is :folder(folder) {
    if leads_inside(path, folder) { fail Clash.output_inside }
  } else if Identity.at(path) is some(file) and is_read(file, input) {
    fail Clash.output_is_input
  }
}

// A new file would change the folder too, so the output's parent counts as well as the output.
fn leads_inside(path: Path, folder: Inventory) -> Bool {
  target = through_links(path)
  there = Identity.at(target)
  if there is some(file) and folder.has(file) { return true }
  if take FileInfo.open_parent(target, :read) is :ok(parent) {
    return folder.has(Identity.of(file_details.metadata_of(parent)))
  }

  // A folder on the way is missing, so there are only the paths to go by. `stet check` warns that
  // this may edit the folder, but it only reads, so the limits needn't allow more.
  there is none and io.is_within(target, folder.path)
}

// Whether standard error leads to the file at `path`, or to standard input's if that's none. If the
// command reads folders, so does a log below `path`.
//
// This takes a path and not an Origin, since the message may be that the input can't be opened.
pub fn messages_reach(path: Path?, reads_folders: Bool) -> Bool {
  {
    errors = ordinary_file_at("/dev/stderr") else return false
    file = Identity.of(errors)
    if Identity.at(path else "/dev/stdin") == file { return true }
    folder = path else return false
    if not reads_folders or io.stat(folder)?.kind != :folder { return false }

    // An extra look through the folder is slow, and may fail with a message of its own. So the
    // paths are tried first, and it's only made for a hard link, which they can't show.
    is_below("/dev/stderr", folder)
      or (errors.links > 1 and is_read(file, Logs.open(folder).origin()))
  } catch _ {
    false  // What can't be looked at can't be read either.
  }
}

fn is_below(path: Path, folder: Path) -> Bool {
  (:ok(whole), :ok(start)) = (Disk.real_path(path), Disk.real_path(folder)) else return false
  whole.starts_with("{start.trim_suffix("/")}/")
}

// Takes the place of standard error when that leads to the input.
pub data Silence {}

pub Silence is Log {
  fn line(self, _text: LogLine) {}
  fn record(self, _record: LogRecord) {}
  fn is_enabled(self, _level: LogLevel) -> Bool { false }
}
