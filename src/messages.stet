// Keeps a command's messages off the file that it's reading, which they'd ruin as any output would.
import io
import system { Disk, LogLevel, LogRecord }
import ./logs { Logs }
import ./origin { ordinary_file_at }

// Whether standard error is redirected to the file at `path`, or to standard input's if it's none.
// This doesn't need the input to have been opened, since that may be what fails.
pub fn reach_file(path: Path?) -> Bool {
  {
    errors = ordinary_file_at("/dev/stderr") else return false
    ordinary_file_at(path else "/dev/stdin")?.is_same_file(errors) == true
  } catch _ {
    false  // What can't be looked at can't be read either.
  }
}

// Whether it's redirected to one of the logs below `path`.
pub fn reach_folder(path: Path) -> Bool {
  {
    errors = ordinary_file_at("/dev/stderr") else return false
    if io.stat(path)?.kind != :folder { return false }
    if (Disk.real_path("/dev/stderr"), Disk.real_path(path)) is (:ok(file), :ok(folder)) {
      if file.starts_with("{folder.trim_suffix("/")}/") { return true }
    }

    // Only a look through the folder shows a hard link.
    errors.links > 1 and Logs.open(path).origin().has(errors)
  } catch _ {
    false
  }
}

pub data Messages { is_muted: Bool }

pub Messages is Log {
  fn line(self, text: LogLine) {
    if not @is_muted { Log.line(text) }
  }

  fn record(self, record: LogRecord) {
    if not @is_muted { Log.record(record) }
  }

  fn is_enabled(self, level: LogLevel) -> Bool { not @is_muted and Log.is_enabled(level) }
}
