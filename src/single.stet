// A single log that's an ordinary file, whether it's named or redirected. Like a folder's logs,
// it's packed as it was when it was first opened, or not at all.
import io
import unix { FileInfo }
import ./snapshot { Snapshot }

// If `is_streamed`, its bytes have to be read from standard input, and `file` only shows changes.
pub type SingleLog {
  pub readonly file: io.File,
  pub readonly snapshot: Snapshot,
  pub readonly is_streamed: Bool,
  path: Path? = none,
}

// A file in /proc or /sys gives the same size whatever it holds, so it has to be read as a pipe is.
pub fn suits(file: io.File) -> Bool {
  found = file.stat()
  if found.kind is not :file { return false }
  has_last_byte = file.read_exact(max(found.size - 1, 0), 1) is not none
  has_last_byte == (found.size > 0) or file.stat() != found
}

// `file` was opened by `path`, or else is standard input.
pub fn SingleLog.new(take file: io.File, path: Path?) -> SingleLog {
  named = if path is none { named_as_stdin(file) } else { file }
  SingleLog { snapshot: Snapshot.of(named).0, file: named, is_streamed: false, path }
}

// For an ordinary file that a script has read some of, or has opened for writing too. Returns none
// if this user couldn't have opened it, or the system doesn't say how much has been read.
pub fn SingleLog.behind_stdin() -> SingleLog? {
  (file, about) = (io.open("/dev/stdin"), io.read_text("/proc/self/fdinfo/0")) catch e {
    if e.reason is :denied | :missing { return none }
    fail e
  }

  if not suits(file) { return none }
  position = try about.cut('\n').0.trim_prefix("pos:").trim().to_int()
  named = named_as_stdin(file)
  SingleLog {
    snapshot: Snapshot.of(named, try Size.of(position)).0,
    file: named,
    is_streamed: true,
  }
}

fn named_as_stdin(take file: io.File) -> io.File {
  note = if FileInfo.real_path_of(file.handle) is :ok(path) { " ({path})" } else { "" }
  io.File.of(file.into_handle(), "standard input{note}")
}

// Call this once the log has been read.
pub fn SingleLog.refuse_rewritten(self) {
  // A redirected log's name is beyond this program's limits, so there any removal has to count.
  is_replaced = @snapshot.is_removed(@file) and (@path is not some(name) or io.exists(name))
  if is_replaced or @snapshot.is_overwritten(@file) { fail @file.error(:changed) }
}
