// What `pack` reads. `Logs.open` decides which kind it is, and `Logs.read` says how each kind is
// read and checked. An ordinary file is packed as it was when it was first opened, or not at all.
import file_details
import io
import system
import tasks
import unix { FileInfo }
import ./identity { ordinary_file_at }
import ./input { Input }
import ./inventory { Inventory }
import ./listing
import ./origin { Origin }
import ./snapshot { Snapshot }
import ./source { BlockLimit, Joiner, Piece }

pub type Logs =
  // A pipe, or anything else that has no size to go by.
  | stream(Input)
  // An ordinary file. It has no path if it was redirected.
  | file(io.File, Snapshot, Path?)
  // An ordinary file on standard input that a script has read some of, or has opened for writing
  // too. Its bytes have to come from there, so this second opening of it only shows changes.
  | rest_of_stdin(io.File, Snapshot)
  | folder(Inventory)

// Without a path, this is standard input.
pub fn Logs.open(path: Path?) -> Logs {
  :file(file) = take Input.open(path) else return file_behind_stdin() else Logs.stream(:stream)
  if path is some(named) and file.stat().kind is :folder {
    return :folder(Inventory.of(named, file_details.folder_of(file)))
  }

  if not has_true_size(file) { return :stream(:file(file)) }
  log = if path is none { named_as_stdin(file) } else { file }
  (snapshot, _) = Snapshot.of(log)
  :file(log, snapshot, path)
}

// What the reader of the logs asks of the packer.
pub type Step =
  | pack(Piece)
  | finish  // No more is coming, so wait until every piece has been packed.

// Fails if a log isn't as it was when it was first opened, apart from having grown.
pub fn Logs.read(self, limit: BlockLimit, ask: fn(take Step) fails io.Error) {
  match self {
    :stream(input) => {
      _ = source.cut_stream(input.reader(), system.no_limit, limit, piece => ask(:pack(piece)))
      ask(:finish)
    }
    :file(file, snapshot, path) => {
      source.cut_file(file, snapshot.size, limit, piece => ask(:pack(piece)))
      ask(:finish)  // The workers read their own pieces, so it can't be checked any sooner.
      snapshot.refuse_rewritten(file, path)
    }
    :rest_of_stdin(file, snapshot) => {
      size = source.cut_stream(io.stdin(), snapshot.size, limit, piece => ask(:pack(piece)))
      if size < snapshot.size { fail file.error(:changed) }
      ask(:finish)
      snapshot.refuse_rewritten(file, removable_as: none)
    }
    :folder(folder) => {
      read_folder(folder, limit, piece => ask(:pack(piece)))
      ask(:finish)
    }
  }
}

// Visits each batch of the list, followed by the blocks of that batch's logs. Only one log is open
// at a time, so each is checked as soon as it has been read.
fn read_folder(folder: Inventory, limit: BlockLimit, visit: fn(take Piece) fails io.Error) {
  entries = folder.logs.map(log => copy log.entry)
  var list = listing.Reader(), start = 0
  while start < entries.size {
    (batch, count) = listing.first_batch(entries[start..])
    if count == 0 {
      fail folder.top.error(entries[start].name.utf8_lossy(), :too_large)
    }

    // The operator may delete the folder next, so a bug in the list has to be caught now.
    listed = list.read(batch) catch _ { panic("a list that was just written is refused") }
    if listed != entries[start..start + count] { panic("a list reads back as other logs") }
    visit(:held(batch))

    var joiner = Joiner(limit)
    for log in folder.logs[start..start + count] {
      _ = tasks.yield_now()  // A block can take many logs, and a signal mustn't wait for them all.
      file = folder.reopen(log)
      joiner.add(file, log.entry.size, visit)
      log.snapshot.refuse_rewritten(file, removable_as: none)
    }

    joiner.finish(visit)
    start += count
  }
}

// The file from which the workers read their own pieces, if they do.
pub fn Logs.shared_file(self) -> read io.File? {
  if self is :file(file, _, _) { file } else { none }
}

pub fn Logs.origin(self) -> Origin {
  match self {
    :stream(input) => input.origin()
    :file(file, _, _) | :rest_of_stdin(file, _) => :file(file)
    :folder(folder) => :folder(folder)
  }
}

// Whether it's an ordinary file that's as long as it says. One in /proc or /sys gives the same size
// whatever it holds. One that changes during the test gets the benefit of the doubt.
fn has_true_size(file: io.File) -> Bool {
  found = file.stat()
  if found.kind is not :file { return false }
  has_last_byte = file.read_exact(max(found.size - 1, 0), 1) is not none
  has_last_byte == (found.size > 0) or file.stat() != found
}

// Returns none if there's no ordinary file there, this user couldn't have opened it, or the system
// doesn't say how much of it has been read.
fn file_behind_stdin() -> Logs? {
  if ordinary_file_at("/dev/stdin") is none { return none }
  (file, about) = (io.open("/dev/stdin"), io.read_text("/proc/self/fdinfo/0")) catch e {
    if e.reason is :denied | :missing { return none }
    fail e
  }

  if not has_true_size(file) { return none }
  position = try about.cut('\n').0.trim_prefix("pos:").trim().to_int()
  log = named_as_stdin(file)
  (snapshot, _) = Snapshot.of(log, try Size.of(position))
  :rest_of_stdin(log, snapshot)
}

fn named_as_stdin(take file: io.File) -> io.File {
  note = if FileInfo.real_path_of(file.handle) is :ok(path) { " ({path})" } else { "" }
  io.File.of(file.into_handle(), "standard input{note}")
}
