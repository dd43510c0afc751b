// The list of a folder's logs, as its archive holds it. Each log has a line such as
//
//   1799172000 9300 sh010/beauty.9.log
//
// with its time, its size and its name. A name may hold newlines, so a zero byte comes before the
// one that ends the line. The lines are packed as a log's would be.
import ./damage { Damage }
import ./frame

// `modified` is in seconds since 1970.
pub data Entry { name: List<u8>, size: Size, modified: Int }

// The entry's line in what `list` prints.
pub fn Entry.shown(self) -> List<u8> { concat(["{@size} ", @shown_name(), "\n"]) }

pub fn Entry.shown_name(self) -> List<u8> {
  var shown = List<u8>()
  for byte in @name {
    if byte is 0..=31 | '\\' | 127 { shown.extend("\\x{byte.hex(2)}") } else { shown.push(byte) }
  }

  shown
}

const line_end = "\u{0}\n"

fn line(entry: Entry) -> List<u8> {
  concat(["{entry.modified} {entry.size} ", entry.name, line_end])
}

// Returns the lines of as many of the first entries as fit in a block, and their number.
pub fn first_batch(entries: [Entry]) -> (List<u8>, Size) {
  var lines = List<u8>()
  for count, entry in entries {
    next = line(entry)
    if lines.size + next.size > frame.max_block_size { return (lines, count) }
    lines.extend(next)
  }

  (lines, entries.size)
}

// Reads an archive's batches in order. However many there are, it only remembers one name.
pub type Reader {
  last_name: List<u8> = [],

  // The earlier names that `last_name` starts with, itself included, by their sizes. In sorted
  // order, no other earlier name can be a folder of a later one.
  prefix_sizes: List<Size> = [],
}

pub fn Reader.new() -> Reader { Reader {} }

pub fn Reader.read(edit self, batch: [u8]) -> List<Entry> fails Damage {
  claim if succeeds {
    every entry in result { leads_down(entry.name) }
  }

  // The names rise from one batch to the next too, so none is repeated.
  claim if succeeds { rise(old @last_name, result, @last_name) }
  claim never panics
  claim terminates

  var entries = List<Entry>(), rest = batch
  while not rest.is_empty() {
    (modified, some(after_time)) = rest.cut(' ') else fail :bad_list
    (size, some(after_size)) = after_time.cut(' ') else fail :bad_list
    (name, some(after_name)) = after_size.cut(0) else fail :bad_list
    rest = after_name.strip_prefix("\n") else fail :bad_list
    @admit(name)
    entries.push(Entry {
      name,
      size: Size.of(size.to_int() else fail :bad_list) else fail :bad_list,
      modified: modified.to_int() else fail :bad_list,
    })
  }

  entries
}

fn Reader.admit(edit self, name: [u8]) fails Damage {
  if not stays_below(name) or name <= @last_name[..] { fail :bad_name }
  shared = common_size(name, @last_name)
  while @prefix_sizes.last() is some(size) and size > shared { _ = @prefix_sizes.pop() }

  // A shorter prefix is followed by the same byte as it was in the last name.
  if @prefix_sizes.last() == shared and name.get(shared) == '/' { fail :bad_name }
  @prefix_sizes.push(name.size)
  @last_name = name
}

// Whether each part of the name is one that a folder could hold.
fn stays_below(name: [u8]) -> Bool {
  claim result == leads_down(name)

  if name.has(0) { return false }
  var start = 0
  for end in 0..name.size + 1 {
    invariant 0 <= start <= end and (start == 0 or ends_part(name, start - 1))
    invariant every at in start..end { not ends_part(name, at) }
    invariant every at in 0..start {
      if at == 0 or name[at - 1] == '/' { not is_dots(name, at) }
    }

    if end < name.size and name[end] != '/' { continue }
    if name[start..end] is [] | ['.'] | ['.', '.'] { return false }
    start = end + 1
  }

  true
}

// The number of bytes that both start with.
pub fn common_size(one: [u8], other: [u8]) -> Size {
  var size = 0
  while size < min(one.size, other.size) and one[size] == other[size] { size += 1 }
  size
}

// The rest of this file is only for the proofs.

// Whether a path goes down at each step, as the system would read it.
spec fn leads_down(path: [u8]) -> Bool {
  not path.has(0) and every at in 0..=path.size {
    if at == 0 or path[at - 1] == '/' { not is_dots(path, at) }
  }
}

// Whether the part that starts here is empty, `.` or `..`.
spec fn is_dots(path: [u8], at: Int) -> Bool {
  ends_part(path, at)
    or (path.get(at) == '.' and ends_part(path, at + 1))
    or (path.get(at) == '.' and path.get(at + 1) == '.' and ends_part(path, at + 2))
}

spec fn ends_part(path: [u8], at: Int) -> Bool { at == path.size or path.get(at) == '/' }

// Whether each name is after the one before it, going from `earlier` to `latest`.
spec fn rise(earlier: [u8], entries: [Entry], latest: [u8]) -> Bool {
  (if entries.is_empty() {
    latest == earlier
  } else {
    earlier < entries[0].name[..] and latest == entries[entries.size - 1].name
  }) and every i in 1..entries.size { entries[i - 1].name < entries[i].name }
}
