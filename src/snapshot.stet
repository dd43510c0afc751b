// Notices that a log has been rewritten since it was first opened. Its inode and its time can't
// show that, since a new file may get an old one's inode, and growing changes the time too.
import file_details
import io
import sha256
import unix { Metadata }

// How many bytes at each end of a log have to stay the same.
const end_size = 256

// The log is the `size` bytes of its file from `start`, which is 0 unless a script has read some.
pub type Snapshot { start: Size, pub readonly size: Size, ends: [u8; 32], had_name: Bool }

// Also returns what the system said of the file at that moment.
pub fn Snapshot.of(file: io.File, start: Size = 0) -> (Snapshot, Metadata) {
  // A rewrite just after the size was read would give the old log's size to the new one's bytes.
  // One more try is enough for that, and a log that keeps growing would never hold still.
  first = file_details.metadata_of(file)
  snapshot = Snapshot.with_size(file, start, first)
  second = file_details.metadata_of(file)
  if second.size == first.size and second.modified == first.modified { return (snapshot, first) }
  (Snapshot.with_size(file, start, second), second)
}

fn Snapshot.with_size(file: io.File, start: Size, about: Metadata) -> Snapshot {
  size = Size.of(max(about.size - start, 0)) else fail file.error(:too_large)
  Snapshot { start, size, ends: digest_of_ends(file, start, size), had_name: about.links > 0 }
}

// A file that has been shortened gives fewer bytes, and so another digest.
fn digest_of_ends(file: io.File, start: Size, size: Size) -> [u8; 32] {
  var ends = [u8(0); 2 * end_size]
  if size <= ends.size {
    return sha256.sha256(ends[..file.read_at(start, edit ends[..size])])
  }

  head_size = file.read_at(start, edit ends[..end_size])
  tail_size = file.read_at(start + size - end_size, edit ends[end_size..])
  sha256.sha256(ends[..head_size + tail_size])
}

// Call this once the log has been read, since a change before that may have got into the archive.
//
// An open file can still be read after it's removed, but a new log may have its name by then. So a
// removal counts as a rewrite, unless the caller gives that name and it's still free. A redirected
// log's name is beyond this program's limits, and a folder's log may not be removed at all.
pub fn Snapshot.refuse_rewritten(self, file: io.File, removable_as: Path?) {
  is_removed = @had_name and file_details.metadata_of(file).links == 0
  is_replaced = is_removed and (removable_as is not some(name) or io.exists(name))
  if is_replaced or digest_of_ends(file, @start, @size) != @ends { fail file.error(:changed) }
}
