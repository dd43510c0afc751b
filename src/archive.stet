// An archive is a signature, a frame for each block of the log, and an empty frame that marks the
// end. Blocks are packed separately, so only a few of them are in memory at a time.
//
// The signature is FLOG, then DIR if it's a folder's archive, and then the version. A folder's
// blocks hold the list of its logs as well as their bytes, as splitting.stet describes.
import crc
import io
import ./block { Unpacked, Workspace }
import ./damage { Damage }
import ./frame { Frame }
import ./versions { Version }

pub table Kind | signature: Str {
  single       | "FLOG"
  folder       | "FLOGDIR"
}

// The first bytes of a new archive.
pub fn Kind.opening(self) -> List<u8> { concat([@signature, [versions.latest.byte]]) }

// The log's checksum starts from this, so an archive whose kind or version has been changed is
// refused.
pub fn first_checksum(kind: Kind, version: Version) -> u32 {
  u32(256 * Int(kind)) + u32(version.byte) - 1
}

// Whether the frame's size and checksum are those of this block, after a log with that checksum.
pub spec fn describes(header: Frame, earlier_checksum: u32, log: [u8]) -> Bool {
  header.log_size == log.size and header.log_checksum == crc.crc32c_of(earlier_checksum, log)
}

// A frame to unpack. `earlier_checksum` is the one in the frame before, which is checked before
// this block is used.
pub type Order { frame: Frame, version: Version, earlier_checksum: u32 }

// Reads an archive's frames, down to the empty one at the end.
pub type Orders { version: Version, log_checksum: u32, pub readonly has_ended: Bool = false }

pub fn Orders.new(edit archive: io.Reader) -> Orders {
  (kind, version) = read_signature(edit archive)
  Orders { version, log_checksum: first_checksum(kind, version) }
}

pub fn Orders.next(edit self, edit archive: io.Reader) -> Order {
  next = read_frame(edit archive)
  @has_ended = next.log_size == 0
  earlier_checksum = replace(edit @log_checksum, next.log_checksum)
  Order { frame: next, version: @version, earlier_checksum }
}

// `spare` held an earlier block, and is only passed for its memory.
pub fn Order.carry_out(self, edit workspace: Workspace, take spare: List<u8>) -> Unpacked
    fails Damage {
  claim if succeeds {
    crc.crc32c_of(@earlier_checksum, result.log) == @frame.log_checksum
  }

  claim if block.plain_unpack(@frame.packed, @frame.log_size, @version) returns log {
    if describes(@frame, @earlier_checksum, log) { succeeds and result.log == log }
  }

  unpacked = workspace.unpack(@frame.packed, @frame.log_size, @version, spare)
  if crc.crc32c(@earlier_checksum, unpacked.log) != @frame.log_checksum { fail :wrong_contents }
  unpacked
}

pub fn Order.is_quick(self) -> Bool {
  not block.is_adaptive(@frame.packed, @frame.log_size, @version)
}

pub fn expect_end(edit archive: io.Reader) {
  if archive.fill(1) > 0 { fail Damage.trailing_bytes }
}

// This only looks ahead, and refuses nothing.
pub fn kind_ahead(edit archive: io.Reader) -> Kind {
  _ = archive.fill(Kind.folder.signature.size)
  if archive.buffered().starts_with(Kind.folder.signature) { :folder } else { :single }
}

pub data NotAFolder {}

// This only looks ahead, unless it fails.
pub fn expect_folder(edit archive: io.Reader) {
  if kind_ahead(edit archive) is :folder { return }

  // A folder's archive whose signature is damaged won't get past these.
  _ = read_signature(edit archive)
  _ = read_frame(edit archive)
  fail NotAFolder {}
}

fn read_signature(edit archive: io.Reader) -> (Kind, Version) {
  kind = kind_ahead(edit archive)
  size = kind.signature.size
  _ = archive.fill(size + 1)
  if Kind.folder.signature.bytes.starts_with(archive.buffered()) { fail Damage.truncated }
  if not archive.buffered().starts_with(kind.signature) { fail Damage.not_an_archive }
  byte = archive.buffered()[size]
  archive.skip(size + 1)
  (kind, Version.all.first_where(version => version.byte == byte) else fail Damage.other_version)
}

fn read_frame(edit archive: io.Reader) -> Frame {
  _ = archive.fill(frame.header_size)
  size = frame.measure(archive.buffered())
  _ = archive.fill(size)
  next = frame.read(archive.buffered())
  archive.skip(size)
  next
}
