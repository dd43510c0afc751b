// An archive is a signature, a frame for each block of the log, and an empty frame that marks the
// end. Blocks are packed separately, so only a few of them are in memory at a time.
//
// The signature is FLOG, then DIR if it's a folder's archive, and then the version. A folder's
// blocks hold the list of its logs as well as their bytes, as splitting.stet describes.
import cores
import crc
import file_changes
import io
import parallel
import system
import ./block { Unpacked, Workspace }
import ./costs { Cost, Costs }
import ./crew { Leader, Trays }
import ./damage { Damage }
import ./frame { Frame }
import ./hits { Wanted }
import ./input { Input }
import ./interruption { Watch }
import ./output { Output }
import ./commands/report
import ./restoring { NewFolder }
import ./searching { Searcher }
import ./splitting { Portion, Splitter }
import ./spool { Scratch }
import ./versions { Version }

pub table Kind | signature: Str {
  single       | "FLOG"
  folder       | "FLOGDIR"
}

pub fn Kind.opening(self) -> List<u8> { concat([@signature, [versions.latest.byte]]) }

// The log's checksum starts from this, so an archive whose kind or version has been changed is
// refused.
pub fn first_checksum(kind: Kind, version: Version) -> u32 {
  u32(256 * Int(kind)) + u32(version.byte) - 1
}

// Whether the frame's size and checksum are those of this block, after a log with that checksum.
pub spec fn describes(header: Frame, earlier_checksum: u32, log: [u8]) -> Bool {
  header.log_size == log.size and header.log_checksum == crc.crc32c_of(earlier_checksum, log)
}

// A frame to unpack. `earlier_checksum` is the one in the frame before, which is checked before
// this block is used.
type Order { frame: Frame, version: Version, earlier_checksum: u32 }

// Reads an archive's frames, down to the empty one at the end.
type Orders { kind: Kind, version: Version, log_checksum: u32, has_ended: Bool = false }

fn Orders.new(edit archive: io.Reader) -> Orders {
  (kind, version) = read_signature(edit archive)
  Orders { kind, version, log_checksum: first_checksum(kind, version) }
}

fn Orders.next(edit self, edit archive: io.Reader) -> Order {
  next = read_frame(edit archive)
  @has_ended = next.log_size == 0
  earlier_checksum = replace(edit @log_checksum, next.log_checksum)
  Order { frame: next, version: @version, earlier_checksum }
}

// `spare` held an earlier block, and is only passed for its memory.
fn Order.carry_out(self, edit workspace: Workspace, take spare: List<u8>) -> Unpacked fails Damage {
  claim if succeeds {
    crc.crc32c_of(@earlier_checksum, result.log) == @frame.log_checksum
  }

  claim if block.plain_unpack(@frame.packed, @frame.log_size, @version) returns log {
    if describes(@frame, @earlier_checksum, log) { succeeds and result.log == log }
  }

  unpacked = workspace.unpack(@frame.packed, @frame.log_size, @version, spare)
  if crc.crc32c(@earlier_checksum, unpacked.log) != @frame.log_checksum { fail :wrong_contents }
  unpacked
}

fn Order.is_quick(self) -> Bool {
  not block.is_adaptive(@frame.packed, @frame.log_size, @version)
}

type Unpacking = unpacked(Unpacked) | refused(Damage)

locked port Unpackers = Trays<(Order, List<u8>), Unpacking>

// An archive that can be looked at before it's unpacked, even if it's in a pipe.
pub type Unread { reader: io.Reader? }

pub fn Unread.new(input: Input) -> Unread { Unread { reader: input.reader() } }

pub fn Unread.is_of_folder(edit self) -> Bool {
  edit reader = @reader else panic("it hasn't been collected")
  holds_folder(edit reader)
}

fn Unread.collect(edit self) -> io.Reader { @reader.take() else panic("it's collected once") }
fn Unread.handed_over(edit self) -> Unread { Unread { reader: @collect() } }

// A function that runs on every core can't bring a Reader with it, so the leader gets it here.
locked port Handover = Unread { collect }

// A folder's logs are written with nothing between them, and only to a stream.
pub fn unpack(edit unread: Unread, output: Output) {
  if output is :draft(file, watch) { return unpack_to_file(unread.collect(), file, watch) }
  with Unpackers = crew.trays<(Order, List<u8>), Unpacking>(), Handover = unread.handed_over() {
    cores.each(1 + crew.worker_count(), core => {
      if core > 0 { return unpack_frames() }
      var archive = Handover.collect()
      output.write(add => if holds_folder(edit archive) {
        each_portion(edit archive, portion => add(portion.bytes))
      } else {
        each_block(edit archive, unpacked => add(unpacked.log))
      })
    })
  }
}

pub fn restore(edit unread: Unread, into: NewFolder) {
  with Unpackers = crew.trays<(Order, List<u8>), Unpacking>(), Handover = unread.handed_over() {
    into.watch.during(() => cores.each(1 + crew.worker_count(), core => {
      if core > 0 { return unpack_frames() }
      var archive = Handover.collect(), writer = restoring.Writer(into)
      each_portion(edit archive, portion => writer.add(portion))
    }))
  }
}

type Unpacker { workspace: Workspace = Workspace(), order: Order? = none, log: List<u8> = [] }

// The runtime only has the disk start on a file before its sync if no other core has tasks. That
// halves the time, so this uses a parallel loop instead of a crew, and writes each round's blocks
// while the next round is unpacked.
fn unpack_to_file(take archive: io.Reader, output: io.File, watch: Watch) {
  file_changes.write_from(output, 0, (edit writer) => {
    var orders = watch.during(() => Orders(edit archive))
    var unpackers = List.filled_by(crew.worker_count(), _ => Unpacker {})
    var ready = List.filled(unpackers.size, List<u8>())
    while not orders.has_ended {
      // Blocks in bulk are so quick to unpack that writing them takes a core of its own.
      var count = unpackers.size
      watch.during(() => {
        for i, edit unpacker in unpackers {
          unpacker.order = if orders.has_ended or i >= count {
            none
          } else {
            orders.next(edit archive)
          }

          if unpacker.order?.is_quick() == true { count = unpackers.size - 1 }
        }
      })

      _ = parallel.both_complete(
        () => for log in ready { writer.add(log) },
        () => unpackers.parallel_each((_, edit unpacker) => unpacker.work()),
      )

      for i, edit log in ready { swap(edit log, edit unpackers[i].log) }
    }

    for log in ready { writer.add(log) }
    watch.during(() => expect_end(edit archive))
  })
}

fn Unpacker.work(edit self) fails Damage {
  order = @order else return @log.clear()
  @log = order.carry_out(edit @workspace, @log.take()).log
}

// What to write of a folder's archive.
pub type Selection = list | only(name: List<u8>)

pub data NotAFolder {}
pub data NoSuchLog { name: Text }

// Checks the whole archive, however little of it is selected.
pub fn select(input: Input, output: Output, selection: Selection) {
  with Unpackers = crew.trays<(Order, List<u8>), Unpacking>() {
    output.watching(() => cores.each(1 + crew.worker_count(), core => {
      if core > 0 { return unpack_frames() }
      var archive = input.reader()
      if not holds_folder(edit archive) {
        // A folder's archive whose signature is damaged won't get past these.
        _ = read_signature(edit archive)
        _ = read_frame(edit archive)
        fail NotAFolder {}
      }

      output.write(add => match selection {
        :list => each_portion(edit archive, portion => {
          if portion.is_first() { add(portion.log.shown()) }
        })
        :only(name) => write_only(edit archive, name, add)
      })
    }))
  }
}

fn write_only(edit archive: io.Reader, name: [u8], add: fn([u8]) fails io.Error) {
  var was_found = false
  each_portion(edit archive, portion => {
    is_wanted = portion.log.name == name
    was_found = was_found or is_wanted
    add(if is_wanted { portion.bytes } else { [] })  // Even adding nothing notices a signal.
  })

  if not was_found { fail NoSuchLog { name: system.decode_file_name(name) } }
}

// Checks the whole archive, and prints the lines that hold the text.
pub fn search(input: Input, text: Wanted) {
  // This can't wait until it's needed, since signals can't be put off under `cores.each`.
  scratch = Scratch(io.temp_folder())
  with Unpackers = crew.trays<(Order, List<u8>), Unpacking>() {
    cores.each(1 + crew.worker_count(), core => {
      if core > 0 { return unpack_frames() }
      var archive = input.reader(), searcher = Searcher(text, scratch)
      io.with_stdout(print => if holds_folder(edit archive) {
        each_portion(edit archive, portion => {
          if portion.is_first() { searcher.name_log(portion.log.shown_name()) }
          searcher.add(portion.bytes, print)
          if portion.is_last() { searcher.end_log(print) }
        })
      } else {
        each_block(edit archive, unpacked => searcher.add(unpacked.log, print))
        searcher.end_log(print)
      })
    })
  }
}

// Checks the whole archive, and prints where its bytes went.
pub fn survey(input: Input, template_count: Size) {
  with Unpackers = crew.trays<(Order, List<u8>), Unpacking>() {
    cores.each(1 + crew.worker_count(), core => {
      if core > 0 { return unpack_frames() }
      var archive = input.reader(), log_size = 0, spent = Costs {}
      var splitter = Splitter()
      kind: Kind = if holds_folder(edit archive) { :folder } else { :single }
      spent.charge(:framing, Cost { bytes: kind.signature.size + 1 })
      each_block(edit archive, unpacked => {
        if kind is :folder and splitter.is_between_batches() {
          spent.charge(:list, Cost { bytes: unpacked.costs.total_bytes() })
        } else {
          log_size += unpacked.log.size
          spent.add(unpacked.costs)
        }

        spent.charge(:framing, Cost { count: 1, bytes: frame.header_size })
        if kind is :folder {
          splitter.split(unpacked.log, portion => {
            spent.charge(:list, Cost { count: Int(portion.is_first()) })
          })
        }
      })

      io.write_stdout(report.text(spent, log_size, template_count))
    })
  }
}

fn unpack_frames() {
  var workspace = Workspace()
  crew.serve(Unpackers, job => {
    (order, spare) = take job
    :unpacked(order.carry_out(edit workspace, spare) catch damage {
      return Unpacking.refused(damage)
    })
  })
}

// Visits the logs of a folder's archive in order.
fn each_portion(edit archive: io.Reader, visit: fn(Portion) fails io.Error) {
  var splitter = Splitter()
  each_block(edit archive, unpacked => splitter.split(unpacked.log, visit))
}

// Visits each block once it has passed its checks, down to the empty one at the end.
fn each_block(edit archive: io.Reader, visit: fn(Unpacked) fails io.Error | Damage) {
  var orders = Orders(edit archive), spare = List<u8>()
  var leader = Leader<Unpacking>.new(crew.worker_count() + 1)
  while not orders.has_ended or leader.is_waiting() {
    if orders.has_ended or leader.is_full() {
      match take crew.receive(Unpackers, edit leader) {
        :unpacked(unpacked) => {
          visit(unpacked)
          spare = take unpacked.log
        }
        :refused(damage) => fail damage
      }
    } else {
      crew.send(Unpackers, edit leader, (orders.next(edit archive), spare.take()))
    }
  }

  crew.dismiss(Unpackers)
  expect_end(edit archive)
}

fn expect_end(edit archive: io.Reader) {
  if archive.fill(1) > 0 { fail Damage.trailing_bytes }
}

// This only looks ahead, and refuses nothing.
fn holds_folder(edit archive: io.Reader) -> Bool {
  _ = archive.fill(Kind.folder.signature.size)
  archive.buffered().starts_with(Kind.folder.signature)
}

fn read_signature(edit archive: io.Reader) -> (Kind, Version) {
  kind: Kind = if holds_folder(edit archive) { :folder } else { :single }
  size = kind.signature.size
  _ = archive.fill(size + 1)
  if Kind.folder.signature.bytes.starts_with(archive.buffered()) { fail Damage.truncated }
  if not archive.buffered().starts_with(kind.signature) { fail Damage.not_an_archive }
  byte = archive.buffered()[size]
  archive.skip(size + 1)
  (kind, Version.all.first_where(version => version.byte == byte) else fail Damage.other_version)
}

fn read_frame(edit archive: io.Reader) -> Frame {
  _ = archive.fill(frame.header_size)
  size = frame.measure(archive.buffered())
  _ = archive.fill(size)
  next = frame.read(archive.buffered())
  archive.skip(size)
  next
}
