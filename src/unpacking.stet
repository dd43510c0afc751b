// Has the crew unpack an archive, and hands its blocks to a command in order. The whole archive is
// checked, however little of it the command wants.
import cores
import io
import ./archive { Kind, Order, Orders }
import ./block { Unpacked, Workspace }
import ./crew { Leader, Trays }
import ./damage { Damage }
import ./input { Input }
import ./splitting { Portion, Splitter }

// An archive that can be looked at before it's unpacked, even if it's in a pipe.
pub type Unread { reader: io.Reader? }

pub fn Unread.new(input: Input) -> Unread { Unread { reader: input.reader() } }

pub fn Unread.kind(edit self) -> Kind {
  edit reader = @reader else panic("it hasn't been collected")
  archive.kind_ahead(edit reader)
}

pub fn Unread.collect(edit self) -> io.Reader { @reader.take() else panic("it's collected once") }

// A function that runs on every core can't bring a Reader with it, so the leader gets it here.
locked port Handover = Unread { collect }

pub type Unpacking = unpacked(Unpacked) | refused(Damage)

// The second part of a job is a spare buffer. main provides this port, since a `with` in
// `with_crew` wouldn't apply to the closure that it's given.
pub locked port Unpackers = Trays<(Order, List<u8>), Unpacking>

pub fn trays() -> Trays<(Order, List<u8>), Unpacking> { crew.trays<(Order, List<u8>), Unpacking>() }

// Runs `lead` on one core, and the crew on the others. A command can only do this once, and `lead`
// has to call `each_block` or `each_portion`, or else fail.
pub fn with_crew<E: Copy>(edit unread: Unread, lead: concurrent fn(edit io.Reader) fails E) {
  with Handover = Unread { reader: unread.collect() } {
    cores.each(1 + crew.worker_count(), core => {
      if core > 0 { return unpack_frames() }
      var reader = Handover.collect()
      lead(edit reader)
    })
  }
}

fn unpack_frames() {
  var workspace = Workspace()
  crew.serve(Unpackers, job => {
    (order, spare) = take job
    :unpacked(order.carry_out(edit workspace, spare) catch damage {
      return Unpacking.refused(damage)
    })
  })
}

// Visits the logs of a folder's archive in order.
pub fn each_portion(edit reader: io.Reader, visit: fn(Portion) fails io.Error) {
  var splitter = Splitter()
  each_block(edit reader, unpacked => splitter.split(unpacked.log, visit))
}

// Visits each block once it has passed its checks, down to the empty one at the end.
pub fn each_block(edit reader: io.Reader, visit: fn(Unpacked) fails io.Error | Damage) {
  var orders = Orders(edit reader), spare = List<u8>()
  var leader = Leader<Unpacking>.new(crew.worker_count() + 1)
  while not orders.has_ended or leader.is_waiting() {
    if orders.has_ended or leader.is_full() {
      match take crew.receive(Unpackers, edit leader) {
        :unpacked(unpacked) => {
          visit(unpacked)
          spare = take unpacked.log
        }
        :refused(damage) => fail damage
      }
    } else {
      crew.send(Unpackers, edit leader, (orders.next(edit reader), spare.take()))
    }
  }

  crew.dismiss(Unpackers)
  archive.expect_end(edit reader)
}
