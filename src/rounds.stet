// Unpacks a single log into a file, a round of blocks at a time.
//
// The runtime only has the disk start on a file before its sync if no other core has tasks. That
// halves the time, so this uses a parallel loop instead of unpacking.stet's crew, and writes each
// round's blocks while the next round is unpacked.
import file_changes
import io
import parallel
import ./archive { Order, Orders }
import ./block { Workspace }
import ./crew
import ./damage { Damage }
import ./interruption { Watch }

type Unpacker { workspace: Workspace = Workspace(), order: Order? = none, log: List<u8> = [] }

pub fn unpack_to_file(take reader: io.Reader, output: io.File, watch: Watch) {
  file_changes.write_from(output, 0, (edit writer) => {
    var orders = watch.during(() => Orders(edit reader))
    var unpackers = List.filled_by(crew.worker_count(), _ => Unpacker {})
    var ready = List.filled(unpackers.size, List<u8>())
    while not orders.has_ended {
      // Blocks in bulk are so quick to unpack that writing them takes a core of its own.
      var count = unpackers.size
      watch.during(() => {
        for i, edit unpacker in unpackers {
          unpacker.order = if orders.has_ended or i >= count {
            none
          } else {
            orders.next(edit reader)
          }

          if unpacker.order?.is_quick() == true { count = unpackers.size - 1 }
        }
      })

      _ = parallel.both_complete(
        () => for log in ready { writer.add(log) },
        () => unpackers.parallel_each((_, edit unpacker) => unpacker.work()),
      )

      for i, edit log in ready { swap(edit log, edit unpackers[i].log) }
    }

    for log in ready { writer.add(log) }
    watch.during(() => archive.expect_end(edit reader))
  })
}

fn Unpacker.work(edit self) fails Damage {
  order = @order else return @log.clear()
  @log = order.carry_out(edit @workspace, @log.take()).log
}
