// `pack` has the crew pack the logs a block at a time, and writes the frames in order.
import cores
import crc
import io
import ../archive { Kind, describes, first_checksum }
import ../block { Workspace }
import ../bulk/sorting { Padded }
import ../checksum
import ../crew { Leader, Trays }
import ../frame { Frame }
import ../logs { Logs }
import ../output { Output }
import ../source { BlockLimit, Piece }
import ../versions

// A worker's frame has the checksum of its own block alone.
type Packing = packed(Frame) | unreadable(io.Error)

locked port Packers = Trays<Piece, Packing>

pub fn write(logs: Logs, output: Output, limit: BlockLimit) {
  file = logs.shared_file()
  workers = crew.worker_count()

  // A piece that its worker reads holds no memory until then, so more of those can wait.
  in_flight = if file is none { workers + 1 } else { 2 * workers }
  with Packers = crew.trays<Piece, Packing>() {
    output.watching(() => cores.each(1 + workers, core => {
      if core > 0 { pack_pieces(file) } else { write_archive(logs, output, limit, in_flight) }
    }))
  }
}

fn pack_pieces(file: read io.File?) {
  var buffer = List<u8>(), workspace = Workspace()
  crew.serve(Packers, piece => {
    size = piece.load(file, edit buffer) catch e { return Packing.unreadable(e) }
    :packed(pack_alone(Padded { bytes: buffer, size }, edit workspace))
  })
}

fn pack_alone(padded: Padded, edit workspace: Workspace) -> Frame {
  claim describes(result, 0, padded.log())
  claim block.unpacks_to(result.packed, padded.log())

  log_checksum = crc.crc32c(0, padded.log())
  Frame { log_size: padded.size, log_checksum, packed: workspace.pack(padded) }
}

// Gives a worker's frame the checksum of the whole log so far.
fn chained(take alone: Frame, earlier_checksum: u32) -> Frame {
  claim result.packed == old alone.packed
  claim every log: List<u8> {
    if describes(old alone, 0, log) { describes(result, earlier_checksum, log) }
  } by {
    checksum.joining_carries_on(earlier_checksum, log)
  }

  alone.log_checksum = checksum.join(earlier_checksum, alone.log_checksum, alone.log_size)
  alone
}

fn write_archive(logs: Logs, output: Output, limit: BlockLimit, in_flight: Int) {
  kind: Kind = if logs is :folder(_) { :folder } else { :single }
  output.write(add => {
    add(kind.opening())
    var leader = Leader<Packing>.new(in_flight)
    var log_checksum = first_checksum(kind, versions.latest)
    logs.read(limit, step => match take step {
      :pack(piece) => {
        if leader.is_full() { add(next_frame(edit leader, edit log_checksum)) }
        crew.send(Packers, edit leader, piece)
      }
      :finish => {
        crew.dismiss(Packers)
        while leader.is_waiting() { add(next_frame(edit leader, edit log_checksum)) }
      }
    })

    // If the logs were refused, this is left off, so what's been printed is refused too.
    add(frame.write(Frame { log_size: 0, log_checksum, packed: [] }))
  })
}

fn next_frame(edit leader: Leader<Packing>, edit log_checksum: u32) -> List<u8> {
  match take crew.receive(Packers, edit leader) {
    :packed(alone) => {
      next = chained(alone, log_checksum)
      log_checksum = next.log_checksum
      frame.write(next)
    }
    :unreadable(error) => fail error
  }
}
