// A single log comes back byte for byte, however it's cut into blocks.
import server/scenarios { CommandResult, read_file_bytes, run_command, write_file }
import ../farm { simulated_log }
import ../frame
import ../main { packed, sample, unpack_to_file, with_tool }

test "any bytes come back, in blocks of any size" (log: List<u8>, size: u8) with scenarios {
  with_tool(() => {
    expect unpack_to_file(packed(log, 1 + Int(size))) == CommandResult {}
    expect read_file_bytes("restored") == log
  })
}

test "a file is cut into the same blocks as a stream" (size: u16, limit: u8) with scenarios {
  // Some lines are longer than a block, and one is longer than a look at the file.
  log = simulated_log(size % 2000, 1) + List.filled(each(0, 5000), u8('x'))
  block_size = 1 + 40 * Int(limit)
  with_tool(() => {
    write_file("night", log)
    expect run_command("pack night -o named --block-size {block_size}") == CommandResult {}
    expect read_file_bytes("named") == packed(log, block_size)
  })
}

test "a named log is packed, and is printed when it's unpacked" with scenarios {
  with_tool(() => {
    expect run_command("pack log -o packed") == CommandResult {}
    expect run_command("unpack packed") == CommandResult { stdout: sample }
  })
}

test "short logs with slow counters, odd starts or joined tasks come back" with scenarios {
  slow = List.filled_by(24, i => "2027-01-05T18:00:0{i / 8} frame {1001 + i / 6} bucket done\n")
  late = List.filled_by(24, i => {
    memory = if i < 6 { "n/a" } else if i == 17 { "0042" } else { "{1000 + i / 3}" }
    "frame {i} memory {memory} MB took {if i < 6 { "0" } else { "0.{2 * i}" }} s\n"
  })

  joined = List.filled_by(24, i => "node{i / 6 * 37} sh{i / 6 * 7} bucket {i % 6 + 1}/6 done\n")
  log = each(slow.join(""), late.join("") + "frame 24 memory 10", joined.join(""))
  with_tool(() => {
    bytes = packed(log, frame.max_block_size)
    expect run_command("unpack", input: bytes) == CommandResult { stdout: log }
  })
}

test "numbers of any size come back from among small ones, and are found" with scenarios {
  timings = [
    "1799172000000", "12", "10", "3500000000", "13", "4294967295", "4294967296", "0",
    "01799172000000", "11", "18446744073709551616",
  ]
  log = timings.map(timing => "bucket took {timing} ms").join("\n")
  with_tool(() => {
    write_file("timer.log", log)
    expect run_command("pack timer.log -o timer.flog") == CommandResult {}
    expect run_command("unpack timer.flog") == CommandResult { stdout: log }
    expect run_command("search 1799172000000 timer.flog") == CommandResult {
      stdout: "1:bucket took 1799172000000 ms\n9:bucket took 01799172000000 ms\n",
    }
  })
}
