// Archives that were kept from each version of the format can still be read.
import crc
import server/scenarios { CommandResult, read_file, run_command }
import ../main { unpack_to_file, with_tool }
import ../search_model { expected_lines }

// The writer and the reader share their models, so a change to one of those would pass every round
// trip, and yet make the archives that people have kept unreadable. Don't make this one again.
const kept_archive: [u8] = embed "../../test/fixtures/version1.flog"
const kept_log: Str = embed "../../test/fixtures/version1.txt"

// Its one block is in bulk, with a stream of every kind. Don't make this one again either.
const kept_in_bulk: [u8] = embed "../../test/fixtures/version2.flog"

// Its one block is in bulk, with runs, nested streams and negative parts. The same goes for it.
const kept_with_runs: [u8] = embed "../../test/fixtures/version3.flog"

// The first release made this, with every kind of stream, format and prediction. It has 285
// templates, 300 names in one field, numbers of up to 59 bits, and a stream that's steady for
// 70,000 values and then isn't, so the odds reach their limits. Don't make it again.
const kept_long: [u8] = embed "../../test/fixtures/version1_long.flog"

// Each release made one of these from the same log, as three adaptive blocks and a stored one.
const first_in_blocks: [u8] = embed "../../test/fixtures/version1_blocks.flog"
const second_in_blocks: [u8] = embed "../../test/fixtures/version2_blocks.flog"
const third_in_blocks: [u8] = embed "../../test/fixtures/version3_blocks.flog"

test "an archive from the first version still unpacks" with scenarios {
  with_tool(() => {
    expect run_command("unpack", input: kept_archive) == CommandResult { stdout: kept_log }
  })
}

test "an archive from the second version still unpacks" with scenarios {
  with_tool(() => {
    log = run_command("unpack", input: kept_in_bulk).stdout
    expect log.size == 566_335 and crc.crc32c(0, log) == 0x3a9d_49bb
    expect log.starts_with("2027-01-05 22:13:20.000 #0 node-0 frame 0 of 0, id x0\n")
  })
}

test "an archive from the third version still unpacks" with scenarios {
  with_tool(() => {
    log = run_command("unpack", input: kept_with_runs).stdout
    expect log.size == 747_566 and crc.crc32c(0, log) == 0x6449_147f
    expect log.starts_with("node0 frame 1001 at 7, clock 9999999999999, load n/a and all is well\n")
  })
}

test "long streams from the first version still unpack" with scenarios {
  with_tool(() => {
    log = run_command("unpack", input: kept_long).stdout
    expect log.size == 516_041 and crc.crc32c(0, log) == 0xf52d_9a2b
  })
}

test "an archive of several blocks from each version still unpacks, and is reported"
    with scenarios {
  kept = each(first_in_blocks, second_in_blocks, third_in_blocks)
  with_tool(() => {
    log = run_command("unpack", input: kept).stdout
    expect log.size == 8925 and crc.crc32c(0, log) == 0xcc7a_91b5
    expect unpack_to_file(kept) == CommandResult {} and read_file("restored") == log

    summary = "{log.size.with_commas()} bytes of log in {kept.size.with_commas()} ("
    expect run_command("report", input: kept).stdout.starts_with(summary)
  })
}

test "an archive from each version is searched" with scenarios {
  kept = each(kept_archive, first_in_blocks, second_in_blocks, third_in_blocks)
  with_tool(() => {
    expected = expected_lines("", run_command("unpack", input: kept).stdout, "7").utf8_lossy()
    expect not expected.is_empty()
    expect run_command("search 7", input: kept) == CommandResult { stdout: expected }
  })
}
