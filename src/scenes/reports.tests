// The report accounts for every byte of an archive.
import server/scenarios { CommandResult, run_command }
import ../farm { simulated_log }
import ../frame
import ../main { night_joined, packed, packed_night, parts_of, with_night, with_tool }

test "the report accounts for every byte of the archive" (size: u16, seed: u8) with scenarios {
  block_size = each(100, 20_000)  // Most of the small blocks are stored.
  with_tool(() => {
    bytes = packed(simulated_log(size / 2, seed), block_size)
    printed = run_command("report packed --top 0").stdout
    sizes = "{(Int(size) / 2).with_commas()} bytes of log in {bytes.size.with_commas()} ("
    expect printed.starts_with(sizes)
    amounts =
      printed.lines()[3..].filter_map(row => row.trim().cut(' ').0.replace(",", "").to_int())
    expect amounts.sum() == bytes.size
  })
}

test "a short log's report shows that it's stored, and what its headers cost" with scenarios {
  expected = """
    13 bytes of log in 58 (0.2 to 1)

    bytes  share  count  bits each  part
       13  22.4%      1      104.0  stored blocks
       45  77.6%      2      180.0  headers and checksums

    """
  with_tool(() => {
    _ = packed("frame 1 done\n", frame.max_block_size)
    expect run_command("report packed") == CommandResult { stdout: expected }
  })
}

test "the report counts a folder's logs together, and its list apart" with scenarios {
  with_night(() => {
    bytes = packed_night(each(20, 1000))
    printed = run_command("report night.flog --top 0").stdout
    expect printed.starts_with("{night_joined.size} bytes of log in {bytes.size.with_commas()} (")
    rows = printed.lines()[3..].map(row => row.words().list())
    expect rows.sum(row => row[0].replace(",", "").to_int() else 0) == bytes.size

    list = rows.first_where(row => row[4..].join(" ") == "list of logs") else panic("it has a row")
    expect list[0] == "{parts_of(bytes)[1].size - frame.header_size}" and list[2] == "7"
  })
}
