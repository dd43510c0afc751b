// Every command refuses an archive that's cut short, changed or forged.
import io
import server/scenarios { main_host, read_file, run_command, write_file }
import ../damage { Damage }
import ../frame
import ../main {
  forged, night, night_joined, night_listed, packed, packed_night, parts_of, refusal, sample,
  unfinished_files, unpack_to_file, with_night, with_tool,
}
import ../search_model { expected_lines }

// Each of these has the answer that it would print if nothing were wrong.
const folder_readings: List<(Text, Text)> = [
  ("unpack", night_joined),
  ("list", night_listed),
  ("unpack --only sh010.log", night[3].1),
  ("search ERROR", "sh010/beauty.10.log:2:00:01:40 998MB | ERROR  out of mem\n"),
  ("search absent", ""),
  ("unpack --only absent", ""),
  ("unpack --only .queue -o new", ""),
  ("unpack -o new", ""),
  ("report", ""),
]

fn expect_folder_refused(bytes: [u8]) {
  for (command, answer) in folder_readings {
    printed = run_command(command, input: bytes)
    expect printed.exit_code == 1 and answer.starts_with(printed.stdout)
  }

  expect not main_host().run_function(() => io.exists("new")) and unfinished_files().is_empty()
}

test "a log isn't taken for an archive" with scenarios {
  command = each("unpack", "list", "search frame", "report")
  with_tool(() => expect run_command("{command} log") == refusal(:not_an_archive))
}

test "an archive that's cut short anywhere is refused" with scenarios {
  with_tool(() => {
    bytes = packed(sample, 60)
    for size in 0..bytes.size {
      expect unpack_to_file(bytes[..size]) == refusal(:truncated)
      expect run_command("report", input: bytes[..size]) == refusal(:truncated)
    }

    expect read_file("restored") is none
  })
}

test "an archive with any one byte changed is refused" with scenarios {
  with_tool(() => {
    bytes = packed(sample, 60)
    var expected = List.filled(4, Damage.not_an_archive) + [:other_version]
    for part in parts_of(bytes)[1..] {
      expected.grow_by(frame.header_size, :bad_header)
      expected.grow_by(part.size - frame.header_size, :bad_checksum)
    }

    for at, damage in expected {
      var damaged = copy bytes
      damaged[at] ^= u8(1) << (at % 8)
      expect unpack_to_file(damaged) == refusal(damage)
    }

    expect read_file("restored") is none
  })
}

test "an archive that's relabeled as another version is refused" with scenarios {
  with_tool(() => {
    var bytes = packed(each("", "too short to shrink"), 60)
    bytes[4] = each(1, 2)
    expect unpack_to_file(bytes) == refusal(:wrong_contents)
  })
}

test "blocks that are lost, repeated, swapped or foreign are refused" with scenarios {
  with_tool(() => {
    [start, a, b, end] = parts_of(packed(sample, 60)) else panic("there are two blocks")
    foreign = parts_of(packed(sample.replace("1", "7"), 60))[1]
    for frames in [a + end, b + end, a + a + b + end, b + a + end, foreign + b + end, end] {
      expect unpack_to_file(start + frames) == refusal(:wrong_contents)
      expect run_command("report", input: start + frames) == refusal(:wrong_contents)
    }

    expect unpack_to_file(start + a + b + end + start) == refusal(:trailing_bytes)
    expect run_command("report", input: start + a + b + end + start) == refusal(:trailing_bytes)

    // Only the blocks before the damage are printed.
    expect run_command("unpack", input: start + a + a + end).stdout == sample.first_bytes(52)
  })
}

test "what's printed before a refusal is a true start of the log" (place: u16) with scenarios {
  is_cut = each(true, false)
  with_tool(() => {
    var bytes = packed(sample, 20)
    at = Int(place) % bytes.size
    if is_cut { bytes.truncate(at) } else { bytes[at] ^= 1 }
    printed = run_command("unpack", input: bytes)
    expect printed.exit_code == 1 and sample.starts_with(printed.stdout)

    write_file("restored", "an older log\n")
    expect unpack_to_file(bytes).exit_code == 1 and read_file("restored") == "an older log\n"
  })
}

test "an archive that's only the second version's signature is refused" with scenarios {
  with_tool(() => {
    write_file("restored", "an older log\n")
    expect unpack_to_file(concat(["FLOG", [u8(2)]])) == refusal(:truncated)
    expect read_file("restored") == "an older log\n"
  })
}

test "a damaged archive gets no report" with scenarios {
  with_tool(() => {
    expect run_command("report", input: packed(sample, 60)[..40]) == refusal(:truncated)
  })
}

test "a search of a damaged log is refused, after a true start of its answer" (place: u16)
    with scenarios {
  is_cut = each(true, false)
  text = each("fr", "absent")
  with_tool(() => {
    var bytes = packed(sample, 5)
    at = Int(place) % bytes.size
    if is_cut { bytes.truncate(at) } else { bytes[at] ^= 1 }
    printed = run_command("search {text}", input: bytes)
    expect printed.exit_code == 1 and expected_lines("", sample, text).starts_with(printed.stdout)
  })
}

test "a folder's archive is refused if it's cut or changed anywhere" (place: u16) with scenarios {
  is_cut = each(true, false)
  with_night(() => {
    var bytes = packed_night()
    at = Int(place) % bytes.size
    if is_cut { bytes.truncate(at) } else { bytes[at] ^= u8(1) << (at % 8) }
    expect_folder_refused(bytes)
  })
}

test "an archive can't be relabeled as the other kind" with scenarios {
  with_night(() => {
    bytes = packed_night()
    for size in 0..=8 {
      expect run_command("list", input: bytes[..size]) == refusal(:truncated)
    }

    for version in 1..=3 {
      expect_folder_refused(concat(["FLOG", [u8(version)], bytes[5..]]))
    }

    expect_folder_refused(concat(["FLOGDIR", packed("0 0 a\u{0}\n", 60)[4..]]))
    expect run_command("unpack", input: concat(["FLOG", bytes[7..]])) == refusal(:wrong_contents)
  })
}

test "a folder's blocks that are lost, repeated or swapped are refused" with scenarios {
  with_night(() => {
    [start, list, a, b, end] = parts_of(packed_night(200)) else panic("it has two blocks")
    for frames in [end, list + end, a + b + end, list + b + a + end, list + list + a + b + end] {
      expect_folder_refused(start + frames)
    }

    expect_folder_refused(start + list + a + b + end + start)
  })
}

test "a forged list is refused if a name is unsafe or clashes, in any batch" with scenarios {
  name = each("a", "a/b", "b/../../log", "b//c", "b/.", "b/", "b\u{0}c", "/b", "../log", "A")
  with_tool(() => {
    expect run_command("list", input: forged(["0 1 a\u{0}\n", "x"])).stdout == "1 a\n"
    for blocks in [
      ["0 1 a\u{0}\n0 1 {name}\u{0}\n", "xy"].list(),
      ["0 1 a\u{0}\n", "x", "0 1 {name}\u{0}\n", "y"].list(),
    ] {
      for (command, _) in folder_readings {
        expect run_command(command, input: forged(blocks)).exit_code == 1
      }
    }

    expect not main_host().run_function(() => io.exists("new")) and unfinished_files().is_empty()
    expect read_file("log") == sample
  })
}
