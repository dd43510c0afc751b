// These tests run the real main on a simulated machine. The helpers that they share come first.
import crc
import file_details
import io
import sim
import system
import server/scenarios {
  CommandResult, main_host, read_file, read_file_bytes, run_command, write_file,
}
import ./farm { simulated_log }
import ./search_model { expected_lines, few_letters }

pub const sample =
  "frame 1 done\nframe 2 done\nframe 3 done\nframe 4 done\nframe 5 done\nframe 6 don"

// Runs the scene on a machine that has `sample` in a file named log.
pub fn with_tool(scene: fn()) {
  scenarios.run(main, autostart: false, files: [("log", sample)], scene)
}

// This also leaves the archive in a file named packed.
pub fn packed(log: [u8], block_size: Int) -> List<u8> {
  expect run_command("pack -o packed --block-size {block_size}", input: log) == CommandResult {}
  read_file_bytes("packed") else panic("pack succeeded")
}

pub fn unpack_to_file(bytes: [u8]) -> CommandResult {
  run_command("unpack -o restored", input: bytes)
}

// A folder's logs, in the order of their names.
pub const night: List<(Text, Text)> = [
  (".queue", "2 jobs waiting\n"),
  ("Zoë's test.log", ""),
  ("sh010-fx/smoke.9.log", "00:00:02  90MB | frame 0009 started on node112\n"),
  ("sh010.log", "job sh010 submitted with 2 frames\n"),
  (
    "sh010/beauty.10.log",
    "00:00:01  86MB | frame 0010 started on node007\r\n00:01:40 998MB | ERROR  out of mem",
  ),
  (
    "sh010/beauty.9.log",
    "00:00:01  84MB | frame 0009 started on node041\n00:04:12 912MB | frame 0009 done in 251.20s\n",
  ),
  ("win\\node3.log", "no last newline"),
]

pub const night_joined = night.map(((_, log)) => copy log).join("")

pub const night_listed = """
  15 .queue
  0 Zoë's test.log
  47 sh010-fx/smoke.9.log
  34 sh010.log
  82 sh010/beauty.10.log
  91 sh010/beauty.9.log
  15 win\\x5cnode3.log

  """

// Runs the scene on a machine that also has those logs in a folder named night.
pub fn with_night(scene: fn()) {
  with_tool(() => {
    for (name, log) in night { write_file("night/{name}", log) }
    scene()
  })
}

pub fn packed_night(block_size: Int = 64) -> List<u8> {
  expect run_command("pack night -o night.flog --block-size {block_size}") == CommandResult {}
  read_file_bytes("night.flog") else panic("pack succeeded")
}

pub fn refusal(damage: Damage) -> CommandResult {
  CommandResult { exit_code: 1, stderr: "farmlog: {damage.message}\n" }
}

pub const would_replace = CommandResult {
  exit_code: 2,
  stderr: "farmlog: the output would replace the input\n",
}

pub const inside = CommandResult {
  exit_code: 2,
  stderr: "farmlog: the output would be inside the folder, or replace one of its logs\n",
}

// Splits an archive into its signature, which ends with a byte for the version, and its frames.
pub fn parts_of(bytes: [u8]) -> List<List<u8>> {
  signature_size = 1 + if bytes.starts_with("FLOGDIR") { "FLOGDIR".size } else { "FLOG".size }
  var parts = [copy bytes[..signature_size]].list(), rest = bytes[signature_size..]
  while not rest.is_empty() {
    size = frame.measure(rest)
    parts.push(rest[..size])
    rest = rest[size..]
  }

  parts
}

// Makes a folder's archive of these blocks, with every checksum right.
pub fn forged(blocks: [Text]) -> List<u8> {
  var bytes = concat(["FLOGDIR", [u8(3)]]), log_checksum = u32(258)
  for block in blocks + [""] {
    log_checksum = crc.crc32c(log_checksum, block)
    bytes.extend(frame.write(frame.Frame {
      log_size: block.size,
      log_checksum,
      packed: block.bytes,
    }))
  }

  bytes
}

pub fn set_mode(path: Path, mode: Int) {
  main_host().run_function(() => file_details.chmod(path, mode))
}

// Whatever a command is still writing, or has left behind, has a hidden name.
pub fn unfinished_files() -> List<Text> {
  main_host().run_function(() => io.list_names(".")).filter(name => name.starts_with("."))
}

// Each file below the folder, with its bytes.
pub fn logs_in(folder: Path) -> List<(Text, List<u8>)> {
  main_host().run_function(() => {
    top = io.Folder.open_to_read(folder)
    files = top.walk(enter: _ => true).filter(entry => entry.stat.kind is not :folder)
    files.map(file => (copy file.name, top.read(file.name)))
  })
}

test "a block may be as large as 4 MiB, and no larger" with scenarios {
  with_tool(() => {
    write_file("task.log", "frame 1 done\n")
    expect run_command("pack task.log -o task.flog --block-size 4194304") == CommandResult {}
    saved = read_file_bytes("task.flog")
    refused = run_command("pack -o task.flog --block-size 4194305", input: "another log\n")
    expect refused.exit_code == 2 and refused.stdout == "" and refused.stderr.contains("block-size")
    expect read_file_bytes("task.flog") == saved
  })
}

test "a simulated log is printed or saved" with scenarios {
  with_tool(() => {
    printed = run_command("simulate --size 300 --seed 7").stdout
    expect printed.size == 300 and printed.starts_with("2027-01-05T18:00:00.")
    expect run_command("simulate --size 19 --seed 7")
      == CommandResult { stdout: "2027-01-05T18:00:00" }
    expect run_command("simulate --size 300 --seed 7 -o night") == CommandResult {}
    expect read_file("night") == printed
  })
}

test "the report accounts for every byte of the archive" (size: u16, seed: u8) with scenarios {
  block_size = each(100, 20_000)  // Most of the small blocks are stored.
  with_tool(() => {
    bytes = packed(simulated_log(size / 2, seed), block_size)
    printed = run_command("report packed --top 0").stdout
    sizes = "{(Int(size) / 2).with_commas()} bytes of log in {bytes.size.with_commas()} ("
    expect printed.starts_with(sizes)
    amounts =
      printed.lines()[3..].filter_map(row => row.trim().cut(' ').0.replace(",", "").to_int())
    expect amounts.sum() == bytes.size
  })
}

test "a short log's report shows that it's stored, and what its headers cost" with scenarios {
  expected = """
    13 bytes of log in 58 (0.2 to 1)

    bytes  share  count  bits each  part
       13  22.4%      1      104.0  stored blocks
       45  77.6%      2      180.0  headers and checksums

    """
  with_tool(() => {
    _ = packed("frame 1 done\n", frame.max_block_size)
    expect run_command("report packed") == CommandResult { stdout: expected }
  })
}

test "the report counts a folder's logs together, and its list apart" with scenarios {
  with_night(() => {
    bytes = packed_night(each(20, 1000))
    printed = run_command("report night.flog --top 0").stdout
    expect printed.starts_with("{night_joined.size} bytes of log in {bytes.size.with_commas()} (")
    rows = printed.lines()[3..].map(row => row.words().list())
    expect rows.sum(row => row[0].replace(",", "").to_int() else 0) == bytes.size

    list = rows.first_where(row => row[4..].join(" ") == "list of logs") else panic("it has a row")
    expect list[0] == "{parts_of(bytes)[1].size - frame.header_size}" and list[2] == "7"
  })
}

// Packs `path` again and again, making `change` before each of its file operations in turn, and at
// last not at all. `check` is given the result, and a failure must have saved nothing.
fn at_each_moment(path: Str, prepare: fn(), change: concurrent fn(), check: fn(CommandResult)) {
  var operation = 1
  loop {
    main_host().run_function(() => {
      io.remove_tree("night")
      io.remove("packed")
    })

    prepare()
    (ended, changed) = sim.pause_at_file_operation(
      operation,
      1m,
      () => run_command("pack {path} -o packed --block-size 300"),
      _ => main_host().run_function(() => change()),
    )

    expect (read_file_bytes("packed") is none) == (ended.exit_code != 0)
    check(ended)
    if changed is none { return }
    operation += 1
  }
}

type Rewrite = overwritten | in_place | removed_first | moved_over

fn Rewrite.apply(self, path: Path, log: [u8]) {
  match self {
    :overwritten => io.open_to_write(path).resize(0)
    :in_place => {}
    :removed_first => io.remove(path)
    :moved_over => return io.save(path, log)
  }

  io.open_to_write(path).write_at(0, log)
}

type LogSize = Int where 1 <= it <= 1200

test "a log that's rewritten at any moment is named, or else is packed as one whole version" (
  rewrite: Rewrite,
  size: LogSize,
  extra: u8,
  depth: u8,
  is_near_start: Bool,
) with scenarios {
  set_time_limit(120s)
  path = each("night", "night/z.log")

  // Only one of the 256 bytes at either end is different, but all of those between them are.
  earlier = "a".repeat(size)
  var later =
    List.filled_by(size + Int(extra), i => u8(if 256 <= i < size - 256 { 'b' } else { 'a' }))
  later[if is_near_start { Int(depth) % size } else { size - 1 - Int(depth) % size }] = 'c'
  with_tool(
    () => at_each_moment(
      path,
      () => write_file("night/z.log", earlier),
      () => rewrite.apply("night/z.log", later),
      ended => if ended.exit_code == 0 {
        back = run_command("unpack packed").stdout
        expect back == earlier or back.bytes == later
      } else {
        expect ended.exit_code == 2 and ended.stderr.contains("night/z.log")
      },
    )
  )
}

test "a log that grows at any moment is packed as far as it went before, or after" with scenarios {
  path = each("night", "night/z.log")
  earlier = "a".repeat(each(0, 1, 256, 400, 512, 1000))
  with_tool(
    () => at_each_moment(
      path,
      () => write_file("night/z.log", earlier),
      () => io.open_to_write("night/z.log").add(sample),
      ended => {
        back = run_command("unpack packed").stdout
        expect ended == CommandResult {} and (back == earlier or back == earlier + sample)
      },
    )
  )
}

// Each of these holds its own name, so it can be known wherever it goes.
const busy_night: [Str] = ["a/1", "a/task/2", "b/3", "c/4", "top"]

fn write_busy_night() {
  for name in busy_night { write_file("night/{name}", "{name}\n") }
  main_host().run_function(() => io.make_folders("night/empty"))
}

fn logs_packed() -> List<Text> {
  run_command("unpack packed").stdout
    .lines()
    .map(line => "{line}")
    .filter(line => line != "new")
    .sorted()
}

test "what's moved at any moment is packed exactly once, or else is named" with scenarios {
  set_time_limit(120s)
  from = each("a/1", "a/task/2", "c/4", "top", "a/task", "b")
  to = each("moved", "a/moved", "c/moved", "empty/moved", "made/meanwhile/moved")
  leaves_new_log = each(false, true)
  with_tool(
    () => at_each_moment(
      "night",
      write_busy_night,
      () => {
        top = io.Folder.open_to_edit("night")
        if to.starts_with("made") { top.make_folders("made/meanwhile") }
        was_folder = top.stat(from)?.kind == :folder
        top.rename(from, to)

        // Its old name goes to a log if it was a folder's, and the other way round.
        if leaves_new_log and not was_folder { top.make_folders(from) }
        if leaves_new_log {
          top.save(if was_folder { from } else { "{from}/new" }, "new\n")
        }
      },
      ended => if ended.exit_code == 0 {
        expect logs_packed() == busy_night.map(name => "{name}")
      } else {
        expect ended.exit_code == 2 and ended.stderr.contains("night/{from}")
      },
    )
  )
}

test "a log that's made at any moment doesn't keep the others from being packed" with scenarios {
  folder = each("night", "night/a", "night/c", "night/empty", "night/made/meanwhile")
  with_tool(
    () => at_each_moment(
      "night",
      write_busy_night,
      () => {
        io.make_folders(system.any_path(folder))
        io.save(system.any_path("{folder}/new"), "new\n")
      },
      ended => expect ended == CommandResult {}
        and logs_packed() == busy_night.map(name => "{name}"),
    )
  )
}

const troubled_night: List<(Text, Text)> = [
  (
    "sh010/beauty.9.log",
    "frame 0009 started on node041\n\nERROR [texture] can't open wood.tx, ERROR code -13\n"
      + "no error after a retry\nframe 0009 done\n",
  ),
  (
    "sh010/beauty.10.log",
    "frame 0010 started on node007\r\n10%\r20%\rERROR [driver] disk full\r\nERROR out of mem",
  ),
  ("sh010/beauty.11.log", "ory is low on node112\n[texture] loaded *.tx\nERROR out of memory\n"),
  ("ERROR.log", "nothing went wrong\n"),
  ("empty.log", ""),
  ("win\\Zoë.log", "\n\n\n\n\n\n\n\n\n\n\n  ERROR in /proj/Zoë/a.ass  \n"),
]

const night_errors = """
  sh010/beauty.10.log:2:10%\r20%\rERROR [driver] disk full\r
  sh010/beauty.10.log:3:ERROR out of mem
  sh010/beauty.11.log:3:ERROR out of memory
  sh010/beauty.9.log:3:ERROR [texture] can't open wood.tx, ERROR code -13
  win\\x5cZoë.log:12:  ERROR in /proj/Zoë/a.ass\u{20}\u{20}

  """

test "a folder's lines are found under their own names and numbers" with scenarios {
  with_tool(() => {
    for (name, log) in troubled_night { write_file("night/{name}", log) }
    bytes = packed_night(each(1, 16, frame.max_block_size))
    expect run_command("search ERROR night.flog") == CommandResult { stdout: night_errors }
    expect run_command("search ERROR", input: bytes) == CommandResult { stdout: night_errors }
    expect run_command("search 'out of memory' night.flog")
      == CommandResult { stdout: "sh010/beauty.11.log:3:ERROR out of memory\n" }
    expect run_command("search '*.tx' night.flog")
      == CommandResult { stdout: "sh010/beauty.11.log:2:[texture] loaded *.tx\n" }
    expect run_command("search Error night.flog") == CommandResult {}
  })
}

test "a single log's lines have only numbers, and a text may start with a dash" with scenarios {
  log = "-13 at the start\nexit code 13\n\nexit code -13, and -13 again\nexit code -1\n3 retries\n"
    + "last -13"
  with_tool(() => {
    _ = packed(log, each(1, 16, frame.max_block_size))
    expect run_command("search -- -13 packed") == CommandResult {
      stdout: "1:-13 at the start\n4:exit code -13, and -13 again\n7:last -13\n",
    }

    for text in ["--help", "-h", "--", "-", "-o"] {
      expect run_command("search -- {text}", input: packed("none\na {text}\n", 60))
        == CommandResult { stdout: "2:a {text}\n" }
    }

    expect run_command("search -i packed").exit_code == 2
    expect run_command("search a", input: packed("", 60)) == CommandResult {}
  })
}

test "a text that's empty or holds a newline is refused, whatever the archive" with scenarios {
  text = each("", "done\n", "\n", "1 done\nframe")
  with_tool(() => {
    _ = packed(sample, 60)
    for archive in ["packed", "log", "missing", ""] {
      expect run_command("search '{text}' {archive}") == CommandResult {
        exit_code: 2,
        stderr: "farmlog: the text to search for can't be empty or hold a newline\n",
      }
    }
  })
}

test "any logs give what the model does, in blocks of any size" (picks: List<List<u8>>, size: u8)
    with scenarios {
  text = each("b", "aba")
  logs = picks.first_items(9).map(log => few_letters(log)) + [copy "aba".bytes]
  with_tool(() => {
    var expected = List<u8>()
    for i, log in logs {
      write_file("night/{i}", log)
      expected.extend(expected_lines("{i}:", log, text))
    }

    in_folder = run_command("search {text}", input: packed_night(1 + Int(size)))
    expect in_folder == CommandResult { stdout: expected.utf8_lossy() }

    joined = logs.flat_map(log => copy log)
    alone = run_command("search {text}", input: packed(joined, 1 + Int(size)))
    expect alone == CommandResult { stdout: expected_lines("", joined, text).utf8_lossy() }
  })
}
