// These helpers run the real main on a simulated machine. The tests in scenes/ share them, with a
// file for each topic. Only the tests of the command line itself are here.
import crc
import file_details
import io
import server/scenarios {
  CommandResult, main_host, read_file, read_file_bytes, run_command, write_file,
}

pub const sample =
  "frame 1 done\nframe 2 done\nframe 3 done\nframe 4 done\nframe 5 done\nframe 6 don"

// Runs the scene on a machine that has `sample` in a file named log.
pub fn with_tool(scene: fn()) {
  scenarios.run(main, autostart: false, files: [("log", sample)], scene)
}

// This also leaves the archive in a file named packed.
pub fn packed(log: [u8], block_size: Int) -> List<u8> {
  expect run_command("pack -o packed --block-size {block_size}", input: log) == CommandResult {}
  read_file_bytes("packed") else panic("pack succeeded")
}

pub fn unpack_to_file(bytes: [u8]) -> CommandResult {
  run_command("unpack -o restored", input: bytes)
}

// A folder's logs, in the order of their names.
pub const night: List<(Text, Text)> = [
  (".queue", "2 jobs waiting\n"),
  ("Zoë's test.log", ""),
  ("sh010-fx/smoke.9.log", "00:00:02  90MB | frame 0009 started on node112\n"),
  ("sh010.log", "job sh010 submitted with 2 frames\n"),
  (
    "sh010/beauty.10.log",
    "00:00:01  86MB | frame 0010 started on node007\r\n00:01:40 998MB | ERROR  out of mem",
  ),
  (
    "sh010/beauty.9.log",
    "00:00:01  84MB | frame 0009 started on node041\n00:04:12 912MB | frame 0009 done in 251.20s\n",
  ),
  ("win\\node3.log", "no last newline"),
]

pub const night_joined = night.map(((_, log)) => copy log).join("")

pub const night_listed = """
  15 .queue
  0 Zoë's test.log
  47 sh010-fx/smoke.9.log
  34 sh010.log
  82 sh010/beauty.10.log
  91 sh010/beauty.9.log
  15 win\\x5cnode3.log

  """

// Runs the scene on a machine that also has those logs in a folder named night.
pub fn with_night(scene: fn()) {
  with_tool(() => {
    for (name, log) in night { write_file("night/{name}", log) }
    scene()
  })
}

pub fn packed_night(block_size: Int = 64) -> List<u8> {
  expect run_command("pack night -o night.flog --block-size {block_size}") == CommandResult {}
  read_file_bytes("night.flog") else panic("pack succeeded")
}

pub fn refusal(damage: Damage) -> CommandResult {
  CommandResult { exit_code: 1, stderr: "farmlog: {damage.message}\n" }
}

pub const would_replace = CommandResult {
  exit_code: 2,
  stderr: "farmlog: the output would replace the input\n",
}

pub const inside = CommandResult {
  exit_code: 2,
  stderr: "farmlog: the output would be inside the folder, or replace one of its logs\n",
}

// Splits an archive into its signature, which ends with a byte for the version, and its frames.
pub fn parts_of(bytes: [u8]) -> List<List<u8>> {
  signature_size = 1 + if bytes.starts_with("FLOGDIR") { "FLOGDIR".size } else { "FLOG".size }
  var parts = [copy bytes[..signature_size]].list(), rest = bytes[signature_size..]
  while not rest.is_empty() {
    size = frame.measure(rest)
    parts.push(rest[..size])
    rest = rest[size..]
  }

  parts
}

// Makes a folder's archive of these blocks, with every checksum right.
pub fn forged(blocks: [Text]) -> List<u8> {
  var bytes = concat(["FLOGDIR", [u8(3)]]), log_checksum = u32(258)
  for block in blocks + [""] {
    log_checksum = crc.crc32c(log_checksum, block)
    bytes.extend(frame.write(frame.Frame {
      log_size: block.size,
      log_checksum,
      packed: block.bytes,
    }))
  }

  bytes
}

pub fn set_mode(path: Path, mode: Int) {
  main_host().run_function(() => file_details.chmod(path, mode))
}

// Whatever a command is still writing, or has left behind, has a hidden name.
pub fn unfinished_files() -> List<Text> {
  main_host().run_function(() => io.list_names(".")).filter(name => name.starts_with("."))
}

// Each file below the folder, with its bytes.
pub fn logs_in(folder: Path) -> List<(Text, List<u8>)> {
  main_host().run_function(() => {
    top = io.Folder.open_to_read(folder)
    files = top.walk(enter: _ => true).filter(entry => entry.stat.kind is not :folder)
    files.map(file => (copy file.name, top.read(file.name)))
  })
}

test "a block may be as large as 4 MiB, and no larger" with scenarios {
  with_tool(() => {
    write_file("task.log", "frame 1 done\n")
    expect run_command("pack task.log -o task.flog --block-size 4194304") == CommandResult {}
    saved = read_file_bytes("task.flog")
    refused = run_command("pack -o task.flog --block-size 4194305", input: "another log\n")
    expect refused.exit_code == 2 and refused.stdout == "" and refused.stderr.contains("block-size")
    expect read_file_bytes("task.flog") == saved
  })
}

test "a simulated log is printed or saved" with scenarios {
  with_tool(() => {
    printed = run_command("simulate --size 300 --seed 7").stdout
    expect printed.size == 300 and printed.starts_with("2027-01-05T18:00:00.")
    expect run_command("simulate --size 19 --seed 7")
      == CommandResult { stdout: "2027-01-05T18:00:00" }
    expect run_command("simulate --size 300 --seed 7 -o night") == CommandResult {}
    expect read_file("night") == printed
  })
}
