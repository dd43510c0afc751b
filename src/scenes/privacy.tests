// A new output is no more open than its input, even while it's being written.
import file_details
import io
import server/scenarios { CommandResult, main_host, run_command, start_command }
import ../main {
  packed, packed_night, sample, set_mode, unfinished_files, unpack_to_file, with_night, with_tool,
  would_replace,
}

const own_group = 0
const other_group = 7

fn mode_of(path: Path) -> Int? {
  main_host().run_function(() => file_details.metadata(path, follow: true)?.mode)
}

// Runs a command, and returns each permission that its unfinished file was seen to have.
fn mode_while_running(command: Str) -> Int {
  process = start_command(command)
  var seen = 0
  while process.wait_for_exit(100us) is none {
    for name in unfinished_files() { seen |= mode_of("./{name}") else 0 }
  }

  expect process.exit_code() == 0 and seen != 0
  seen
}

// A slow model of a new file's mode, a permission at a time. The group or others only get what the
// input gave them, or if the output's group is another, what it gave to both.
fn expected_mode(input_mode: Int, umask: Int, has_same_group: Bool) -> Int {
  var mode = 0o666 & ~umask
  for others_bit in [2, 4] {
    group_bit = 8 * others_bit
    for bit in [group_bit, others_bit] {
      needed = if has_same_group { bit } else { group_bit + others_bit }
      if input_mode & needed != needed { mode &= ~bit }
    }
  }

  mode
}

fn check_new_mode(input_mode: Int, umask: Int, group: Int, expected: Int) {
  command = each("pack log", "pack log --block-size 20", "unpack packed")
  with_tool(() => {
    _ = packed(sample, 60)
    main_host().edit_disk(disk => { disk.default_umask = umask })
    for name in ["log", "packed"] {
      main_host().run_function(() => file_details.chown("./{name}", user: none, group: group))
      set_mode("./{name}", input_mode)
    }

    expect mode_while_running("{command} -o new") & ~expected == 0
    expect mode_of("new") == expected and unfinished_files().is_empty()
  })
}

test "a private log gets a private archive, and is restored as one" with scenarios {
  with_tool(() => {
    set_mode("log", 0o600)
    expect run_command("pack log -o packed") == CommandResult {} and mode_of("packed") == 0o600
    expect run_command("unpack packed -o restored") == CommandResult {}
    expect mode_of("restored") == 0o600
  })
}

test "a new output withholds what its input does, finished or not" (bits: u8) with scenarios {
  umask = each(0, 0o022, 0o077)
  group = each(own_group, other_group)
  input_mode = 0o400 | Int(bits)
  check_new_mode(input_mode, umask, group, expected_mode(input_mode, umask, group == own_group))
}

test "common modes and umasks give a new output just what its input allows" with scenarios {
  (input_mode, umask, group, expected) = each(
    (0o600, 0o022, own_group, 0o600),
    (0o640, 0o022, own_group, 0o640),
    (0o444, 0o022, own_group, 0o644),
    (0o666, 0o022, own_group, 0o644),
    (0o755, 0o022, own_group, 0o644),
    (0o644, 0o077, own_group, 0o600),
    (0o640, 0o022, other_group, 0o600),
    (0o644, 0o022, other_group, 0o644),
  )

  expect expected_mode(input_mode, umask, group == own_group) == expected
  check_new_mode(input_mode, umask, group, expected)
}

test "an old output keeps its mode, and one with no file for input has the usual" with scenarios {
  with_tool(() => {
    bytes = packed(sample, 60)
    expect unpack_to_file(bytes) == CommandResult {}
    expect run_command("simulate --size 9 -o night") == CommandResult {}
    expect mode_of("packed") == 0o644 and mode_of("restored") == 0o644 and mode_of("night") == 0o644

    set_mode("log", 0o600)
    set_mode("packed", 0o664)
    expect run_command("pack log -o packed") == CommandResult {} and mode_of("packed") == 0o664
    set_mode("restored", 0o600)
    expect run_command("unpack packed -o restored") == CommandResult {}
    expect mode_of("restored") == 0o600
  })
}

test "a folder's archive is as private as each of its logs and folders" (bits: u8) with scenarios {
  (path, is_folder) =
    each(("", true), ("sh010", true), ("empty", true), ("sh010/beauty.9.log", false))
  group = each(own_group, other_group)
  mode = 0o700 | Int(bits)
  var given = mode
  if is_folder and mode & 0o010 == 0 { given &= ~0o070 }
  if is_folder and mode & 0o001 == 0 { given &= ~0o007 }
  expected = expected_mode(given, 0o022, group == own_group)
  with_night(() => {
    main_host().run_function(() => {
      io.make_folders("night/empty")
      file_details.set_metadata(io.Folder.open_to_edit("night"), path, mode: mode, group: group)
    })

    expect mode_while_running("pack night -o new") & ~expected == 0
    expect mode_of("new") == expected
  })
}

test "one log is saved as a single one is" with scenarios {
  with_night(() => {
    _ = packed_night()
    set_mode("night.flog", 0o640)
    expect mode_while_running("unpack night.flog --only .queue -o new") == 0o640
    expect run_command("unpack night.flog --only .queue -o night.flog") == would_replace
  })
}

test "a restored folder is as private as its archive, finished or not" (bits: u8) with scenarios {
  umask = each(0, 0o022, 0o033, 0o044, 0o177)
  group = each(own_group, other_group)
  log_mode = expected_mode(0o400 | Int(bits), umask, group == own_group)
  var folder_mode = log_mode
  for read_bit in [0o400, 0o040, 0o004] {
    if log_mode & read_bit != 0 { folder_mode |= read_bit >> 2 }
  }

  with_night(() => {
    _ = packed_night()
    main_host().run_function(() => file_details.chown("night.flog", user: none, group: group))
    set_mode("night.flog", 0o400 | Int(bits))
    main_host().edit_disk(disk => { disk.default_umask = umask })
    expect mode_while_running("unpack night.flog -o new") & 0o077 == 0
    expect mode_of("new") == folder_mode and mode_of("new/sh010") == folder_mode
    expect mode_of("new/.queue") == log_mode and mode_of("new/sh010/beauty.9.log") == log_mode
  })
}
