// A log that changes during a pack is packed once, as one whole version, or else is named.
import io
import sim
import system
import server/scenarios { CommandResult, main_host, read_file_bytes, run_command, write_file }
import ../main { sample, with_tool }

// Packs `path` again and again, making `change` before each of its file operations in turn, and at
// last not at all. `check` is given the result, and a failure must have saved nothing.
fn at_each_moment(path: Str, prepare: fn(), change: concurrent fn(), check: fn(CommandResult)) {
  var operation = 1
  loop {
    main_host().run_function(() => {
      io.remove_tree("night")
      io.remove("packed")
    })

    prepare()
    (ended, changed) = sim.pause_at_file_operation(
      operation,
      1m,
      () => run_command("pack {path} -o packed --block-size 300"),
      _ => main_host().run_function(() => change()),
    )

    expect (read_file_bytes("packed") is none) == (ended.exit_code != 0)
    check(ended)
    if changed is none { return }
    operation += 1
  }
}

type Rewrite = overwritten | in_place | removed_first | moved_over

fn Rewrite.apply(self, path: Path, log: [u8]) {
  match self {
    :overwritten => io.open_to_write(path).resize(0)
    :in_place => {}
    :removed_first => io.remove(path)
    :moved_over => return io.save(path, log)
  }

  io.open_to_write(path).write_at(0, log)
}

type LogSize = Int where 1 <= it <= 1200

// Each of these holds its own name, so it can be known wherever it goes.
const busy_night: [Str] = ["a/1", "a/task/2", "b/3", "c/4", "top"]

fn write_busy_night() {
  for name in busy_night { write_file("night/{name}", "{name}\n") }
  main_host().run_function(() => io.make_folders("night/empty"))
}

fn logs_packed() -> List<Text> {
  run_command("unpack packed").stdout
    .lines()
    .map(line => "{line}")
    .filter(line => line != "new")
    .sorted()
}

test "a log that's rewritten at any moment is named, or else is packed as one whole version" (
  rewrite: Rewrite,
  size: LogSize,
  extra: u8,
  depth: u8,
  is_near_start: Bool,
) with scenarios {
  set_time_limit(120s)
  path = each("night", "night/z.log")

  // Only one of the 256 bytes at either end is different, but all of those between them are.
  earlier = "a".repeat(size)
  var later =
    List.filled_by(size + Int(extra), i => u8(if 256 <= i < size - 256 { 'b' } else { 'a' }))
  later[if is_near_start { Int(depth) % size } else { size - 1 - Int(depth) % size }] = 'c'
  with_tool(
    () => at_each_moment(
      path,
      () => write_file("night/z.log", earlier),
      () => rewrite.apply("night/z.log", later),
      ended => if ended.exit_code == 0 {
        back = run_command("unpack packed").stdout
        expect back == earlier or back.bytes == later
      } else {
        expect ended.exit_code == 2 and ended.stderr.contains("night/z.log")
      },
    )
  )
}

test "a log that grows at any moment is packed as far as it went before, or after" with scenarios {
  path = each("night", "night/z.log")
  earlier = "a".repeat(each(0, 1, 256, 400, 512, 1000))
  with_tool(
    () => at_each_moment(
      path,
      () => write_file("night/z.log", earlier),
      () => io.open_to_write("night/z.log").add(sample),
      ended => {
        back = run_command("unpack packed").stdout
        expect ended == CommandResult {} and (back == earlier or back == earlier + sample)
      },
    )
  )
}

test "what's moved at any moment is packed exactly once, or else is named" with scenarios {
  set_time_limit(120s)
  from = each("a/1", "a/task/2", "c/4", "top", "a/task", "b")
  to = each("moved", "a/moved", "c/moved", "empty/moved", "made/meanwhile/moved")
  leaves_new_log = each(false, true)
  with_tool(
    () => at_each_moment(
      "night",
      write_busy_night,
      () => {
        top = io.Folder.open_to_edit("night")
        if to.starts_with("made") { top.make_folders("made/meanwhile") }
        was_folder = top.stat(from)?.kind == :folder
        top.rename(from, to)

        // Its old name goes to a log if it was a folder's, and the other way round.
        if leaves_new_log and not was_folder { top.make_folders(from) }
        if leaves_new_log {
          top.save(if was_folder { from } else { "{from}/new" }, "new\n")
        }
      },
      ended => if ended.exit_code == 0 {
        expect logs_packed() == busy_night.map(name => "{name}")
      } else {
        expect ended.exit_code == 2 and ended.stderr.contains("night/{from}")
      },
    )
  )
}

test "a log that's made at any moment doesn't keep the others from being packed" with scenarios {
  folder = each("night", "night/a", "night/c", "night/empty", "night/made/meanwhile")
  with_tool(
    () => at_each_moment(
      "night",
      write_busy_night,
      () => {
        io.make_folders(system.any_path(folder))
        io.save(system.any_path("{folder}/new"), "new\n")
      },
      ended => expect ended == CommandResult {}
        and logs_packed() == busy_night.map(name => "{name}"),
    )
  )
}
