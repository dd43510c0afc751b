// A command that's interrupted leaves nothing unfinished, and no part that passes for the whole.
import io
import unix { SignalKind }
import server/scenarios {
  CommandResult, main_host, read_file_bytes, run_command, start_command, write_file,
}
import ../main {
  logs_in, packed, packed_night, sample, set_mode, unfinished_files, unpack_to_file, with_night,
  with_tool,
}

const stop_signals: [SignalKind] = [:int, :term, :hup]

test "Ctrl-C leaves no hidden file" with scenarios {
  with_tool(() => {
    process = start_command("pack -o packed")
    process.type_text(sample)
    expect process.wait_for_exit(1s) is none
    process.signal(:int)
    expect process.wait_for_exit(5s) == 130 and unfinished_files().is_empty()
  })
}

test "a signal at any moment leaves the old output or the whole new one, and no more" (moment: u8)
    with scenarios {
  command = each("pack log --block-size 20", "unpack packed", "simulate --size 300")
  signal = stop_signals[each(0..3)]
  had_output = each(true, false)
  with_tool(() => {
    _ = packed(sample, 20)
    set_mode("log", 0o640)
    expect run_command("{command} -o whole") == CommandResult {}
    if had_output { write_file("night", "an older one") }
    earlier = read_file_bytes("night")

    process = start_command("{command} -o night")
    if process.wait_for_exit(100us * Int(moment)) is none {
      was_saved = read_file_bytes("night") != earlier
      process.signal(signal)
      exit_code = process.wait_for_exit(5s)

      // A signal is too late if it comes after the last check, which follows the save.
      expect exit_code == Int(signal.exit_code()) or (was_saved and exit_code == 0)
      expect process.stderr() == ""
    }

    left = read_file_bytes("night")
    expect left == earlier or left == read_file_bytes("whole")
    expect unfinished_files().is_empty()
  })
}

// Ctrl-C also ends the program that feeds a pipe, so the input may seem to have ended.
test "part of a pipe isn't saved or printed as the whole" (place: u8) with scenarios {
  command = each("pack --block-size 20", "unpack")
  destination = each("", "-o night")
  signal = stop_signals[each(0..3)]
  pipe_closes = each(true, false)
  with_tool(() => {
    bytes = packed(sample, 20)
    process = start_command("{command} {destination}")
    process.type_bytes(bytes[..Int(place) % (bytes.size + 1)])
    expect process.wait_for_exit(1s) is none
    process.signal(signal)
    if pipe_closes { process.close_input() }
    expect process.wait_for_exit(5s) == Int(signal.exit_code()) and process.stderr() == ""
    expect read_file_bytes("night") is none and unfinished_files().is_empty()
    expect unpack_to_file(process.stdout_bytes()).exit_code == 1
  })
}

test "a signal at any moment leaves a whole folder or none, and no more" (moment: u8)
    with scenarios {
  command = each("pack night", "unpack night.flog", "unpack night.flog --only sh010.log")
  signal = stop_signals[each(0..3)]
  with_night(() => {
    _ = packed_night()
    expect run_command("{command} -o whole") == CommandResult {}
    process = start_command("{command} -o new")
    if process.wait_for_exit(400us * Int(moment)) is none {
      was_saved = main_host().run_function(() => io.exists("new"))
      process.signal(signal)
      exit_code = process.wait_for_exit(5s)
      expect exit_code == Int(signal.exit_code()) or (was_saved and exit_code == 0)
      expect process.stderr() == ""
    }

    match main_host().run_function(() => io.stat("new")?.kind) {
      some(:folder) => expect logs_in("new") == logs_in("night")
      some(_) => expect read_file_bytes("new") == read_file_bytes("whole")
      none => {}
    }

    expect unfinished_files().is_empty()
  })
}

test "part of a pipe isn't restored as a folder" (place: u16) with scenarios {
  pipe_closes = each(true, false)
  with_night(() => {
    bytes = packed_night(20)
    process = start_command("unpack -o new")
    process.type_bytes(bytes[..Int(place) % (bytes.size + 1)])
    expect process.wait_for_exit(1s) is none
    process.signal(:int)
    if pipe_closes { process.close_input() }
    expect process.wait_for_exit(5s) == 130 and process.stderr() == ""
    expect not main_host().run_function(() => io.exists("new")) and unfinished_files().is_empty()
  })
}

test "a signal ends a search that's waiting, and leaves no temporary file" with scenarios {
  signal = stop_signals[each(0..3)]
  with_tool(() => {
    bytes = packed(sample, 20)
    main_host().run_function(() => io.make_folders("/tmp"))
    process = start_command("search done")
    process.type_bytes(bytes[..bytes.size - 1])
    expect process.wait_for_exit(1s) is none
    process.signal(signal)
    expect process.wait_for_exit(5s) == Int(signal.exit_code()) and process.stderr() == ""
    expect main_host().run_function(() => io.list_names("/tmp")).is_empty()
  })
}
