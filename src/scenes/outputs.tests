// Where an output may go. It never replaces the input, and a restore replaces nothing.
import file_details
import io
import server/scenarios {
  CommandResult, main_host, read_file, read_file_bytes, run_command, write_file,
}
import ../main {
  inside, logs_in, packed, packed_night, refusal, sample, set_mode, unfinished_files, with_night,
  with_tool, would_replace,
}

test "neither command replaces its input, under any of its names" with scenarios {
  command = each("pack", "unpack")
  names = ["night", "./night", "symbolic", "hard"]
  from = names[each(0..4)]
  to = names[each(0..4)]
  with_tool(() => {
    bytes = packed(sample, 60)
    write_file("night", bytes)
    main_host().run_function(() => {
      file_details.make_symlink("night", "symbolic")
      file_details.make_hard_link("night", "hard")
    })

    expect run_command("{command} {from} -o {to}") == would_replace
    expect main_host().run_function(() => io.read("night") == bytes and io.read("hard") == bytes)
  })
}

test "an archive is only replaced by a command that succeeds, and doesn't read it" with scenarios {
  first = """
    2027-01-06T22:14:07Z node041 INFO render: frame 1001 done in 41.20s
    2027-01-06T22:14:09Z node007 WARN  license: 003 seats left\r
    no last newline
    """
  second = "2027-01-07T01:00:00Z node112 INFO render: frame 1002 done in 39.75s\n"
  with_tool(() => {
    write_file("night.log", first)
    expect run_command("pack night.log -o ./night.log") == would_replace
    expect run_command("pack night.log -o night.flog") == CommandResult {}
    expect run_command("unpack night.flog -o night.flog") == would_replace
    expect run_command("unpack ./night.flog -o night.flog") == would_replace
    expect run_command("unpack night.flog") == CommandResult { stdout: first }
    expect run_command("pack -o night.flog", input: second) == CommandResult {}
    expect run_command("unpack -o night.flog", input: concat(["FLOG", [u8(3)]]))
      == refusal(:truncated)
    expect run_command("unpack night.flog") == CommandResult { stdout: second }
  })
}

test "an output that leads inside the folder is refused, by any route" with scenarios {
  folder = each("night", "tonight/")
  outputs = [
    "night", "night/", "night/new", "night/sh010.log", "night/sh010/new", "night/missing/new",
    "other/../night/new", "tonight/new", "shot/new", "shot/../new", "to_log", "to_new", "hard",
  ]

  output = outputs[each(0..13)]
  with_night(() => {
    bytes = packed_night()
    main_host().run_function(() => {
      io.make_folders("other")
      file_details.make_symlink("night", "tonight")
      file_details.make_symlink("night/sh010", "shot")
      file_details.make_symlink("night/sh010.log", "to_log")
      file_details.make_symlink("night/new", "to_new")
      file_details.make_hard_link("night/sh010.log", "hard")
    })

    expect run_command("pack {folder} -o {output}") == inside
    expect packed_night() == bytes
  })
}

test "an output that only seems to be inside the folder is saved" with scenarios {
  output = each("night2", "night/../new", "night/sh010/../../new")
  with_night(() => {
    expect run_command("pack night -o {output}") == CommandResult {}
  })
}

test "a restore replaces nothing, not even its archive" with scenarios {
  output = each("log", "night", "empty", "empty/", "dangling", "night.flog", ".", "/dev/null")
  with_night(() => {
    bytes = packed_night()
    main_host().run_function(() => {
      io.make_folders("empty")
      file_details.make_symlink("new", "dangling")
    })

    refused = run_command("unpack night.flog -o {output}")
    expect refused.exit_code == 2 and refused.stderr.contains("exists")
    expect read_file_bytes("night.flog") == bytes and logs_in("empty").is_empty()
    expect not main_host().run_function(() => io.exists("new")) and unfinished_files().is_empty()
  })
}

test "a name that was meant as a folder or a device isn't made into a file" with scenarios {
  name = each("new/", "/dev/nul")
  with_tool(() => {
    expect run_command("pack log -o {name}").exit_code == 2
    expect read_file(name.trim_suffix("/")) is none
  })
}

test "any output can be made where one may write and search, and a refusal says where"
    with scenarios {
  command = each(
    "pack log",
    "pack night",
    "unpack packed",
    "unpack night.flog --only .queue",
    "unpack night.flog",
    "simulate --size 9",
  )
  mode = 0o100 * each(0..8)
  name = "n".repeat(each(1, 255))  // The long one gets another hidden name.
  with_night(() => {
    _ = (packed(sample, 60), packed_night())
    main_host().run_function(() => file_details.make_folder("drop", mode))
    ended = run_command("{command} -o drop/{name}")
    if mode & 0o300 == 0o300 {
      expect ended == CommandResult {}
    } else {
      expect ended.exit_code == 2 and ended.stderr.contains("drop")
    }

    set_mode("drop", 0o700)
    made = main_host().run_function(() => io.list_names("drop"))
    expect made == if ended.exit_code == 0 { [name].list() } else { [] }
    if command == "unpack night.flog" and ended.exit_code == 0 {
      expect logs_in("drop/{name}") == logs_in("night")
    }
  })
}
