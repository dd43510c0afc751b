// A folder's logs are packed, listed and restored, each with its own name and bytes.
import file_details
import io
import shlex
import system
import server/scenarios {
  CommandResult, main_host, read_file, read_file_bytes, run_command, write_file,
}
import ../frame
import ../main {
  inside, logs_in, night, night_joined, night_listed, packed, packed_night, parts_of, refusal,
  sample, unfinished_files, with_night, with_tool,
}

// Some of these sort before a slash, and one is a name that std keeps for itself.
const name_parts: [Str] = ["a", "a-", "a.b", "a0", "...", " ", "\n", "\\", ".partial-tree-of-new"]

test "a folder's logs are printed in order, in blocks of any size" (size: u8) with scenarios {
  with_night(() => {
    bytes = packed_night(1 + Int(size))
    expect run_command("unpack night.flog") == CommandResult { stdout: night_joined }
    expect run_command("unpack", input: bytes) == CommandResult { stdout: night_joined }
  })
}

test "a folder's logs are packed into the blocks that they would be if joined" (size: u8)
    with scenarios {
  with_night(() => {
    apart = parts_of(packed_night(1 + Int(size)))[2..]
    joined = parts_of(packed(night_joined, 1 + Int(size)))[1..]
    expect apart.map(part => frame.read(part).packed) == joined.map(part => frame.read(part).packed)
  })
}

test "links in a folder are skipped and named, but the folder may be one" with scenarios {
  with_night(() => {
    bytes = packed_night()
    main_host().run_function(() => {
      file_details.make_symlink("../../log", "night/sh010/link")
      file_details.make_symlink("night", "tonight")
      io.make_folders("night/empty")
    })

    expect run_command("pack tonight -o again --block-size 64") == CommandResult {
      stderr: "farmlog: skipped tonight/sh010/link, which isn't an ordinary file\n",
    }

    expect read_file_bytes("again") == bytes
  })
}

test "a log or folder that can't be read is named, and nothing is saved" with scenarios {
  name = each("night/sh010.log", "night/sh010")
  with_night(() => {
    main_host().run_function(() => file_details.chmod(system.any_path(name), 0o300))
    expect run_command("pack night -o packed")
      == CommandResult { exit_code: 2, stderr: "farmlog: \"{name}\": access is denied\n" }
    expect read_file("packed") is none and unfinished_files().is_empty()
  })
}

test "a folder's logs are listed, and each can be had alone" with scenarios {
  with_night(() => {
    bytes = packed_night(each(7, 64, 1000))
    expect run_command("list night.flog") == CommandResult { stdout: night_listed }
    expect run_command("list", input: bytes) == CommandResult { stdout: night_listed }
    for (name, log) in night {
      only = shlex.join(["--only", name])
      expect run_command("unpack {only}", input: bytes) == CommandResult { stdout: log }
      expect run_command("unpack night.flog {only} -o one") == CommandResult {}
      expect read_file("one") == log
    }
  })
}

test "a name that no log has exactly is named, and nothing is saved" with scenarios {
  name = each("sh010", "beauty.9.log", "./sh010.log", "sh010.lo", "-x")
  with_night(() => {
    _ = packed_night()
    refused = run_command("unpack night.flog --only {name} -o log")
    expect refused.exit_code == 2 and refused.stderr.contains(name) and read_file("log") == sample
    expect run_command(`unpack night.flog --only 'win\x5cnode3.log'`).exit_code == 2
  })
}

test "a single log's archive has no list and no names" with scenarios {
  command = each("list", "unpack --only log", "unpack --only log -o new")
  with_tool(() => {
    refused = run_command(command, input: packed(each("", sample), 60))
    expect refused.exit_code == 2 and refused.stderr.contains("single") and refused.stdout == ""
    expect run_command(command, input: sample) == refusal(:not_an_archive)
    expect read_file("new") is none
  })
}

test "a folder is restored only to a free name, and the copy can be packed again" with scenarios {
  with_night(() => {
    _ = packed_night()
    expect run_command("unpack night.flog -o back") == CommandResult {}
    expect logs_in("back") == logs_in("night") and unfinished_files().is_empty()
    again = run_command("unpack night.flog -o back")
    expect again.exit_code == 2 and again.stdout == "" and again.stderr.contains("exists")
    expect run_command("pack back -o night/../back/sh010/again.flog") == inside
    expect run_command("pack back -o back.flog") == CommandResult {}
    expect run_command("unpack back.flog") == CommandResult { stdout: night_joined }
  })
}

test "any folder comes back, with its times" (logs: List<(List<u8>, u8, List<u8>, i32)>, size: u8)
    with scenarios {
  with_tool(() => {
    var times = Map<Text, Int>()
    main_host().run_function(() => {
      top = io.Folder.open_or_create("night")
      for (steps, byte, log, seconds) in logs.first_items(12) {
        folders = steps.first_items(3).map(step => name_parts[Int(step) % name_parts.size])
        if not folders.is_empty() { top.make_folders(folders.join("/")) }
        last = system.decode_file_name(['a', if byte is 0 | '/' { '_' } else { byte }, 'z'])
        name = folders.map(folder => "{folder}/").join("") + last
        top.save(name, log)
        file_details.set_metadata(top, name, modified: system.FileTime.from_seconds(seconds, 7))
        times[name] = seconds
      }
    })

    bytes = packed_night(1 + Int(size))
    expect run_command("unpack -o new", input: bytes) == CommandResult {}
    expect logs_in("new") == logs_in("night")
    for name, seconds in times {
      found = main_host().run_function(() => io.Folder.open_to_read("new").stat(name))
      expect found?.modified == system.FileTime.from_seconds(seconds)
    }

    expect run_command("pack new -o again --block-size {1 + Int(size)}") == CommandResult {}
    expect read_file_bytes("again") == bytes
  })
}

test "logs that are alike are each kept, and are restored beside others" with scenarios {
  (first, second) = ("attempt 1: ok\n", "attempt 2: started, ERROR out of memory\n")
  with_tool(() => {
    for name in ["night/active/t.log", "night/done/t.log"] { write_file(name, second) }
    for name in ["night/z.log", "drop/earlier.log"] { write_file(name, first) }
    write_file("night/done/empty.log", "")
    expect run_command("list", input: packed_night(16))
      == CommandResult { stdout: "40 active/t.log\n0 done/empty.log\n40 done/t.log\n14 z.log\n" }
    expect run_command("unpack night.flog -o drop/back") == CommandResult {}
    expect run_command("pack drop -o drop.flog") == CommandResult {}
    expect run_command("search attempt drop.flog") == CommandResult {
      stdout: "back/active/t.log:1:{second}back/done/t.log:1:{second}back/z.log:1:{first}"
        + "earlier.log:1:{first}",
    }
  })
}
