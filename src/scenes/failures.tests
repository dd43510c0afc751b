// A command that fails, or runs beside another, leaves each file as it was or whole.
import server/scenarios {
  CommandResult, check_all_or_nothing, check_concurrent, read_file, run_command, write_file,
}
import ../main { forged, packed, packed_night, refusal, sample, with_tool, would_replace }

fn with_small_night(scene: fn()) {
  with_tool(() => {
    write_file("night/a/b", "one\n")
    write_file("night/c", "two\n")
    _ = packed_night()
    scene()
  })
}

test "a command that fails leaves the files as they were" with scenarios {
  with_tool(() => {
    write_file("kept", "precious")
    expect run_command("unpack log -o kept") == refusal(:not_an_archive)
    expect run_command("pack missing -o kept")
      == CommandResult { exit_code: 2, stderr: "farmlog: \"missing\": no such file or folder\n" }
    expect run_command("pack kept -o ./kept") == would_replace
    expect run_command("pack log -o kept --block-size 0").exit_code == 2
    expect read_file("kept") == "precious"
  })
}

test "whatever fails, the archive is the old one or the new one" with scenarios {
  with_tool(() => {
    _ = packed("an older log\n", 60)
    check_all_or_nothing("pack log -o packed", reads: ["unpack packed"])
  })
}

test "whatever fails, an unpacked file is the old one or the new one" with scenarios {
  with_tool(() => {
    _ = packed(sample, 20)
    write_file("restored", "an older log\n")
    check_all_or_nothing("unpack packed -o restored", reads: ["pack restored"])
  })
}

test "two commands at once act as if one ran after the other" with scenarios {
  other = each("pack -o packed", "unpack packed")
  with_tool(() => {
    _ = packed("an older log\n", 60)
    check_concurrent("pack log -o packed", other, reads: ["unpack packed"])
  })
}

test "whatever fails, a folder's archive is the old one or the new one" with scenarios {
  with_small_night(() => {
    write_file("night/d", "three\n")
    check_all_or_nothing("pack night -o night.flog", reads: ["unpack night.flog"])
  })
}

test "whatever fails, a restored folder is whole or isn't there" with scenarios {
  with_small_night(() => check_all_or_nothing("unpack night.flog -o new", reads: ["pack new"]))
}

test "of two restores at once, one makes the folder and the other is refused" with scenarios {
  with_small_night(() => {
    write_file("other.flog", forged(["0 2 c\u{0}\n0 1 e\u{0}\n", "xyz"]))
    check_concurrent(
      "unpack night.flog -o new",
      "unpack other.flog -o new",
      reads: ["pack new"],
      busy: [".partial-tree-of-new"],
    )
  })
}
