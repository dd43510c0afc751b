// A search prints just the lines that hold the text, under their own names and numbers.
import server/scenarios { CommandResult, run_command, write_file }
import ../frame
import ../main { packed, packed_night, sample, with_tool }
import ../search_model { expected_lines, few_letters }

const troubled_night: List<(Text, Text)> = [
  (
    "sh010/beauty.9.log",
    "frame 0009 started on node041\n\nERROR [texture] can't open wood.tx, ERROR code -13\n"
      + "no error after a retry\nframe 0009 done\n",
  ),
  (
    "sh010/beauty.10.log",
    "frame 0010 started on node007\r\n10%\r20%\rERROR [driver] disk full\r\nERROR out of mem",
  ),
  ("sh010/beauty.11.log", "ory is low on node112\n[texture] loaded *.tx\nERROR out of memory\n"),
  ("ERROR.log", "nothing went wrong\n"),
  ("empty.log", ""),
  ("win\\Zoë.log", "\n\n\n\n\n\n\n\n\n\n\n  ERROR in /proj/Zoë/a.ass  \n"),
]

const night_errors = """
  sh010/beauty.10.log:2:10%\r20%\rERROR [driver] disk full\r
  sh010/beauty.10.log:3:ERROR out of mem
  sh010/beauty.11.log:3:ERROR out of memory
  sh010/beauty.9.log:3:ERROR [texture] can't open wood.tx, ERROR code -13
  win\\x5cZoë.log:12:  ERROR in /proj/Zoë/a.ass\u{20}\u{20}

  """

test "a folder's lines are found under their own names and numbers" with scenarios {
  with_tool(() => {
    for (name, log) in troubled_night { write_file("night/{name}", log) }
    bytes = packed_night(each(1, 16, frame.max_block_size))
    expect run_command("search ERROR night.flog") == CommandResult { stdout: night_errors }
    expect run_command("search ERROR", input: bytes) == CommandResult { stdout: night_errors }
    expect run_command("search 'out of memory' night.flog")
      == CommandResult { stdout: "sh010/beauty.11.log:3:ERROR out of memory\n" }
    expect run_command("search '*.tx' night.flog")
      == CommandResult { stdout: "sh010/beauty.11.log:2:[texture] loaded *.tx\n" }
    expect run_command("search Error night.flog") == CommandResult {}
  })
}

test "a single log's lines have only numbers, and a text may start with a dash" with scenarios {
  log = "-13 at the start\nexit code 13\n\nexit code -13, and -13 again\nexit code -1\n3 retries\n"
    + "last -13"
  with_tool(() => {
    _ = packed(log, each(1, 16, frame.max_block_size))
    expect run_command("search -- -13 packed") == CommandResult {
      stdout: "1:-13 at the start\n4:exit code -13, and -13 again\n7:last -13\n",
    }

    for text in ["--help", "-h", "--", "-", "-o"] {
      expect run_command("search -- {text}", input: packed("none\na {text}\n", 60))
        == CommandResult { stdout: "2:a {text}\n" }
    }

    expect run_command("search -i packed").exit_code == 2
    expect run_command("search a", input: packed("", 60)) == CommandResult {}
  })
}

test "a text that's empty or holds a newline is refused, whatever the archive" with scenarios {
  text = each("", "done\n", "\n", "1 done\nframe")
  with_tool(() => {
    _ = packed(sample, 60)
    for archive in ["packed", "log", "missing", ""] {
      expect run_command("search '{text}' {archive}") == CommandResult {
        exit_code: 2,
        stderr: "farmlog: the text to search for can't be empty or hold a newline\n",
      }
    }
  })
}

test "any logs give what the model does, in blocks of any size" (picks: List<List<u8>>, size: u8)
    with scenarios {
  text = each("b", "aba")
  logs = picks.first_items(9).map(log => few_letters(log)) + [copy "aba".bytes]
  with_tool(() => {
    var expected = List<u8>()
    for i, log in logs {
      write_file("night/{i}", log)
      expected.extend(expected_lines("{i}:", log, text))
    }

    in_folder = run_command("search {text}", input: packed_night(1 + Int(size)))
    expect in_folder == CommandResult { stdout: expected.utf8_lossy() }

    joined = logs.flat_map(log => copy log)
    alone = run_command("search {text}", input: packed(joined, 1 + Int(size)))
    expect alone == CommandResult { stdout: expected_lines("", joined, text).utf8_lossy() }
  })
}
