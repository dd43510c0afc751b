// The command line. It exits with 1 if an archive is refused, and with 2 for a wrong option or a
// file that can't be read or written.
import cli
import io
import system
import ./archive { NotAFolder }
import ./commands/list
import ./commands/pack
import ./commands/report
import ./commands/search
import ./commands/unpack { NoSuchLog }
import ./damage { Damage }
import ./farm
import ./frame
import ./hits { Wanted }
import ./input { Input }
import ./logs { Logs }
import ./output { with_output }
import ./protection { Clash, Silence, check_output, refuse_printing_onto }
import ./source
import ./stage { Taken }
import ./unpacking { Unpackers }

// Packs a render farm's logs, and unpacks them byte for byte.
type Command =
  | pack(log: cli.File?, Pack)  // compress a log, a folder of logs or standard input
  | unpack(archive: cli.File?, Unpack)  // restore the logs in an archive, or in standard input
  | list(archive: cli.File?)  // print the sizes and names of the logs in a folder's archive
  // print the lines that hold the text, with their numbers
  | search(text: Text, archive: cli.File?)
  | report(archive: cli.File?, Report)  // check an archive, and show where its bytes went
  | simulate(Simulate)                  // write the log of a simulated farm

data Pack {
  out: cli.File?,  // save the archive here instead of printing it
  block_size: source.BlockLimit = frame.max_block_size,  // pack this much of the log at a time
}

data Unpack {
  out: cli.File?,      // save the log or the folder here instead of printing it
  only: cli.AnyText?,  // restore just this log from a folder's archive
}

data Report {
  top: Size = 10,  // how many of the costliest templates to list
}

data Simulate {
  out: cli.File?,           // save the log here instead of printing it
  size: Size = 50_000_000,  // how much to write
  seed: Int = 1,            // the same seed gives the same log
}

Command is cli.Cli
Pack is cli.Cli { out as "-o --out FILE", block_size as "--block-size BYTES" }
Unpack is cli.Cli { out as "-o --out FILE", only as "--only NAME" }
Report is cli.Cli { top as "--top N" }
Simulate is cli.Cli { out as "-o --out FILE", size as "--size BYTES" }

// The text to search for is empty or holds a newline.
data BadText {}

// Opens the archive of a command that always prints.
fn open_to_print(file: cli.File?) -> Input {
  claim if succeeds { refuse_printing_onto returned _ }

  packed = Input.open(file?.path())
  refuse_printing_onto(packed.origin())
  packed
}

// `warn` is given each message that doesn't end the command.
fn run<E>(command: Command, warn: fn(LogLine) fails E) {
  // A command that has an input asks about its output before it touches it.
  claim before with_output(path, input, _) {
    input is none or check_output(output: path) returned _
  }

  // So do those that can only print.
  claim before list.print(_) { open_to_print returned _ }
  claim before search.print(_, _) { open_to_print returned _ }
  claim before report.print(_, _) { open_to_print returned _ }

  with Unpackers = unpacking.trays() {
    match command {
      :pack(file, options) => {
        logs = Logs.open(file?.path())
        path = options.out?.path()
        check_output(logs.origin(), path)
        if logs is :folder(folder) {
          for name in folder.skipped {
            warn("farmlog: skipped {name}, which isn't an ordinary file")
          }
        }

        with_output(path, logs.origin(), out => pack.write(logs, out, options.block_size))
      }
      :unpack(file, options) => {
        packed = Input.open(file?.path())
        path = options.out?.path()
        name = options.only else return unpack.all(packed, path)
        unpack.only(packed, system.raw_name_bytes(name.text()), path)
      }
      :list(file) => list.print(open_to_print(file))
      :search(text, file) => {
        wanted = Wanted.of(system.raw_name_bytes(text)) else fail BadText {}
        search.print(open_to_print(file), wanted)
      }
      :report(file, options) => report.print(open_to_print(file), options.top)
      :simulate(options) => {
        with_output(options.out?.path(), input: none, out => {
          out.write(add => farm.write_log(options.size, options.seed, add))
        })
      }
    }
  }
}

fn messages_reach_input(command: Command) -> Bool {
  match command {
    :pack(file, _) => protection.messages_reach(file?.path(), reads_folders: true)
    :unpack(file, _) | :list(file) | :search(_, file) | :report(file, _) =>
      protection.messages_reach(file?.path(), reads_folders: false)
    :simulate(_) => false
  }
}

// Any message would be printed onto the input, so a command that has one to give just exits with 2.
fn run_in_silence(command: Command) -> u8 {
  with Log = Silence {} {
    run(command, warn: _ => fail Clash.prints_inside) catch _ { return 2 }
  }

  0
}

fn main() -> u8 {
  command = cli.read<Command>("farmlog") catch e { return cli.report(e) }
  if messages_reach_input(command) { return run_in_silence(command) }
  run(command, warn: message => Log.line(message)) catch e {
    return match e {
      Damage(damage) => io.report(1, "farmlog: {damage.message}")
      Clash(clash) => io.report(2, "farmlog: {clash.message}")
      BadText(_) => io.report(2, "farmlog: the text to search for can't be empty or hold a newline")
      NotAFolder(_) => io.report(2, "farmlog: this is a single log's archive, and not a folder's")
      NoSuchLog(log) => io.report(2, "farmlog: the archive has no log named {log.name}")
      Taken(taken) => io.report(2, "farmlog: {taken.path} exists, and a restore won't replace it")
      io.Error(error) => io.report(2, "farmlog: {error}")
    }
  }

  0
}
