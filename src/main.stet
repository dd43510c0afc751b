// The command line. It exits with 1 if an archive is refused, and with 2 for a wrong option or a
// file that can't be read or written.
import cli
import io
import system
import ./archive { NoSuchLog, NotAFolder }
import ./damage { Damage }
import ./farm
import ./frame
import ./hits { Wanted }
import ./input { Input }
import ./inventory { Inventory }
import ./logs { Logs }
import ./messages { Messages }
import ./origin { Origin, ordinary_file_at }
import ./output { leads_inside, with_output }
import ./restoring { with_new_folder }
import ./source
import ./stage { Taken }

// Packs a render farm's logs, and unpacks them byte for byte.
type Command =
  | pack(log: cli.File?, Pack)  // compress a log, a folder of logs or standard input
  | unpack(archive: cli.File?, Unpack)  // restore the logs in an archive, or in standard input
  | list(archive: cli.File?)  // print the sizes and names of the logs in a folder's archive
  // print the lines that hold the text, with their numbers
  | search(text: Text, archive: cli.File?)
  | report(archive: cli.File?, Report)  // check an archive, and show where its bytes went
  | simulate(Simulate)                  // write the log of a simulated farm

data Pack {
  out: cli.File?,  // save the archive here instead of printing it
  block_size: source.BlockLimit = frame.max_block_size,  // pack this much of the log at a time
}

data Unpack {
  out: cli.File?,      // save the log or the folder here instead of printing it
  only: cli.AnyText?,  // restore just this log from a folder's archive
}

data Report {
  top: Size = 10,  // how many of the costliest templates to list
}

data Simulate {
  out: cli.File?,           // save the log here instead of printing it
  size: Size = 50_000_000,  // how much to write
  seed: Int = 1,            // the same seed gives the same log
}

Command is cli.Cli
Pack is cli.Cli { out as "-o --out FILE", block_size as "--block-size BYTES" }
Unpack is cli.Cli { out as "-o --out FILE", only as "--only NAME" }
Report is cli.Cli { top as "--top N" }
Simulate is cli.Cli { out as "-o --out FILE", size as "--size BYTES" }

// The mistakes that a command line can make about its files and its text.
table Misuse      | message: LogLine {
  output_is_input | "the output would replace the input"
  output_inside   | "the output would be inside the folder, or replace one of its logs"
  prints_on_input | "the output would be printed onto the input"
  prints_inside   | "the output would be printed onto a log inside the folder"
  bad_text        | "the text to search for can't be empty or hold a newline"
}

// With no path, the output is printed.
fn refuse_replacing(input: Origin, output: Path?) {
  claim if succeeds and output is none { refuse_printing returned _ }

  path = output else return refuse_printing(input)
  if input is :folder(folder) {
    if leads_inside(path, folder) { fail Misuse.output_inside }
  } else if input.is_at(path) {
    fail Misuse.output_is_input
  }
}

fn refuse_printing(input: Origin) {
  if ordinary_file_at("/dev/stdout") is some(file) and input.has(file) {
    fail if input is :folder(_) { Misuse.prints_inside } else { Misuse.prints_on_input }
  }
}

// Opens the archive of a command that always prints.
fn open_to_print(file: cli.File?) -> Input {
  claim if succeeds { refuse_printing returned _ }

  packed = Input.open(file?.path())
  refuse_printing(packed.origin())
  packed
}

fn name_skipped(folder: Inventory, is_muted: Bool) {
  if is_muted and not folder.skipped.is_empty() { fail Misuse.prints_inside }
  for name in folder.skipped {
    Log.line("farmlog: skipped {name}, which isn't an ordinary file")
  }
}

fn run(command: Command, is_muted: Bool) {
  // A command that has an input asks about its output before it touches it.
  claim before with_output(path, input, _) {
    input is none or refuse_replacing(output: path) returned _
  }

  // So do those that can only print.
  claim before archive.select(_, _, selection) { selection is :only(_) or open_to_print returned _ }
  claim before archive.search(_, _) { open_to_print returned _ }
  claim before archive.survey(_, _) { open_to_print returned _ }

  match command {
    :pack(file, options) => {
      logs = Logs.open(file?.path())
      path = options.out?.path()
      refuse_replacing(logs.origin(), path)
      if logs is :folder(folder) { name_skipped(folder, is_muted) }
      with_output(path, logs.origin(), out => archive.pack(logs, out, options.block_size))
    }
    :unpack(file, options) => {
      packed = Input.open(file?.path())
      path = options.out?.path()
      if options.only is some(name) {
        refuse_replacing(packed.origin(), path)
        wanted = system.raw_name_bytes(name.text())
        return with_output(path, packed.origin(), out => archive.select(packed, out, :only(wanted)))
      }

      var unread = archive.Unread(packed)
      if path is some(new) and unread.is_of_folder() {
        return with_new_folder(new, packed.origin(), into => archive.restore(edit unread, into))
      }

      refuse_replacing(packed.origin(), path)
      with_output(path, packed.origin(), out => archive.unpack(edit unread, out))
    }
    :list(file) => archive.select(open_to_print(file), :stream(none), :list)
    :search(text, file) => {
      wanted = Wanted.of(system.raw_name_bytes(text)) else fail Misuse.bad_text
      archive.search(open_to_print(file), wanted)
    }
    :report(file, options) => archive.survey(open_to_print(file), options.top)
    :simulate(options) => {
      with_output(options.out?.path(), input: none, out => {
        out.write(add => farm.write_log(options.size, options.seed, add))
      })
    }
  }
}

fn messages_reach_input(command: Command) -> Bool {
  match command {
    :pack(some(file), _) => messages.reach_file(file.path()) or messages.reach_folder(file.path())
    :pack(file, _) | :unpack(file, _) | :list(file) | :search(_, file) | :report(file, _) =>
      messages.reach_file(file?.path())
    :simulate(_) => false
  }
}

fn main() -> u8 {
  command = cli.read<Command>("farmlog") catch e { return cli.report(e) }
  is_muted = messages_reach_input(command)
  with Log = Messages { is_muted } {
    run(command, is_muted) catch e {
      if is_muted { return 2 }  // Even the reason would be printed onto the input.
      return match e {
        Damage(damage) => io.report(1, "farmlog: {damage.message}")
        Misuse(misuse) => io.report(2, "farmlog: {misuse.message}")
        NotAFolder(_) => io.report(2, "farmlog: this is a single log's archive, and not a folder's")
        NoSuchLog(log) => io.report(2, "farmlog: the archive has no log named {log.name}")
        Taken(taken) => io.report(2, "farmlog: {taken.path} exists, and a restore won't replace it")
        io.Error(error) => io.report(2, "farmlog: {error}")
      }
    }
  }

  0
}
