# farmlog

farmlog is a command that compresses a render farm's logs, and restores them byte for byte. A farm
says the same few hundred things all night, so farmlog learns those messages and stores only what
varies in them. A 50 MB log from its simulated farm packs into 2.8 MB, where gzip takes 10.0 MB and
xz 5.8 MB. You can list and search an archive without restoring it.

## Getting started
Build the program in this folder with `stet build -o farmlog`, and put it on your PATH. Then run
these commands in an empty folder. They make a folder of two logs, and pack, list, search and
restore it.

```sh
mkdir -p night/sh010
farmlog simulate --size 2000000 -o night/farm.log
printf 'frame 9 started\nERROR wood.tx is missing\n' > night/sh010/beauty.9.log

farmlog pack night -o night.flog
farmlog list night.flog
farmlog search wood.tx night.flog
farmlog unpack night.flog -o back
diff -r night back
```

`list` prints each log's size and name, and `search` prints each line that it finds after its log's
name and its number. `diff` prints nothing, because the restored folder is the same.

```text
2000000 farm.log
41 sh010/beauty.9.log
sh010/beauty.9.log:2:ERROR wood.tx is missing
```

## The commands
| Command | What it does |
|-|-|
| `pack [LOG or FOLDER]` | It packs one log, or all of a folder's logs with their names and times. |
| `unpack [ARCHIVE]` | It restores the log or the folder. `--only NAME` takes one log out of a folder. |
| `list [ARCHIVE]` | It lists the logs in a folder's archive. |
| `search TEXT [ARCHIVE]` | It prints the lines that hold the text, byte for byte. A text that starts with a dash goes after `--`. |
| `report [ARCHIVE]` | It checks the archive, and shows which kinds of value and which messages its bytes went on. |
| `simulate` | It writes the log of a simulated farm. |

With no file, a command reads standard input. It prints its result, unless you give `pack`, `unpack`
or `simulate` a name to save it as with `-o`. `farmlog COMMAND --help` lists the other options.

A command exits with 1 if an archive is refused as damaged, and with 2 for a wrong option or a file
that can't be read or written. A search that finds nothing exits with 0.

A command never writes to its own input, makes a new output as private as that input, and leaves
nothing unfinished if you interrupt it. The limits of all that are at the end of this page.
[NOTES.md](NOTES.md) has the exact rules, and [src/README.md](src/README.md) is a guide to the code.

## What is proved, and what is only tested
A log is packed in blocks of up to 4 MiB. A large, regular block goes to the fast *bulk* method, and
any other to the slower *adaptive* method. Most of the proofs are about one block at a time. Passing
blocks between the cores, keeping them in order, and what is really read, written or printed are
only tested. The numbers below are those of the rules in NOTES.md.

**Every byte comes back (rules 1 and 2).**
- `pack` unpacks each block on every run, and compares it with the original. It reads back a
  folder's list too. If either differed, it would stop with exit code 101 and save nothing to `-o`.
  That it never has to stop is only tested.
- Given that check, it's proved that a finished block unpacks to the bytes that went in, whatever
  was packed or unpacked before it. It gets the checksum that `unpack` will look for, and is never
  larger than the original, apart from its 20-byte header.
- It's proved that a file is cut into blocks with no gap or overlap. Cutting up a pipe or a folder's
  logs is only tested.
- It's proved that the plain reader of numbers and timestamps only accepts what it would write again
  exactly, and that the adaptive method's differences give back the same numbers. The bulk method's
  faster readers and writers are only tested against the plain ones.
- It's only tested that whole logs and folders come back, with odd spacing, leading zeros, oversized
  numbers, junk or no last newline, and that archives from each of the format's three versions do.

**Damage is refused (rule 3).**
- It's proved that a block is read exactly when it's whole, its sizes are possible and its checksums
  match. One that's cut short, or has any one byte changed, is refused. So is one that doesn't match
  the checksum of the log so far once it's unpacked. Checksums catch accidents, and not forgery.
- Refusing an archive that's cut between blocks, or has one lost, repeated or moved, is only tested.

**No archive crashes or hangs the command (rule 4).**
- It's proved that no bytes can crash the reading of a block's header. None can crash or hang the
  reading of a folder's list, the decoding of a stream of numbers or text, or the rebuilding of a
  bulk block's lines. These proofs don't limit time or memory. In bulk they also leave out the
  stack, but streams nest at most four deep.
- The code that joins those steps is only tested, on forged archives. So are rebuilding an adaptive
  block's lines, the report and restoring a folder.

**Memory is bounded (rule 5).**
- It's proved that a report keeps at most 20,000 templates, and that at most 16 blocks are worked on
  at once. That leaves out `unpack` to a file, and says nothing about bytes of memory.
- It's only tested that buffers don't grow, and that a command stops reading while nobody takes its
  output. slow/memory.sh, which is run by hand, fails if 10 GB of log takes over 1.5 times the
  memory of 500 MB.

**A new output is no more open than its input (rule 9).**
- It's proved that the mode that's chosen gives the group and others no right that the input
  withheld, and takes no other right away. A folder's archive gets a right only if every log and
  folder gives it, and a folder gives nothing to those who can't search it. A restored folder gives
  its group and others what its logs do, plus search for whoever may read.
- Finding the inputs' modes and groups, and making the output with the chosen mode, are only tested.

**The input is never written to (rule 10).**
- It's proved that `list`, `search` and `report` check where they're printing before they start. So
  does any other command that says it has an input, before it prints or saves a file.
- It's only tested that `pack` and `unpack` always say so, that the check recognizes the input or a
  place inside the folder, and that messages are kept off the input.

**A restore stays inside its folder (rule 12).**
- It's proved that no name that's accepted is repeated, or has a zero byte or an empty, `.` or `..`
  part. It's also proved that the new folder only gets its name after a wait for the disk.
- It's only tested that every log is written at its name before that wait, that nothing is replaced,
  and that a name is refused if it's both a log's and a folder's.

**A search finds just the right lines (rule 13).**
- In a run of whole lines from one block of one log, it's proved that every line that holds the text
  is found, and no other. Each comes whole, once, in order and with the right number within that
  run. No bytes can crash or hang that step.
- The first and last line of each log and block, numbering across blocks and the logs' names are
  only tested, against a slow model. So is the temporary file for a very long line.

**The other rules are only tested.**
- A failure, a kill, a power cut or a signal leaves the old output or the whole new one (rules 6
  and 11).
- The report's parts add up to the size of the archive (rule 7).
- How a log begins, values that hold still and a few huge numbers make little difference to its
  archive's size (rule 8).
- A log that's rewritten or moved during a pack is packed once and whole, or else is named (rule
  14).
- The archive is the same from a file or a pipe, and on any number of cores.

## Speed and memory
These were measured by hand, with 2 GB from the simulated farm, on four cores with AVX-512. With
only AVX2, the program is about a fifth slower.

| Job | Time | Memory |
|-|-|-|
| `pack` from a file to a file | 1.1 s | 53 MB |
| `unpack` to a file | 0.8 s | 47 MB |
| `unpack` to /dev/null | 0.35 s | 53 MB |

A search for a rare message takes about as long as `unpack` to /dev/null, and one that prints every
line about seven times as long. From a pipe, `pack` took 76 MB for 10 GB. A cached folder of 20,000
logs (185 MB) took 0.4 s and 72 MB to pack, and 0.8 s to restore.

## Limits
### Size and speed
*The first release* is the first version of farmlog, which had only the adaptive method. It took
about seven times as long, but some logs suit it well, so it's the yardstick for size. Logs with
slow counters and clocks, unusual starts, names that stay the same or a few huge numbers should pack
into at most 1.25 times what it made of them, plus 1,000 bytes. That's measured and not guaranteed.
- Many such logs are packed by both methods, and so is any whose archive is over a third names.
  That's as slow as the first release, and takes up to about 140 MB on four cores, or 300 MB if the
  lines have only four bytes. Free text and the first release's archives are that slow too.
- The worst of a dozen awkward 40 MB inputs took 2.5 s, and 170 MB for each core.
- Logs that aren't mostly numbers in fixed messages gain less. A package manager's came out 10%
  larger than with xz.
- A value in a message has one format in each block. If its numbers change format partway, and vary
  on both sides, those on one side are kept literally. Numbers that come only in the first or last
  sixteenth or so of a message's lines may be kept as names.
- Short names that are mostly new can cost more than in the first release. Of 1,096 generated logs,
  four took up to 1.29 times as much, and new ids on every line have taken 2.2 times.
- A count that starts again every 10 to 20 lines, and is shared by messages that come in no order,
  has taken 1.6 times as much.

### Permissions
- Only the input's mode and group count, and not a folder that hides it. Its access control list
  (ACL) isn't read or copied, so a user whom only that shuts out may be let in. If it has one, its
  group's bits are really the list's mask, and the output's group may get those.
- A default ACL on the output's folder takes the umask's place, and those whom it names get up to
  what the output's group does. So 600 stays private, but 640 may let them in. A disk that ignores
  modes, such as FAT, gives its own.
- An output that already exists keeps its permissions, however open they are. So does a file that
  the shell made, as with `> night.flog`.

### Pipes and redirections
- A pipe's source and destination can't be known. So the output gets the usual mode, it may replace
  or be added to that source, and no change to the source is noticed. If only the program that feeds
  `pack` is stopped, the log seems to have ended.
- With `> FILE`, the shell has emptied the file before the command starts.
- Without /proc, a file behind standard output or standard error isn't recognized, and redirected
  input that has been partly read, or is open for writing too, counts as a pipe. Even with /proc, a
  change to such input is only noticed if you may open the file yourself.
- Printing to a file whose whole path is over 4,095 bytes is refused. Messages do go to such a file,
  even if it's the input.
- Help, the message for a wrong option and that of a crash go wherever they were sent.

### Kills and power cuts
- Only SIGINT, SIGTERM and SIGHUP are cleaned up after. Any other signal, a crash or a power cut may
  leave a hidden `.NAME.….saving~` until NAME is next saved, or a private `.partial-tree-of-NAME`
  until that folder is next restored. A search that's killed as it starts may leave an empty
  `.farmlog-line.….saving~`.
- If a restored folder's own name is over 238 bytes, the hidden one is `.NAME….saving~`, has to be
  removed by hand, and can't be made without /proc.
- A disk that hangs can hold up an interruption for more than five seconds. So can a restore's wait
  for the disk, which may include what other programs have written to it.
- A folder that you may write to but not list can't be synced. So on some disks, a power cut just
  after an output is saved there may undo it.

### Folders
- An archive is as large as its logs joined, plus their list. The list took 4 to 10 bytes a log with
  names that follow a pattern, and 24 with a random UUID in each. Each log also adds about 500 bytes
  to `pack`'s memory.
- Only names, bytes and times are kept. Hard links come back as separate files, and a disk that
  can't store a time keeps the nearest one that it can.
- A log's whole name has to fit in 4 MiB. Restoring slows with the square of the depth, so 8,000
  folders inside one another took 3 s, and a forged archive of 100,000 would take many minutes. It
  can be interrupted.

### Logs that change during a pack
A log that only grows is packed as far as it went when it was first opened. If one is rewritten,
`pack` names it and exits with 2, and can be run again. One that's moved within the folder is packed
once, under either name, or is refused in the same way.
- A rewrite can look like growth. `pack` compares the log's first and last 256 bytes, as it first
  found them, with what's there once it has read the log. If they're the same, it may store the new
  log cut to the old one's size, or a mixture of the two. So any rewrite of an empty log looks like
  growth.
- A log that's rewritten after it has been read is kept as it was before. So is one that's replaced
  while it's being read, if the old one still has a name somewhere.
- `pack` looks through a folder twice before it packs anything. A log whose path changes during both
  looks may be left out, and moving a folder above it counts as a change.
- A log that's made meanwhile doesn't make `pack` fail, but may be left out. If it's found, it
  counts like any other, so it's refused if it's then moved, removed, rewritten or given another
  mode.
- No change is noticed in a file of /proc or /sys.

### Searching very long lines
- A line may be of any length. If the text hasn't come in its first 4 MiB or so, the line's start
  waits in a private, nameless file in $TMPDIR, or else /tmp, which needs room for the longest such
  line. If that folder is kept in memory, point TMPDIR at a disk.
- Every search tries to make that file. If it can't be made or written, the search only fails, with
  exit code 2, when it has to print such a line. Just which lines of 4 to 8 MiB count depends on the
  block size.
