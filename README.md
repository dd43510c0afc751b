# farmlog

Packs a render farm's logs, and unpacks them byte for byte. It learns the templates of the messages,
and codes each variable slot by its type. Build it with `stet build -o farmlog`.

    ./farmlog simulate -o night.log            # 50 MB from a simulated farm
    ./farmlog pack night.log -o night.flog
    ./farmlog unpack night.flog | cmp - night.log
    ./farmlog report night.flog --top 3

A folder of logs goes into one archive, which keeps each log's name and time:

    ./farmlog pack night -o night.flog
    ./farmlog list night.flog                  # each log's size and name
    ./farmlog unpack night.flog --only sh010/beauty.9.log
    ./farmlog unpack night.flog -o back        # a new folder

`search` prints the lines that hold some text, byte for byte, without restoring anything:

    ./farmlog search ERROR night.flog          # sh010/beauty.9.log:3:ERROR out of memory
    ./farmlog search -- -13 task.flog          # a single log has no name: 4:exit code -13

With no file, a command reads standard input, and with no `-o`, it prints. It exits with 1 if an
archive is refused, and with 2 for a wrong option or a file that can't be read or written. A search
that finds nothing exits with 0. The report checks the whole archive, and shows where its bytes went:

    50,000,000 bytes of log in 2,762,551 (18.1 to 1)

      bytes  share    count  bits each  part
    521,480  18.9%  539,745        7.7  timestamps
    331,827  12.0%  730,296        3.6  counters
    783,352  28.4%  851,282        7.4  other numbers
    552,354  20.0%  674,958        6.5  names and paths
     69,426   2.5%   14,892       37.3  dictionary entries
    192,000   7.0%   37,001       41.5  text values
        793   0.0%       64       99.1  literal values
     34,378   1.2%    1,301      211.4  templates
    267,823   9.7%  503,776        4.3  order of lines
      8,735   0.3%      136      513.8  leftover lines
        383   0.0%       13      235.7  headers and checksums

      bytes  share    lines  bits each  template
    411,644  14.9%  100,699       32.7  *Z #* * INFO render: frame * bucket */240 done in *s
    250,830   9.1%   44,189       45.4  *Z #* * INFO render: frame * *% complete, * rays/pixel, *MB in use
    214,439   7.8%   38,998       44.0  *Z #* * DEBUG agent: heartbeat load=* temp=*C free=*MB

For that log, gzip takes 10.0 MB and xz 5.8 MB. On four cores with AVX-512, 2 GB from the farm took:

| | Time | Memory |
|-|-|-|
| `pack` from a file to a file | 1.1 s | 53 MB |
| `unpack` to a file, where writing it is the limit | 0.8 s | 47 MB |
| `unpack` to /dev/null | 0.35 s | 53 MB |

From a pipe, `pack` took 76 MB for 10 GB. A folder of 20,000 logs (185 MB) that the system had cached
took 0.4 s and 72 MB to pack, and 0.8 s to restore. Each log adds about 500 bytes to `pack`'s memory.

On another machine, searching those 2 GB for a rare message took 0.55 s, as `unpack` to /dev/null
did there. Unpacking into a pipe took 1.2 s, and a search that printed every line 3.8 s.

With only AVX2 it's about a fifth slower. Free text and first-version archives take about seven times
as long. The worst of a dozen 40 MB inputs that were made to be awkward took 2.5 s, and 170 MB for
each core. Logs that aren't mostly numbers in fixed messages gain less: a package manager's came out
10% larger than with xz.

## Limits on size
Logs with slow counters and clocks, unusual starts, names that stay the same or a few numbers of any
size among small ones should pack into at most 1.25 times what the first release made of them, plus
1,000 bytes. Most come out far smaller. That's measured and not guaranteed, and these limits remain:
- Many such logs are packed twice, as described below. That takes about as long as the first release
  did, which is some seven times the farm's time, and up to about 140 MB on four cores. Piped in,
  a log in the style of Blender's Cycles peaked at 88 MB after 100 MB, 120 MB after 5 GB and 137 MB
  from 20 to 50 GB. With lines of only four bytes, it took 280 to 300 MB, from 200 MB to 5 GB.
  A log whose archive is over a third names is packed twice too, even if that gains nothing.
- A slot has one format in each block. If its numbers change format partway, and vary on both sides,
  those on one side are kept literally. Numbers that come only in the last or first sixteenth or so
  of a message's lines may be kept as names. The first release did much the same.
- Short names that are mostly new, such as an id for every line or two, can cost more than in the
  first release. Of 1,096 generated logs, four such were over the limit, at up to 1.29 times. New ids
  on every line have cost 2.2 times the first release's size.
- A count that starts again every 10 to 20 lines, and is shared by messages that come in no order, has
  cost 1.6 times.

## Limits on `-o`
`-o` makes a new file as private as its input, never replaces that input, and leaves nothing behind
at SIGINT, SIGTERM or SIGHUP. NOTES.md has the rules, and these limits remain:
- Only the input's mode and group count. Its access control list (ACL) isn't read or copied, so a
  user whom only that shuts out may be let in. If it has one, its group's bits are really the list's
  mask, and the output's group may get those. A folder that hides the input doesn't count either.
- A default ACL on the output's folder takes the umask's place, and those whom it names get up to
  what the output's group does. So 600 stays private, but 640 may let them in. A disk that ignores
  modes, such as FAT, gives its own.
- An output that already exists keeps its permissions, however open they are. So does a file that
  the shell made, as with `> night.flog`.
- A pipe's source can't be known. Its output gets the usual mode and may replace that source, and if
  only the program that feeds `pack` is stopped, the log seems to have ended.
- If redirected input has been partly read, or is open for writing too, it's recognized through
  /dev/stdin. Where that's missing, as with no /proc, it counts as a pipe.
- SIGKILL, any signal but those three, a crash or a power cut may leave a hidden `.NAME.….saving~`,
  until NAME is next saved. A disk that hangs in a write or a sync can hold up an interruption for
  more than five seconds.

## Limits on printing
A command never prints onto the file that it's reading, or onto a log in the folder that it's packing.
That goes for its messages too, so with `2>&1` it may exit with 2 and say nothing. These limits remain:
- With `> FILE`, the shell has emptied the file before the command starts.
- A pipe's source and destination can't be known, as in `cat q.log | farmlog pack >> q.log`.
- The file is recognized through /dev/stdout and /dev/stderr. Where those are missing, as with no
  /proc, it isn't. Printing to a file whose whole path is over 4,095 bytes is refused.
- Help, the message for a wrong option and that of a crash go wherever they were sent.

## Limits on folders
- An archive is as large as its logs joined, plus their list. That took 4 to 10 bytes a log with
  names that follow a pattern, and 24 with a random UUID in each.
- Only names, bytes and times are kept. Hard links come back as separate files, and a disk that can't
  store a time keeps the nearest one that it can.
- A log's whole name has to fit in a block, which is 4 MiB. Restoring slows with the square of the
  depth: 8,000 folders inside one another took 3 s, and a forged archive of 100,000 would take many
  minutes. It can be interrupted.
- A restore builds the folder inside a private `.partial-tree-of-NEW`. SIGKILL or a power cut may
  leave that, until NEW is next restored. If NEW's own name is over 238 bytes, the hidden one is
  `.NEW….saving~`, has to be removed by hand, and can't be made without /proc.
- A restore waits for the disk before NEW appears, which may include what other programs have written
  to it. An interruption waits for that too.
- A folder that you may write to but not list can't be synced. So on some disks, a power cut just after
  a restore there may undo it, as it may any other `-o`.

## Limits on logs that change
If a log is rewritten while `pack` runs, `pack` names it and exits with 2, and can be run again. One
that's moved within the folder is packed once, or is refused in the same way. A log that only grows is
packed as far as it went when it was first opened. These limits remain:
- A rewrite can look like growth. `pack` goes by the first and last 256 bytes of the log as it first
  found it, and looks at them again once it has read the log. If they're the same then, it may store
  the new log cut to the old one's size, or a mixture of the two. So any rewrite of an empty log looks
  like growth.
- A log that's rewritten after it has been read is kept as it was before. So is one that's replaced
  while it's being read, if the old one still has a name somewhere.
- `pack` looks through a folder twice before it packs anything. A log whose path changes during both
  looks may be left out, and moving a folder above it counts as a change.
- A log that's made meanwhile may be left out. If `pack` does find it, it counts like any other, so
  it's refused if it's then moved, removed, rewritten or given another mode.
- Nothing is noticed behind a pipe, or in a file of /proc or /sys. Redirected input that has been
  partly read, or is open for writing too, counts as a pipe unless there's a /proc and you may open
  the file yourself.

## Limits on searching
- A line may be of any length. If the text hasn't come in its first 4 MiB or so, the line's start
  waits in a temporary file in $TMPDIR, or else /tmp, which needs room for the longest such line. If
  that folder is kept in memory, point TMPDIR at a disk.
- If that file can't be made or written, a search only fails, with exit code 2, when it has to print
  such a line. Just which lines of 4 to 8 MiB count depends on the block size.
- Every search makes that file, which is private and has no name. SIGKILL or a power cut in the
  moment that it's made may leave an empty `.farmlog-line.….saving~`.

## How it works
A log is cut into blocks of up to 4 MiB, and up to eight are packed at once. A block is packed in
*bulk*, a column at a time, if it has at least 512 KiB and is mostly templates. Any other goes to the
*adaptive* method, which is much slower, but needs no tables. If what bulk made of a block suggests
that the adaptive method may do much better, the block is packed both ways, and the smaller is kept
(`is_in_doubt` in block.stet). In two rare cases it's only kept if it's far smaller (`is_suspect`).
The files in src/ are:

| Files | Job |
|-|-|
| tokens, templates, fields | Split lines into tokens, cluster similar lines, and group their slots |
| formats, proofs/formats | Read and write numbers and timestamps, exactly or not at all |
| bulk/sorting | Guess each line's template from a hash, so that few lines have to be split |
| bulk/matching, digits, names | Read one slot of many lines at once, into a table or a dictionary |
| bulk/table, rendering | Hold those columns, and rebuild the log from them |
| bulk/layout, codings, order | Turn the table into streams, with differences for timestamps and counters |
| bulk/streams, texts, huffman, bits | Write the streams, with LZ77 for text, runs for values that hold still, and Huffman codes |
| slots, numbers, prediction, columns | The adaptive method's streams, a value at a time |
| layout, byte_coder, entropy | Write those, with LZ77 for text and a range coder for everything |
| block, frame, archive, checksum, versions | Choose a method or store the block, and add the checksums |
| source, crew | Cut the log into blocks, and spread them over the cores |
| snapshot, single | Notice that a log has been rewritten, in a folder or alone |
| input, output, modes, interruption | Open the input, and save the output with its mode, or remove it at a signal |
| messages | Keep messages off the input |
| inventory, descent | Find the logs below a folder, and reach them at any depth |
| listing, splitting | Write and check the list of logs, and split the blocks into logs again |
| restoring, stage | Write a new folder in a hidden one, and move it into place |
| hits, searching, spool | Find the lines that hold a text, follow them across blocks, and keep a long one on disk |
| costs, report | Account for the bytes |
| farm, chatter.txt | Simulate the farm |

A folder's logs are joined in the order of their names and packed as one log would be, after a block
that lists them. If the list is longer than a block, they go in several batches.

The format is described at the tops of archive.stet, frame.stet, block.stet, listing.stet,
splitting.stet and both layout.stet files.

## What's proved
The rules are those of NOTES.md. Only a part of each is proved, mostly for one block at a time.
Passing blocks between the cores, keeping them in order, and what's really read from the disk, written
to it or printed are only tested.

**Every byte comes back (rule 1).**
- Any block that `pack` finishes unpacks to the bytes that went in, whatever was packed or unpacked
  before it (`comes_back` in block.stet). That's because `pack` checks each block on every run, and
  stops if it differs. That it never has to stop is only tested.
- Each block gets the checksum that `unpack` will look for, and is never larger than the original,
  apart from its 20-byte header.
- A file is cut into blocks with no gap or overlap, from its first byte to its last. Cutting up
  a pipe or a folder's logs is only tested, as is unpacking an earlier release's archives.
- That the bytes that went in are one version of your log is only tested.

**No value is tidied (rule 2).**
- The plain reader of numbers and timestamps only accepts one that would be written again exactly.
- In the adaptive method, a number that's stored as a difference comes back the same.
- The bulk method's faster readers and writers aren't proved. If they changed a value, the check on
  each block would stop `pack`.

**Damage is refused (rule 3).**
- A block is read from an archive exactly when it's whole, its sizes are possible and its checksums
  match. One that's cut short, or has any one byte changed, is refused.
- Once it's unpacked, it's refused unless it matches the checksum of the log so far.
- Refusing an archive that's cut between blocks, or has one lost, repeated or moved, is only tested.

**No archive crashes or hangs the command (rule 4).**
- No bytes can crash the reading of a block's header. None can crash or hang the reading of a folder's
  list, the decoding of a stream of numbers or text, or the rebuilding of a bulk block's lines.
- The code that joins those steps is only tested, and so are rebuilding an adaptive block's lines, the
  report and restoring a folder.
- The proofs don't limit time or memory. In bulk they also leave out the stack, but streams nest at
  most four deep.

**Memory is bounded (rule 5).** At most 16 blocks are being worked on at once, and a report keeps at
most 20,000 templates. The first isn't proved for `unpack` to a file, and nothing is proved about
bytes of memory.

**A new output is no more open than its input (rule 9).**
- The mode that's chosen gives the group and others no right that the input's mode withheld, and takes
  no other right away.
- A folder's archive gets a right only if every log and folder gives it. A folder gives nothing to
  those who can't search it.
- A restored folder gives its group and others what its logs do, plus search for whoever may read.
- Finding the inputs' modes and groups, and making the output with the chosen mode, are only tested.

**The input isn't replaced or printed onto (rule 10).** A command that says it has an input
checks its output file, or where it's printing, before starting on it. `list`, `search` and `report`
always check. That `pack` and `unpack` always say so, that the check recognizes the input or a place
inside the folder, and that messages are kept off the input, are only tested.

**A restore stays inside its folder (rule 12).**
- No name that's accepted from an archive has a zero byte or an empty, `.` or `..` part, and none is
  repeated.
- Refusing a name that's both a log's and a folder's, writing each log at its name and replacing
  nothing are only tested.
- The new folder only gets its name after a wait for the disk. That all its logs were written before
  that wait is only tested.

**A search finds just the right lines (rule 13).**
- In a run of whole lines from one block of one log, every line that holds the text is found, and no
  other. Each comes whole, once, in order and with the right number within that run. No bytes can
  crash or hang that step.
- The first and last line of each log and each block, numbering the lines across blocks, and the logs'
  names are only tested.

## What's checked on every run
- `pack` decodes each block that it compresses, and compares it with the original before writing it.
  If they ever differed, it would stop with exit code 101, and save nothing to `-o`.
- `pack` also reads back each batch of a folder's list, and stops in the same way if it differs.
- `unpack`, `list`, `search` and `report` check each block's size, and a CRC of the whole log so far,
  before they use the block. CRCs catch accidents, and not forgery.

## What's only tested
- Whole logs come back, with odd spacing, leading zeros, oversized numbers, junk or no last newline.
- So do archives that were kept from each of the format's three versions. Each version has one of
  several blocks, the first has one with long streams, and the others have one in bulk.
- How a log begins, how long its values hold still and a few huge numbers make little difference to
  its archive's size. test/sizes.sh holds such logs to the first release's sizes.
- The bulk method's vector code reads and writes what the plain, value-at-a-time code does. That's
  tried for every second of the day, every group of four digits, and any byte in each place of some
  tokens.
- The archive is the same from a file or a pipe, and on any number of cores.
- A whole archive is refused if it's cut short anywhere, or a block is lost, repeated or moved.
- A forged block with the right checksum doesn't crash the decoder, whether bits or runs of bytes
  were changed, or it was written properly from a table that makes no sense.
- A core's buffers don't grow when a block is repeated, and `pack` and `unpack` stop reading while
  nobody takes their output. `unpack` writes a file as it goes. No line is given room for more
  values than it has bytes.
- A failed command, a kill or a power cut leaves the old output file or the new one.
- A new output has the right mode, and its unfinished file never has a wider one, for a range of
  modes, umasks and groups. The input is recognized by name, through links and as standard input.
- No command prints onto its input, by any name or redirection, and nor do its messages (rule 10).
- Each command saves its output in any folder that may be written and searched, and names any other.
- SIGINT, SIGTERM and SIGHUP end a command and leave no unfinished file, whether it's busy or waiting,
  and even if its pipe closes just then (rule 11). One that was ignored stays ignored.
- A folder comes back with just its logs, their bytes and their times (rule 1), with any byte in
  their names, 1,100 folders deep or 20,000 strong, when only 256 files may be open. Its logs are cut
  into the same blocks as if they were joined.
- Each command refuses a folder's archive that's cut, changed or has a forged list. A failing disk, a
  kill, a power cut, a signal or a second restore leaves the new folder whole or absent (rules 6 and 11).
- A log that's rewritten before any one of `pack`'s file operations is named, or else is packed as one
  whole version. One that's moved is named, or else is packed exactly once. Growing a log or making a
  new one never makes it fail (rule 14).
- A search prints what a slow model does, wherever the blocks end (rule 13), for a folder, a single
  log and each version of the format. That's tried on 20,000 logs, with any byte that a text can hold,
  and on lines of up to 23 MB. A damaged archive is refused after a true start of the answer.
- A search's temporary file is private, isn't shared with another search and is gone after a signal.
  If it can't be written, no line is passed over or printed with a gap.
- The report's parts add up to the size of the archive, and each value is counted under its type.

Speed and memory were measured by hand. slow/memory.sh, which takes a few minutes and isn't in the
gate, fails if 10 GB of log takes over 1.5 times the memory of 500 MB, alone or in a folder,
or searched as one long line.
