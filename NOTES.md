# Notes

## Open questions about the spec
- Should a refusal be silent when standard error leads to the input, as with `>> x.flog 2>&1`? It has
  to say "input", but rule 18 forbids printing there. For now, it exits with 2 and says nothing. So a
  failing `pack night -o night.flog 2>> night/pack.log` gives no reason either.

## Rules that must always hold
1. Unpacking gives me back every byte that I packed, whatever was in the log. That goes for
   archives from any earlier release too.
2. A value is never "tidied". If its slot can't write it exactly as it was, it's kept literally.
3. An archive that's cut short or damaged is refused, and I'm never given bytes that weren't in my
   log. Good blocks may be printed before a later one is refused, but what's printed is a true start
   of the log. With `-o`, nothing is written.
4. No archive, however it was made, crashes or hangs the command.
5. Memory doesn't grow with the size of the log. It may grow with the number of logs in a folder.
6. A command that fails leaves my files as they were.
7. The report accounts for every byte of the archive, once.
8. A large log isn't packed much worse because of how it begins, because its values hold still for a
   while, or because of a few huge numbers. On such logs, size comes before speed. README.md gives the
   limits.
9. A new archive or restored log is never open to people whom its input's mode shut out, even while
   it's being written.
10. `-o` never replaces the file that's being read.
11. A command that I interrupt leaves no unfinished file behind, and never passes off part of my log
    as the whole.
12. A restored folder has exactly the logs that I packed, each with its own name and bytes.
13. No archive, however it was made, makes a restore write outside the new folder, or replace
    anything.
14. The rules on damage, failure, privacy and interruption hold for folders too.
15. A search finds every line that holds the text and no other, each under its own log's name and its
    own number.
16. The block size that I packed with makes no difference to a search's answer.
17. A `pack` that succeeds never loses a log, or mixes two versions of one. README.md gives the limits.
18. No command prints onto the file that it's reading.

## Other rules
- `-o` replaces an existing file, unless that's the input, whether named, linked to or redirected.
  Then it exits with 2. No file but the output is changed or removed.
- A command that would print to the ordinary file that it's reading, by any name or redirection,
  prints nothing there, says "input" and exits with 2. For one of its folder's logs, `pack` says
  "inside". With `-o` nothing is printed, so standard output may lead anywhere.
- If standard error leads to such a file, a command that has a message to give exits with 2 in
  silence, even for damage or a skipped link. One that has none works as usual.
- If the input is an ordinary file, whether named, linked to or redirected, a new output gets 666 less
  the umask, less what the input withholds from its group or from others. If the output's group isn't
  the input's, its group and others get only what the input gives to both. A pipe and `simulate` give
  the usual mode, and an output that exists keeps its permissions.
- At SIGINT, SIGTERM or SIGHUP, a command removes its unfinished file and ends by that signal within
  five seconds, even if it's waiting on a pipe. The output is as it was, or whole. A signal that was
  ignored at the start stays ignored.
- An archive has to end at its end marker, so two archives that are joined together are refused.
- A log that only grows is packed as far as it went when it was first opened, whether it's in a folder,
  named alone or redirected. If its first or last 256 bytes from then are different by the time it has
  been read, or it has been removed and written again, `pack` names it and exits with 2.
- A single log may be renamed while it's being packed, and one that's named may be removed. Removing
  a redirected one counts as writing it again.
- The same log and block size give the same archive, on any number of cores. A single log's
  archive may differ from an earlier release's where it would otherwise be much too large, or where
  numbers in one slot are over two thousand million apart.
- `pack` writes version 3 of the format, which earlier releases refuse. Versions 1 and 2 still
  unpack. A release from before folders refuses a folder's archive.
- A simulated log has exactly the size that was asked for, so it usually stops in mid-line.
- In the report, "counters" are the numbers that were coded as differences. A template's bytes are
  those of its slots' streams. A stream that several templates share is divided by their numbers of
  values, if the block is in bulk, and so is one that timestamps and counters share. A share can be
  off by a few bytes, but the total is exact.
- In a block that's in bulk, a line of over 4,096 bytes, or with a value of over 255, is a leftover
  line. So is the odd line that differs from its template only in digits, a to f, `-`, `.` or `/`.
- The report shows the first 200 bytes of a template, and counts those that begin alike as one. Past
  20,000 templates it forgets the cheaper half, so their rows may then be too low.

### Folders
- `pack FOLDER` packs every ordinary file below it, at any depth, even hidden or empty ones. Each
  keeps its bytes, its modification time to the second, and its name, which is its path below the
  folder in any bytes. Logs are ordered by the bytes of their whole names.
- Links and special files inside are skipped, and named on standard error. Empty folders aren't
  kept, but an archive may hold no logs.
- If a log or folder can't be read, `pack` names it and exits with 2. Every log is opened once before
  any is packed, and one that's removed, replaced, shortened or given another mode or group before its
  turn counts as unreadable. So does one that's removed while it's being read.
- A log or subfolder that's moved once within the folder is packed exactly once, under either name, or
  else `pack` names it or one of its logs and exits with 2. Logs that are made meanwhile may be left
  out, and don't make it fail. Nor does one that's removed before it's first opened.
- An `-o` that leads inside the folder, by any route, exits with 2 and says "inside". So does a hard
  link to one of its logs.
- A new archive gets only the permissions that the rule above gives for every one of the logs and
  folders, including the top one. A folder withholds everything from those who can't search it.
- The same logs, names, times and block size give the same archive. A night of 20,000 logs packs in
  a few seconds, and may be as large as its logs joined plus their list. Packing and restoring work
  when only 256 files may be open.
- `list` prints each log's size, a space and its name, in order. A backslash, byte 127 or a byte
  below 32 is shown as `\x` and two lowercase hex digits.
- `unpack --only NAME` prints that log, or saves it to `-o` like any single log. NAME is exact and
  unescaped. If no log has it, the command names it and exits with 2.
- `unpack -o NEW` restores the folder as NEW, with its logs' times. If anything is there, it exits
  with 2 and says "exists". Logs get the mode that a single restored log would, and folders get that
  plus search for whoever may read. NEW appears whole or not at all. A failure or an interruption
  removes the unfinished folder, even if that takes over five seconds.
- NEW's parent needn't be listable, so a folder restores wherever a single log does.
- While one restore of NEW is under way, another exits with 2 and says that its hidden folder
  "exists". A restored folder's owner can always read, write and search it, whatever the umask.
- With neither option, `unpack` prints all the logs in order, with nothing between them.
- On a single log's archive, `list` and `--only` exit with 2 and say "single".
- Damage anywhere in a folder's archive is refused with exit code 1, even by `list` and `--only`, and
  what's printed first is a true start of the right answer. So is a name that's repeated, is both a
  log's and a folder's, holds a zero byte, or has an empty, `.` or `..` part.
- The report counts all the logs' bytes together. Their names, sizes and times are its "list of
  logs".

### Searching
- `search TEXT [ARCHIVE]` prints each line that holds TEXT once, in the order of the logs and of their
  lines. If none does, it prints nothing and exits with 0. A rare message takes about as long to find
  as unpacking into a pipe does.
- TEXT is matched byte for byte, and names aren't searched. One that starts with a dash goes after
  `--`. One that's empty or holds a newline exits with 2 and says "text", before the archive is opened.
- A line ends at a newline or at the end of its log, and a carriage return is an ordinary byte. Each
  log's lines are numbered from 1, counting empty ones.
- A line is printed as `NAME:NUMBER:LINE` and one newline, with the name as `list` shows it. For a
  single log's archive, from any release, it's `NUMBER:LINE`.
- Damage anywhere is refused with exit code 1, and what's printed first is a true start of the right
  answer. A line only gets its newline once it's whole.
- If the temporary file can't be written, `search` only fails if it has to print a line that was meant
  to be there. Then it exits with 2.
