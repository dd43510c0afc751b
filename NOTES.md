# Notes

## Rules that must always hold
They hold for a single log and for a folder alike. README.md gives the limits that remain.

1. Unpacking gives me back every byte that I packed, even from an earlier release's archive. A
   restored folder has exactly the logs that I packed, each with its own name and bytes.
2. A value is never "tidied". If its slot can't write it exactly as it was, it's kept literally.
3. An archive that's cut short or damaged anywhere is refused by every command, however little of it
   I asked for, and I'm never given bytes that weren't in my log. What's printed before the refusal
   is a true start of the right answer. With `-o`, nothing is written.
4. No archive, however it was made, crashes or hangs the command.
5. Memory doesn't grow with the size of the log. It may grow with the number of logs in a folder.
6. A command that fails leaves my files as they were.
7. The report accounts for every byte of the archive, once.
8. A large log isn't packed much worse because of how it begins, because its values hold still for a
   while, or because of a few huge numbers. On such logs, size comes before speed.
9. A new archive, log or folder is never open to people whom its input's mode shut out, even while
   it's being written.
10. No command writes to what it's reading, whether by `-o`, by printing or with a message.
11. A command that I interrupt leaves nothing unfinished behind, and never passes off a part as the
    whole.
12. No archive, however it was made, makes a restore write outside the new folder, or replace
    anything.
13. A search finds every line that holds the text and no other, each under its own log's name and
    its own number, whatever block size I packed with.
14. A `pack` that succeeds never loses a log, or mixes two versions of one.

## Other rules

### Outputs
- `-o` replaces an existing file, and no other file is changed or removed.
- An output that leads to the input, by any name or redirection, exits with 2 and says "input". For
  a folder that's being packed, it says "inside". That covers printing to one of its logs, and an
  `-o` that leads into the folder by any route or is a hard link to one of its logs.
- If standard error leads to the input, a command that has a message to give exits with 2 in
  silence, even for damage or a skipped link.
- If the input is an ordinary file, whether named, linked to or redirected, a new output gets 666
  less the umask, less what the input withholds from its group or from others. If the output's group
  isn't the input's, its group and others get only what the input gives to both. `simulate` gives
  the usual mode.
- A folder's archive gets only what that rule gives for every one of the logs and folders, including
  the top one. A folder withholds everything from those who can't search it.
- Restored logs get the mode that a single one would, and their folders get that plus search for
  whoever may read. A folder's owner can always read, write and search it, whatever the umask.
- At SIGINT, SIGTERM or SIGHUP, a command ends by that signal within five seconds, even if it's
  waiting on a pipe, though removing an unfinished folder may take longer. The output is as it was,
  or whole. A signal that was ignored at the start stays ignored.

### Packing
- The same logs, names, times and block size give the same archive.
- `pack` writes version 3 of the format, which releases that only know versions 1 and 2 refuse. One
  from before folders refuses a folder's archive.
- `pack FOLDER` packs every ordinary file below it, at any depth, even hidden or empty ones. Each
  keeps its modification time to the second, and its name, which is its path below the folder in any
  bytes. Logs are ordered by the bytes of their whole names.
- Links and special files inside are skipped, and named on standard error. Empty folders aren't
  kept, but an archive may hold no logs.
- If a log or folder can't be read, `pack` names it and exits with 2. Every log is opened once
  before any is packed, and one that's removed, replaced, shortened or given another mode or group
  before its turn counts as unreadable. So does one that's removed while it's being read, but not
  one that's removed before it's first opened.
- For a subfolder that's moved during a pack, the refusal names it or one of its logs.
- A single log may be renamed while it's being packed, and one that's named may be removed. One
  that's removed and written again counts as rewritten, and so does any removal of a redirected one.
- A night of 20,000 logs packs in a few seconds. Packing and restoring work when only 256 files may
  be open.

### Unpacking and listing
- Anything after an archive's end counts as damage, as when two are joined. So does a log's name
  that's repeated, is both a log's and a folder's, holds a zero byte, or has an empty, `.` or `..`
  part.
- `list` shows a backslash, byte 127 or a byte below 32 as `\x` and two lowercase hex digits.
- The NAME of `--only` is exact and unescaped. If no log has it, the command names it and exits with
  2. With `-o`, the log is saved like any single one.
- On a single log's archive, `list` and `--only` exit with 2 and say "single".
- With neither `-o` nor `--only`, `unpack` prints a folder's logs in order, with nothing between
  them.
- A restored folder appears whole or not at all, and its parent needn't be listable. If anything has
  its name, `unpack` exits with 2 and says "exists". While one restore is under way, another to the
  same name says that of its hidden folder.

### Searching
- Each line that holds the text is printed once, in the order of the logs and of their lines. Names
  aren't searched. A rare message takes about as long to find as unpacking into a pipe does.
- A text that's empty or holds a newline exits with 2 and says "text", before the archive is opened.
- A line ends at a newline or at the end of its log, and a carriage return is an ordinary byte. Each
  log's lines are numbered from 1, counting empty ones.
- A line is printed as `NAME:NUMBER:LINE`, with the name as `list` shows it, or as `NUMBER:LINE` for
  a single log's archive. It gets one newline, and only once it's whole.

### The report and the simulated farm
- "Counters" are the numbers that were coded as differences. A template's bytes are those of its
  slots' streams. A stream that several templates share is divided by their numbers of values, if
  the block is in bulk, and so is one that timestamps and counters share. A share can be off by a
  few bytes, but the total is exact.
- In a block that's in bulk, a line of over 4,096 bytes, or with a value of over 255, is a leftover
  line. So is the odd line that differs from its template only in digits, a to f, `-`, `.` or `/`.
- The report shows the first 200 bytes of a template, and counts those that begin alike as one. Past
  20,000 templates it forgets the cheaper half, so their rows may then be too low.
- It counts all of a folder's logs together. Their names, sizes and times are its "list of logs".
- A simulated log has exactly the size that was asked for, so it usually stops in mid-line.
