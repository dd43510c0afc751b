# Reviews

## 2027-01-07, of commit 11ff29f

### Bugs
**1. A log that's replaced while its folder is being packed is stored cut short, without warning.**
This is what happens when a task is retried. On ext4:

    mkdir night
    ./farmlog simulate --size 100000000 -o night/a.log
    echo 'attempt 1: ok' > night/z.log
    touch -d '2027-01-05 03:00' night/z.log
    { ./farmlog pack night; echo "exit $?" >&2; } | {
      sleep 1
      rm night/z.log
      echo 'attempt 2: started, ERROR out of memory' > night/z.log
      cat > night.flog
    }
    ./farmlog unpack night.flog --only z.log

- The right answer is for `pack` to name z.log and exit with 2. NOTES.md says that a log that's
  "removed, replaced, shortened" after it was first opened counts as unreadable. It does exit with 2
  if the new log is moved into place by `mv`.
- `pack` said nothing and exited with 0. The archive's z.log is `attempt 2: sta`, which is the new log
  cut to the old one's size, and is restored with the old one's time. Neither attempt's log is kept
  (rule 12), and `search ERROR` misses the error. If the folder is then deleted, the rest is lost.
- The pipe only holds `pack` still. The same happened with `-o`, a 1 GB a.log, and z.log replaced
  after 0.2 s. It also happens without the `rm`, when `>` empties the log and writes a longer one.

### For the owner to decide
I saw each of these. README.md or NOTES.md allows for all but the first.
1. **A single log that's rewritten while it's being packed comes back as a mixture.** I held `pack` up
   on a 100 MB log, and wrote another of 120 MB over it. It exited with 0, and the archive has 37.7 MB
   of the old log and then 62.3 MB of the new. No rule covers this. Should it be refused, as in bug 1?
2. **Ids that are new on every line can cost far more than the 1.29 times that README.md gives, and
   how the log begins matters (rule 8).** Take 150,000 lines of `frame I id X is done`, with I from 0.
   X is `0` on the first K lines, and then 16 times I in lowercase hex. Is this limit still accepted?

   | K | Now | First release | Ratio |
   |-|-|-|-|
   | 0 | 243,219 | 243,217 | 1.00 |
   | 10,000 | 423,826 | 217,029 | 1.95 |
   | 50,000 | 316,536 | 143,161 | 2.21 |

3. **With no temporary file, the block size changes a search's answer (rule 16).** With TMPDIR set to
   a missing folder, a 6 MiB line that ends in the text was printed at the default block size. At
   65,536 the search exited with 2. The file's name is fixed, so anyone who makes a folder or a pipe
   called /tmp/farmlog-line takes it away from every search (tried in a private TMPDIR).
4. **Some private logs get an archive that others can read (rule 9).** A 644 log in a 700 folder gave
   644. A 600 log packed over an old 644 archive left that 644. A log whose access control list let
   in one other user, and shut out its group, gave 640.
5. **A pipe can lose a log (rules 10 and 11).** `cat q.log | farmlog pack -o q.log` replaced the log.
   When only the program that fed `pack` was killed, the part so far was saved. Both exited with 0.
6. **A small forged archive keeps a restore busy (rule 4).** One of 60 KB, with a log 30,000 folders
   deep, took 56 s on a busy machine.

### What else was tried, with no bug found
- 4,000 generated logs of up to 4.5 MB, about 670 of them in bulk, with extreme numbers and dates, junk
  and broken lines. Each came back, packed alike from a file and a pipe, had a report that added up,
  and was searched as a plain model would.
- 52,000 forged blocks with good frame checksums, forged lists, and 200 cut, changed or doubled
  archives. None crashed, and the damaged ones were refused after a true start of the answer.
- Searching 30,000 oddly named logs whose list takes several blocks, lines of up to 13 MiB with the text
  at the blocks' edges, texts that look like options or aren't UTF-8, and repetitive texts of 100 KB.
- Links on the way in and out, full and closed outputs, an archive inside an archive, one to four
  cores, 12 searches or 8 packs at once, and 300 runs that were sent a signal at a random moment.
- About 80 logs with slow counters and odd starts, against the first release's sizes. Only those with
  a new id on every line were over the limit.

Everything ran as root, so being refused access to a file was hardly tried.

## 2027-01-07, a second look, of commit d65961e
The code hasn't changed since the review above, so its bug is still open.

### Bugs
**1. A log that's moved within its folder during `pack` is left out, without warning.**
This is what happens on a farm that files a task's log when the task ends:

    mkdir -p night/active night/cache night/done
    (cd night/cache; seq 20000 | xargs touch)
    echo 'ERROR out of memory' > night/active/t.log
    (sleep 0.03; mv night/active/t.log night/done/) &
    ./farmlog pack night -o night.flog; echo "exit $?"
    ./farmlog search ERROR night.flog

- The right answer is an archive with t.log under either name, or else exit code 2. The log was below
  the folder all along, and NOTES.md says that `pack` "packs every ordinary file below it". A move the
  other way, from done to active, does exit with 2.
- `pack` said nothing and exited with 0, ten times out of ten. The archive has no t.log, and the search
  prints nothing. If the folder is then deleted, the log is lost. A subfolder that's moved in the same
  way is left out with its logs.
- The move has to come while `pack` is first looking through the folder, so a faster or slower machine
  may need another delay.

**2. One very large number among small ones makes an archive up to ten times larger (rule 8).**
Here the first line's timer was never started, so it gives the time since 1970:

    python3 -c "
    import random
    random.seed(1)
    for i in range(200000):
        print('bucket took', 1799172000000 if i == 0 else random.randrange(10, 14), 'ms')" > a.log
    ./farmlog pack a.log | wc -c

| Log | Bytes | Now | First release | gzip |
|-|-|-|-|-|
| With an ordinary first line | 3,600,000 | 50,095 | 50,573 | 108,042 |
| As above | 3,600,011 | 490,865 | 50,641 | 108,079 |
| With that line in the middle instead | 3,600,011 | 490,871 | 50,609 | 108,078 |
| 2,800,000 lines, with a like one in every 50,000 | 50,400,616 | 6,751,518 | 708,753 | 1,509,555 |

- The right answer is at most 64,301 bytes. Rule 8 says that a log isn't packed much worse because of
  how it begins, and README.md allows 1.25 times the first release's size, plus 1,000. None of the
  limits that it lists covers this.
- `pack` made 9.7 times the first release's size, and 4.5 times gzip's. The log does come back exactly.
- It depends on the number: 3500000000 does it too, but 3000000000 and 4294967295 don't. A log of
  read sizes, where one in 10,000 was of 2 to 8 GiB, came to 1.8 times the first release's size.

### For the owner to decide
1. **A night of very regular logs packs into far more than a tenth over its logs joined.** NOTES.md
   promises a tenth, while README.md only gives the list's cost for each log. I packed 20,000 logs
   (239 MB) that each had 240 lines of tile progress, with times spread over ten hours. They took
   126,271 bytes, against 84,178 joined. With a UUID in each name, they took 527,936. Is the tenth
   meant only for nights like yours?
2. **A folder can't be restored into one that you may write to but not list** (mode 300). It exits
   with 2 and says `"": access is denied`, which names nothing. `pack -o`, a single log's `unpack -o`
   and `mkdir` all work there.

### What else was tried, with no bug found
- 1,224 generated logs of up to 4 MiB, at the limits of 4,095 templates, 1,024 fields, 64 tokens,
  4,096-byte lines and 255-byte values. Each was packed by this release and by four earlier ones, built
  from their commits, which cover all three formats. Every archive came back, and its report added up.
  Apart from bug 2, the worst size was about 1.5 times the first release's, mostly spent on text values.
- Six real folders of headers, documents, logs and binary files, 19,000 files in all.
- Refused access, as root without its right to override modes: unreadable logs and folders, read-only
  outputs, outputs in another group, sticky and set-group-id folders, and odd umasks.
- Limits on a file's size and on open files, and a failed restore 3,000 folders deep. Only with as few
  as 16 files allowed did `pack` crash and leave its hidden file.
- Sockets, non-blocking pipes and terminals, stopping and continuing a command, `-o` naming an open
  descriptor, logs named like the program's own hidden files, and 50,000 skipped links.
- STET_CORES from 1 to 256, and packing without AVX-512, under valgrind. The archive was the same.
- Search times for texts made of a log's commonest bytes, and odd settings of TMPDIR.
