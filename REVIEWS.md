# Reviews

## 2027-01-07, of commit 11ff29f

### Bugs
**1. A log that's replaced while its folder is being packed is stored cut short, without warning.**
This is what happens when a task is retried. On ext4:

    mkdir night
    ./farmlog simulate --size 100000000 -o night/a.log
    echo 'attempt 1: ok' > night/z.log
    touch -d '2027-01-05 03:00' night/z.log
    { ./farmlog pack night; echo "exit $?" >&2; } | {
      sleep 1
      rm night/z.log
      echo 'attempt 2: started, ERROR out of memory' > night/z.log
      cat > night.flog
    }
    ./farmlog unpack night.flog --only z.log

- The right answer is for `pack` to name z.log and exit with 2. NOTES.md says that a log that's
  "removed, replaced, shortened" after it was first opened counts as unreadable. It does exit with 2
  if the new log is moved into place by `mv`.
- `pack` said nothing and exited with 0. The archive's z.log is `attempt 2: sta`, which is the new log
  cut to the old one's size, and is restored with the old one's time. Neither attempt's log is kept
  (rule 12), and `search ERROR` misses the error. If the folder is then deleted, the rest is lost.
- The pipe only holds `pack` still. The same happened with `-o`, a 1 GB a.log, and z.log replaced
  after 0.2 s. It also happens without the `rm`, when `>` empties the log and writes a longer one.

### For the owner to decide
I saw each of these. README.md or NOTES.md allows for all but the first.
1. **A single log that's rewritten while it's being packed comes back as a mixture.** I held `pack` up
   on a 100 MB log, and wrote another of 120 MB over it. It exited with 0, and the archive has 37.7 MB
   of the old log and then 62.3 MB of the new. No rule covers this. Should it be refused, as in bug 1?
2. **Ids that are new on every line can cost far more than the 1.29 times that README.md gives, and
   how the log begins matters (rule 8).** Take 150,000 lines of `frame I id X is done`, with I from 0.
   X is `0` on the first K lines, and then 16 times I in lowercase hex. Is this limit still accepted?

   | K | Now | First release | Ratio |
   |-|-|-|-|
   | 0 | 243,219 | 243,217 | 1.00 |
   | 10,000 | 423,826 | 217,029 | 1.95 |
   | 50,000 | 316,536 | 143,161 | 2.21 |

3. **With no temporary file, the block size changes a search's answer (rule 16).** With TMPDIR set to
   a missing folder, a 6 MiB line that ends in the text was printed at the default block size. At
   65,536 the search exited with 2. The file's name is fixed, so anyone who makes a folder or a pipe
   called /tmp/farmlog-line takes it away from every search (tried in a private TMPDIR).
4. **Some private logs get an archive that others can read (rule 9).** A 644 log in a 700 folder gave
   644. A 600 log packed over an old 644 archive left that 644. A log whose access control list let
   in one other user, and shut out its group, gave 640.
5. **A pipe can lose a log (rules 10 and 11).** `cat q.log | farmlog pack -o q.log` replaced the log.
   When only the program that fed `pack` was killed, the part so far was saved. Both exited with 0.
6. **A small forged archive keeps a restore busy (rule 4).** One of 60 KB, with a log 30,000 folders
   deep, took 56 s on a busy machine.

### What else was tried, with no bug found
- 4,000 generated logs of up to 4.5 MB, about 670 of them in bulk, with extreme numbers and dates, junk
  and broken lines. Each came back, packed alike from a file and a pipe, had a report that added up,
  and was searched as a plain model would.
- 52,000 forged blocks with good frame checksums, forged lists, and 200 cut, changed or doubled
  archives. None crashed, and the damaged ones were refused after a true start of the answer.
- Searching 30,000 oddly named logs whose list takes several blocks, lines of up to 13 MiB with the text
  at the blocks' edges, texts that look like options or aren't UTF-8, and repetitive texts of 100 KB.
- Links on the way in and out, full and closed outputs, an archive inside an archive, one to four
  cores, 12 searches or 8 packs at once, and 300 runs that were sent a signal at a random moment.
- About 80 logs with slow counters and odd starts, against the first release's sizes. Only those with
  a new id on every line were over the limit.

Everything ran as root, so being refused access to a file was hardly tried.
