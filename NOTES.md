# Notes

## Open questions about the spec
- **What does "refused" mean for an archive that's unpacked into a pipe?** Memory is bounded, so
  blocks are printed as they pass their checks. The good blocks before the damage may have been
  printed by the time the command fails. With `--out`, nothing is written.

## Rules that must always hold
1. Unpacking gives me back every byte that I packed, whatever was in the log.
2. A value is never "tidied". If its slot can't write it exactly as it was, it's kept literally.
3. An archive that's cut short or damaged is refused, and I'm never given bytes that weren't in my
   log.
4. No archive, however it was made, crashes or hangs the command.
5. Memory doesn't grow with the size of the log.
6. A command that fails leaves my files as they were.
7. The report accounts for every byte of the archive, once.
