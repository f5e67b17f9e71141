# Notes

## Open questions about the spec
- **What is a "load"?** It's taken to be a weight in whole kilograms, and not a description.
- **How does a damaged log get back into service?** The spec only says to report the damage. So
  nothing is repaired or skipped, and no more lifts are taken until someone restores the file or
  moves it aside.
- **May a lift whose caller heard a failure turn up later?** Its batch is cut off the file before
  the caller is told. Only where that can't be done is the caller told that the lift "may have been
  saved", and recovery then keeps all of that batch or none.
- **Is one sync for each batch worth a gap in finding damage?** The spec asks for one, so a batch's
  mark is saved by the next sync. If a power cut loses that mark, and the batch is damaged too,
  recovery drops it as an unfinished tail. A second sync would close the gap. A last batch that's
  cut off exactly, with its mark damaged too, also goes unseen, and that would take a new format.
  Either way, its positions are given out again.
- **Should `read` fail when it may have left out confirmed lifts?** If the newest mark is lost or
  damaged, it stops at the one before, warns, and exits with 0, just as it does beside a busy writer.
- **Should `append` stop if its file is renamed?** It goes on confirming lifts into the renamed file.
  Nor does it see damage that leaves the size alone, and `read` can't reach the lifts behind that.
  So stop `append` before you restore a log or move it aside.
- **May a restart need room for a second copy of the log?** After a kill it often does, and `append`
  won't start without it. Mending in place could lose a batch whose sync had failed.
- **Can a power cut spoil a whole disk block?** It's assumed not to. Batches share blocks, so on such
  a disk it could damage confirmed lifts. Padding each batch to 4 KB would prevent that.
- **When in doubt about the bytes after the mark, refuse or drop?** A broken header with a later one
  behind it is reported as damage. A power cut could fake that, if it tore a batch whose lifts
  happen to spell a header with the right checksum. The log is then refused, but nothing is lost. If
  the later header is broken too, nothing shows that there were two batches, and both are dropped.

## Rules that must always hold
1. I'm never told that my lift is saved until it has been synced to the disk.
2. A lift that was confirmed is always there afterward, unchanged and at the position that I was
   given, whenever the process is killed or the power fails.
3. Positions count up from 1 with no gaps, and no two confirmed lifts share one.
4. If a sync fails, nobody in that batch hears success, and nothing more is committed until
   recovery has run.
5. Recovery drops only what nobody was told was saved, and never leaves part of a batch.
6. If confirmed history is damaged or missing, I'm told where, and the file is left as it is.
7. Lifts that are waiting at the same time share one sync.

## Other rules that a user would notice
- A crane's name is any text without a comma or a control character. The time is the console's own,
  in RFC 3339 with a zone. It's kept to the microsecond, shown in UTC, and needn't be in order.
  A zone needs its minutes, as in +05:00 or +0500, so that a line that was cut short is refused.
- Blank lines are skipped, and spaces around a field are dropped. A bad line doesn't stop the others.
- With several writers, positions needn't follow the order of the input.
- A lift that's sent twice is saved twice. One whose caller heard nothing, because of a crash, may
  be in the log, so look before you send it again.
- A failed write blocks the log just as a failed sync does. A blocked `append` refuses each line
  until its input ends, and the next `append` or `recover` clears the block.
- If another program resizes or removes an open log, the next batch fails and the log is blocked.
- A second `append` or `recover` on a log that's open is refused at once, and doesn't wait. That
  holds even if it finds the file in another folder, by a hard link or a move.
- `append` and `recover` refuse a `lifts.log` that's a symbolic link. Its folder may be one.
- If recovery finds a whole batch after the mark, as it often does after a kill, or a mark that
  can't be read, it copies the file. It then needs as much free space as the log takes.
- After the mark, a broken batch is damage if a later one is seen behind it. Where its own header is
  good, any byte past its body shows that. Otherwise it takes an intact header, anywhere from there
  on, that counts more lifts.
- If one mark can't be read, a broken batch just after the other is damage, even if it's the last.
  It may have been only an unfinished tail, but nothing shows which of the marks was the later.
- `read` prints the lifts before any damage, and none after it.
- `append` pauses while nobody reads its output. If that can't be written, as on a full disk, it goes
  on saving lifts, and says at the end that its answers were lost.
