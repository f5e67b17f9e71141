# Notes

## Open questions about the spec
None.

## Rules that must always hold
1. I'm never told that my lift is saved until it has been synced to the disk.
2. A lift that was confirmed is always there afterward, unchanged and at the position that I was
   given, whenever the process is killed or the power fails.
3. Positions count up from 1 with no gaps, and no two confirmed lifts share one.
4. If a sync fails, nobody in that batch hears success, and nothing more is committed until
   recovery has run.
5. Recovery drops only what nobody was told was saved, and never leaves part of a batch.
6. If confirmed history is damaged or missing, I'm told where, and the file is left as it is.
7. Lifts that are waiting at the same time share one sync.
8. If no writer is at work and `read` exits with 0, it has shown me every confirmed lift, short of
   the two double failures below.
9. `read` and `gaps` change nothing, need no right to write, and never get an `append` or a `recover`
   refused.
10. A lift that I send after the log was moved or replaced is never confirmed into a file that `read`
    won't look at.
11. However often I send a numbered lift, through any writers and crashes, the log has it at most
    once, and every confirmation gives the same position.
12. When my lift is confirmed, even as a repeat, that very lift is synced at the position that I'm
    given.
13. `gaps` calls a number between a crane's lowest and highest missing just when `read` wouldn't
    show it. That holds with `--since` too, whatever the time of that number's lift.
14. With `--since TIME`, a crane gets a line just when it has a numbered lift at TIME or later among
    those that `read` shows, unless the log is damaged.
15. With a TIME before all of my lifts, I get the same report as without the option.
16. Recovering one log never changes another, short of the instants that README.md gives.
17. The steps after damage rebuild from the log that was just damaged, or stop with an error. They
    leave every earlier damaged folder as it is.
18. With no writer at work, `read` reports damage just when `recover` would, at the same place, and
    shows me every lift before it. It never calls a sound log damaged, whatever a writer does.
19. A line means the same lift wherever it comes in my input.

## Other rules that a user would notice
- A load is a weight in whole kilograms.
- A crane's name is any text without a comma or a control character. The time is the console's own,
  in RFC 3339 with a zone. It's kept to the microsecond, shown in UTC, and needn't be in order.
  A zone needs its minutes, as in +05:00 or +0500, so that a line that was cut short is refused.
- Blank lines are skipped, and spaces around a field are dropped. A bad line doesn't stop the others.
- The spaces that are dropped, around a field or among a line's first byte-order marks, are ASCII's,
  tabs included. A byte-order mark after anything else is part of its field.
- With several writers, positions needn't follow the order of the input.
- A lift without a number is saved each time that it's sent. One whose caller heard nothing, because
  of a crash, may be in the log, so look before you send it again.
- A crane's exact name and a number identify a lift for as long as the log lasts. Sent again with
  the same load and instant, it's a repeat, and is confirmed at its first position. With any other,
  it's a conflict, which is refused and harms nothing else.
- Of copies that arrive together, the first to reach the batch is saved. With several writers, that
  needn't be the first in the input.
- Repeats and conflicts are answered with their batch, and hear its failure if it fails, even if the
  first copy was saved long ago. "Not saved" then means that this line added nothing to the log.
- A batch with nothing new writes and syncs nothing. It still fails, and blocks the log, if the log
  was moved or resized.
- `repeats: N` comes once every line is answered, ahead of any reason for a nonzero exit code.
- A failed batch is cut off the file before its callers hear "not saved". Where that can't be done,
  they hear that their lifts "may have been saved", and recovery keeps all of that batch or none.
- A batch has one sync, and the next batch's saves its mark. So two double failures go unseen, and
  the batch's positions are given out again: a power cut loses the newest mark and that batch is
  damaged too, or the last batch is cut off exactly and its mark is damaged too.
- A power cut is assumed to harm only the bytes being written. Batches share disk blocks, so one that
  spoiled a whole block could damage confirmed lifts.
- A failed write blocks the log just as a failed sync does. A blocked `append` refuses each line
  until its input ends, and the next `append` or `recover` clears the block.
- If another program resizes an open log, the next batch fails and the log is blocked.
  `append` doesn't see damage that leaves the size alone, and `read` can't reach the lifts behind it.
- A second `append` or `recover` on a log that's open is refused at once, and doesn't wait. That
  holds even if it finds the file in another folder, by a hard link or a move.
- `append` and `recover` refuse a `lifts.log` that's a symbolic link. Its folder may be one.
- If recovery finds a whole batch after the mark, as it often does after a kill, or a mark that
  can't be read, it copies the file. It then needs as much free space as the log takes, and
  `append` won't start without it.
- After the mark, a broken batch is damage if a later one is seen behind it. Where its own header is
  good, any byte past its body shows that. Otherwise it takes an intact header, anywhere from there
  on, that counts more lifts. In doubt, the log is refused, even if that header is only one that a
  torn batch's lifts happen to spell. With no such sign, all from the broken batch on is dropped.
- If one mark can't be read, a broken batch just after the other is damage, even if it's the last.
  It may have been only an unfinished tail, but nothing shows which of the marks was the later.
- `read` prints the lifts before any damage, marked or not, and none after it. `gaps` then prints no
  cranes. Where `read` exits with 4, `gaps` does too, after it has printed the cranes for the lifts
  that are shown.
- The TIME of `--since` is read as a lift's is: spaces around it, and digits past the microsecond,
  are dropped. If the option is given twice, only the last is read, as with `--writers`.
- A damaged log is never repaired, and takes no more lifts. What `read` shows goes into a new log.
- If the log's file has no name left when `append` ends, it says "the log was removed or replaced" and
  exits with 2. One that was only moved ends as usual, and so does a log that was already blocked.
- `append` pauses while nobody reads its output. If that can't be written, as on a full disk, it goes
  on saving lifts, and says at the end that its answers were lost.
