# Notes

## Open questions about the spec
None.

## Rules that must always hold
1. When I'm told that my lift is saved, even as a repeat, that very lift has been synced to the disk
   at the position that I'm given.
2. A lift that was confirmed is always there afterward, unchanged and at that position, whenever the
   process is killed or the power fails. Recovery drops only what nobody was told was saved, and
   never leaves part of a batch.
3. Positions count up from 1 with no gaps, and no two confirmed lifts share one.
4. However often I send a numbered lift, through any writers and crashes, the log has it at most
   once, and every confirmation gives the same position.
5. A line means the same lift wherever it comes in my input.
6. Lifts that are waiting at the same time share one sync.
7. If a sync fails, nobody in that batch hears success, and nothing more is committed until
   recovery has run.
8. A lift that I send after the log was moved or replaced is never confirmed into a file that `read`
   won't look at.
9. Recovering one log never changes another, short of the instants that README.md gives.
10. If confirmed history is damaged or missing, I'm told where, and the file is left as it is. With
    no writer at work, `read` reports damage just when `recover` would, at the same place, and shows
    me every lift before it. It never calls a sound log damaged, whatever a writer does.
11. If no writer is at work and `read` exits with 0, it has shown me every confirmed lift, short of
    the two double failures that README.md gives.
12. `read` and `gaps` change nothing, need no right to write, and never get an `append` or a `recover`
    refused.
13. Unless the log is damaged, `gaps` gives a crane a line just when `read` shows a numbered lift of
    it, from TIME on if I give `--since TIME`. It calls a number between that line's lowest and
    highest missing just when `read` wouldn't show it, whatever the time of that number's lift. So a
    TIME before all of my lifts gives the same report as none.
14. The steps after damage rebuild from the log that was just damaged, or stop with an error. They
    leave every earlier damaged folder as it is.

## Other rules that a user would notice

### Lines and options
- A crane's name is any text without a comma or a control character.
- A lift's time is kept to the microsecond, shown in UTC, and needn't be in order. A zone needs its
  minutes, as in +05:00 or +0500, so that a line that was cut short is refused.
- Spaces around a field, or around the TIME of `--since`, are dropped. Those, and the spaces among a
  line's first byte-order marks, are ASCII's, tabs included. A byte-order mark after anything else is
  part of its field.
- A bad line doesn't stop the others.
- If an option is given twice, only the last is read.

### Answers
- A lift whose caller heard nothing, because of a crash, may be in the log. If it has no number, look
  before you send it again.
- Of copies that arrive together, the first to reach the batch is saved. With several writers, that
  needn't be the first in the input.
- "Not saved" means that this line added nothing to the log. A repeat or a conflict whose batch fails
  hears it too, even if the first copy was saved long ago.
- A batch with nothing new syncs nothing. It still fails, and blocks the log, if the log was moved or
  resized.
- `repeats: N` comes ahead of any reason for a nonzero exit code.
- `append` pauses while nobody reads its output. If that can't be written, as on a full disk, it goes
  on saving lifts, and says at the end that its answers were lost.

### Failures
- If a failed batch can't be cut off the file, its callers hear that their lifts "may have been
  saved", and recovery keeps all of that batch or none.
- `append` doesn't say "the log was removed or replaced" at its end if the file still has some name,
  or if the log was already blocked.

### Opening and recovering a log
- A second `append` or `recover` on a log that's open is refused at once, and doesn't wait. That
  holds even if it finds the file in another folder, by a hard link or a move.
- `append` and `recover` refuse a `lifts.log` that's a symbolic link. Its folder may be one.
- Recovery's copy, which it often makes after a kill, needs as much free space as the log takes, and
  `append` won't start without it.
- After the mark, a broken batch is damage if a later one is seen behind it. Where its own header is
  good, any byte past its body shows that. Otherwise it takes an intact header, anywhere from there
  on, that counts more lifts. In doubt, the log is refused, even if that header is only one that a
  torn batch's lifts happen to spell. With no such sign, all from the broken batch on is dropped.
- If one mark can't be read, a broken batch just after the other is damage, even if it's the last.
  It may have been only an unfinished tail, but nothing shows which of the marks was the later.
- A damaged log takes no more lifts, and `read` shows none from behind the damage.
