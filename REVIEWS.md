# Reviews

## 2027-01-06, at 8b4f06b

Three bugs were found, each seen in the built program. None is fixed here.

### Bugs, worst first

**1. A numbered lift is saved twice if its file begins with a byte-order mark and follows another.**
Spreadsheets often write CSV files with that mark.

    printf '\357\273\277A,#2,5,2027-01-06T08:30:00Z\n' > day.csv
    cat day.csv day.csv | tmp/main append site

- Right answer: the log has one lift, and the second line is a repeat, or at least is refused. The two
  lines are the same bytes, and rule 11 in NOTES.md says that the log has a numbered lift at most once.
- What it did: it confirmed positions 1 and 2, gave no warning, and exited with 0. The second lift
  belongs to a new crane, U+FEFF and then `A`, which looks just like `A`.
- Also: with day.csv sent between A's #1 and #3, `gaps` prints `A,1,3,2`, though #2 was confirmed.
  Sending day.csv again by itself then doubles the lift, at position 4.

**2. If damage lies after the mark, the steps after damage lose intact, confirmed lifts before it.**

    send() { echo "A,$1,2027-01-06T08:30:00Z" | tmp/main append site; }
    send 1; head -c 8192 site/lifts.log > marks; send 2; send 3; send 4
    dd if=marks of=site/lifts.log conv=notrunc
    printf X | dd of=site/lifts.log bs=1 seek=8300 conv=notrunc
    tmp/main recover site    # "the log is damaged after position 2", exit code 3
    tmp/main read site

- Right answer: README.md's steps carry lifts 1 and 2 into the new log. NOTES.md says that "`read`
  prints the lifts before any damage", and README.md that it "reports the damage once more".
- What it did: `read` printed only lift 1, named no damage, said "run recover" and exited with 4. But
  `recover` refuses this log, so no command shows lift 2. The steps made a log of one lift, their
  `append` exited with 0, and the next lift got position 2.
- It takes old marks as well as damage, but a backup that's copied while `append` runs has old marks.
  With one bit flipped near the end of such a backup, `recover` found 1,030,792 lifts intact, of which
  the marks cover 1,026,800.
- `gaps` likewise prints cranes for a log that `recover` calls damaged. With #1, #3 and #2 confirmed in
  turn, and the last batch and its mark both damaged, it printed `A,1,3,2`, warned, and exited with 4.

**3. `append` and `recover` refuse a folder whose name ends in `/.`** (minor).

    echo A,1,2027-01-06T08:30:00Z | tmp/main append site/.

- Right answer: the lift is saved, as it is for `site`, `site/./` and `.`. `read site/.` works too.
- What it did: it made the folder and an empty log, said "(an invalid path, such as one with a name
  that's empty, . or .., or contains a slash)", and exited with 2. `"$PWD/."` fails the same way.

### For the owner to decide

README.md or NOTES.md allows each of these. Each was tried, and could hurt a user.

- **A removed log starts again in silence.** After `rm site/lifts.log`, `append site` gives out
  position 1 again and exits with 0, though rule 6 says that I'm told of missing history.
- **Damage to both marks puts every lift out of reach.** With the first 8,192 bytes zeroed and every
  batch intact, damage is reported, and the steps after damage make an empty log.
- **An open log that's overwritten at the same size goes unnoticed** (accepted before lifts had
  numbers). I used `cp` to put a log of #3 and #4 over an open one of #1 and #2. #1 was then confirmed
  as a repeat though it's nowhere in the file, and #3 was saved a second time. Every command exited
  with 0. After a flipped bit, too, `append` confirms lifts and repeats that `read` can't reach.
- **One lift dated far ahead undoes `--since` for its crane.** With #1 dated 2099, #3 and #5 a year
  ago, and #6 in this shift, the report is `C,1,6,2 4`. The old gaps stay in every shift's report.
- **`--since` hides losses at the start of a shift** (as the ticket asks). #1 at 05:00 and #4 at 07:00,
  since 06:00, give `B,4,4,`.
- **The two double failures** (already accepted) each gave a confirmed lift's position out again.
- **Old marks put back under an idle writer** make `read` leave out a confirmed lift and exit with 0.

One more, too slight to count: `gaps site --since 2027-01-06 08:30:00Z`, without quotes, exits with 2,
but blames FOLDER and doesn't name `--since`.

### Tried, with nothing found

- 33 forms of time, as a lift's and as `--since`: years 0 and 9999, leap seconds and cut zones. The
  limits of numbers and loads, odd names and folders, CR LF, and a 100 MB name.
- 300 random logs with repeats, conflicts and tied times, and 2,700 reports of `gaps --since` on them,
  against a separate model.
- A cut and a flipped bit at every byte of a small log's batches. Each gave 3, and changed nothing.
- 60 kills by three signals, with 1 to 20,000 writers. No confirmed lift was lost or doubled.
- Failed syncs in recovery, in a batch with copies, and at closing. Closed and full output.
- A second writer, hard and symbolic links, a folder replaced while in use, one log inside another's
  folder, and piping the program into itself.
- Two million lifts: from nine cranes, each from its own, with falling numbers, and all the same.
  `append` took at most 6 s, and `gaps` and `recover` under 1 s.

## 2027-01-06, a second review, at 6e5a37f

This looked where the first didn't. It found three more bugs, each seen in the built program and
numbered on from those above. None of the six is fixed. Below, `T=2027-01-06T08:30:00Z`.

### Bugs, worst first

**4. If a log is moved during its recovery, the log that takes its place is destroyed.**
The old marks stand for a kill that left a whole batch after the mark.

    seq -f "A,#%.0f,5,$T" 2000000 | tmp/main append site -w 2000 > /dev/null
    head -c 8192 site/lifts.log > marks; echo "A,5,$T" | tmp/main append site
    dd if=marks of=site/lifts.log conv=notrunc
    tmp/main recover site & sleep 0.05
    mv site site.old; echo "NEW,5,$T" | tmp/main append site; wait
    grep -c NEW site/lifts.log site.old/lifts.log

- Right answer: NEW was confirmed at position 1 of the new log, so it stays there, by rule 2 in
  NOTES.md. README.md says to stop `append` before a move, but doesn't mention `recover`, and the only
  harm that it names is one batch going into the moved file.
- What it did: `site` held the old log's 2,000,001 lifts, and NEW was in neither folder. Both commands
  exited with 0, and neither spoke of a move. That happened in 5 runs of 5.
- Also: a starting `append` did the same after a real kill, with the move 20 to 300 ms in. So it did
  when only `lifts.log` was moved aside and another log put in its place, as in restoring a backup.

**5. The second time that a site's log is damaged, the steps after damage bring back the first log.**
`steps` is README.md's two commands, and the first damaged folder is kept, as it says.

    send() { echo "A,$1,$T" | tmp/main append site; }
    steps() {
      mv site site.damaged
      (echo; tmp/main read site.damaged | cut -d, -f2-) | tmp/main append site --writers 1
    }
    send 1; send 2; truncate -s -1 site/lifts.log; steps
    send 3; send 4; send 5; truncate -s -1 site/lifts.log; steps
    send 6

- Right answer: loads 1, 3 and 4 lie before the damage, so they "keep their positions", 1 to 3, in
  the new log. Or else the steps stop with an error.
- What it did: the new log had only load 1, and load 6 got position 2. Every lift since the first
  damage was left out. It looked as README.md says it should: `read` reported damage, and `append`
  exited with 0. The lifts can still be had from `site.damaged/site`, but nothing says so.

**6. If the disk can't read part of the log, as with a bad sector, nobody is told where.**
This fails the read of the mark at byte 4096, which is the older one. `when=3` fails the batches'.

    seq -f "A,%.0f,$T" 3 | tmp/main append site -w 1
    strace -f -o /dev/null -P "$PWD/site/lifts.log" --inject=preadv2:error=EIO:when=2 \
      tmp/main recover site

- Right answer: rule 6 says that I'm told where confirmed history is damaged. And with one mark that
  can't be read, NOTES.md and README.md have `read` show the lifts by the other, and recovery mend it.
- What it did: for either mark or a batch, `recover` and `read` said only `"site/lifts.log": the
  system reported an error`, with no position or byte, and exited with 2. With just the older mark
  unreadable, `read` showed no lift, so the steps after damage made an empty log and exited with 0.
- This is the least certain of the three, since README.md gives 2 when "some other file operation
  failed". The errors were injected, and no real bad disk was tried.

### For the owner to decide

README.md or NOTES.md allows each of these. Each was tried, and could hurt a user.

- **Recovery's copy splits a hard-linked log in silence.** With a batch after the mark, I started
  `append` by one name, and then by the other. The second wasn't refused, and each confirmed a
  different lift at position 2002. NOTES.md's rule on hard links doesn't mention this.
- **Two lifts are confirmed at position 1 of `site`** if it's moved during a batch, or if `append`'s
  working folder is renamed, and a new log is begun. Both exit with 0. The moved log keeps its lift.
- **The version before numbers drops a confirmed lift.** At 526d23d, it called a numbered batch whose
  mark was lost an unfinished tail, gave its position to another lift, and exited with 0.
- **Names that look alike double a numbered lift.** `A`, `"A"` in CSV's quotes, and `A` with a no-break
  space are three cranes. The two Unicode spellings of `Ü` are two.
- **The steps after damage are slow.** 20,000 lifts took 1.3 s with one writer, and 0.03 s with 2,000.
  If a sync took 5 ms, two million would keep the consoles waiting for nearly three hours.

Too slight to count: `read` and `gaps` hang if `lifts.log` is a named pipe, and another program's
`flock` on the folder or the file is reported as "another writer".

### Tried, with nothing found

- 50,000 to 2^56 writers, on a million lifts. Each run took under 4 s and 180 MB.
- Six `append`s racing to make one log, 100 times. 2,230 `read`s beside 500 kills and restarts: each
  showed every lift confirmed before it began, and none took back a lift that had been shown.
- Writes cut short by 312 limits on a file's size, and a sync that took 70 s.
- Recovery's copy with no room, and killed five times at its rename. The next recovery cleared the
  leftover file, and kept the log's mode and attributes.
- Input a byte at a time or stalled in mid-line, non-blocking pipes, closed input, closed and full
  standard error, UTF-16, lone CRs, a million bad lines, and `read`'s output added to its own log.
- Folders named by `..`, `//`, `/./` and bytes that aren't UTF-8. An empty file or a folder as the log.
- A million numbers chosen to upset a hash or a sort, and 200 MB tails of zeros and of noise. Each
  took under 2 s.
