# Reviews

## 2027-01-06, at 8b4f06b

Three bugs were found, each seen in the built program. None is fixed here.

### Bugs, worst first

**1. A numbered lift is saved twice if its file begins with a byte-order mark and follows another.**
Spreadsheets often write CSV files with that mark.

    printf '\357\273\277A,#2,5,2027-01-06T08:30:00Z\n' > day.csv
    cat day.csv day.csv | tmp/main append site

- Right answer: the log has one lift, and the second line is a repeat, or at least is refused. The two
  lines are the same bytes, and rule 11 in NOTES.md says that the log has a numbered lift at most once.
- What it did: it confirmed positions 1 and 2, gave no warning, and exited with 0. The second lift
  belongs to a new crane, U+FEFF and then `A`, which looks just like `A`.
- Also: with day.csv sent between A's #1 and #3, `gaps` prints `A,1,3,2`, though #2 was confirmed.
  Sending day.csv again by itself then doubles the lift, at position 4.

**2. If damage lies after the mark, the steps after damage lose intact, confirmed lifts before it.**

    send() { echo "A,$1,2027-01-06T08:30:00Z" | tmp/main append site; }
    send 1; head -c 8192 site/lifts.log > marks; send 2; send 3; send 4
    dd if=marks of=site/lifts.log conv=notrunc
    printf X | dd of=site/lifts.log bs=1 seek=8300 conv=notrunc
    tmp/main recover site    # "the log is damaged after position 2", exit code 3
    tmp/main read site

- Right answer: README.md's steps carry lifts 1 and 2 into the new log. NOTES.md says that "`read`
  prints the lifts before any damage", and README.md that it "reports the damage once more".
- What it did: `read` printed only lift 1, named no damage, said "run recover" and exited with 4. But
  `recover` refuses this log, so no command shows lift 2. The steps made a log of one lift, their
  `append` exited with 0, and the next lift got position 2.
- It takes old marks as well as damage, but a backup that's copied while `append` runs has old marks.
  With one bit flipped near the end of such a backup, `recover` found 1,030,792 lifts intact, of which
  the marks cover 1,026,800.
- `gaps` likewise prints cranes for a log that `recover` calls damaged. With #1, #3 and #2 confirmed in
  turn, and the last batch and its mark both damaged, it printed `A,1,3,2`, warned, and exited with 4.

**3. `append` and `recover` refuse a folder whose name ends in `/.`** (minor).

    echo A,1,2027-01-06T08:30:00Z | tmp/main append site/.

- Right answer: the lift is saved, as it is for `site`, `site/./` and `.`. `read site/.` works too.
- What it did: it made the folder and an empty log, said "(an invalid path, such as one with a name
  that's empty, . or .., or contains a slash)", and exited with 2. `"$PWD/."` fails the same way.

### For the owner to decide

README.md or NOTES.md allows each of these. Each was tried, and could hurt a user.

- **A removed log starts again in silence.** After `rm site/lifts.log`, `append site` gives out
  position 1 again and exits with 0, though rule 6 says that I'm told of missing history.
- **Damage to both marks puts every lift out of reach.** With the first 8,192 bytes zeroed and every
  batch intact, damage is reported, and the steps after damage make an empty log.
- **An open log that's overwritten at the same size goes unnoticed** (accepted before lifts had
  numbers). I used `cp` to put a log of #3 and #4 over an open one of #1 and #2. #1 was then confirmed
  as a repeat though it's nowhere in the file, and #3 was saved a second time. Every command exited
  with 0. After a flipped bit, too, `append` confirms lifts and repeats that `read` can't reach.
- **One lift dated far ahead undoes `--since` for its crane.** With #1 dated 2099, #3 and #5 a year
  ago, and #6 in this shift, the report is `C,1,6,2 4`. The old gaps stay in every shift's report.
- **`--since` hides losses at the start of a shift** (as the ticket asks). #1 at 05:00 and #4 at 07:00,
  since 06:00, give `B,4,4,`.
- **The two double failures** (already accepted) each gave a confirmed lift's position out again.
- **Old marks put back under an idle writer** make `read` leave out a confirmed lift and exit with 0.

One more, too slight to count: `gaps site --since 2027-01-06 08:30:00Z`, without quotes, exits with 2,
but blames FOLDER and doesn't name `--since`.

### Tried, with nothing found

- 33 forms of time, as a lift's and as `--since`: years 0 and 9999, leap seconds and cut zones. The
  limits of numbers and loads, odd names and folders, CR LF, and a 100 MB name.
- 300 random logs with repeats, conflicts and tied times, and 2,700 reports of `gaps --since` on them,
  against a separate model.
- A cut and a flipped bit at every byte of a small log's batches. Each gave 3, and changed nothing.
- 60 kills by three signals, with 1 to 20,000 writers. No confirmed lift was lost or doubled.
- Failed syncs in recovery, in a batch with copies, and at closing. Closed and full output.
- A second writer, hard and symbolic links, a folder replaced while in use, one log inside another's
  folder, and piping the program into itself.
- Two million lifts: from nine cranes, each from its own, with falling numbers, and all the same.
  `append` took at most 6 s, and `gaps` and `recover` under 1 s.
