// Lets many tasks commit lifts at once. One task owns the log, and each of its batches is all the
// lifts that arrived during the last sync. There's no timer, so a lone lift isn't held up, and
// batches grow by themselves when the disk is slow.
//
//     with group_commit.Commits = group_commit.new() {
//       group_commit.run(edit log, () => tasks.map(lifts, lift => group_commit.commit(lift)))
//     }
must only panic explicitly

import tasks
import server/mailbox
import ./history { Position }
import ./lift_log { CommitError, LiftLog }
import ./lifts { Lift }

pub type Answer =
  | confirmed(Position)
  | failed(CommitError)
  | stopped_waiting  // The caller was canceled or ran out of time. The lift may still be saved.

pub shared port Commits = mailbox.Mailbox<Lift, Answer>

// Returns what provides `Commits` for one call of `run`.
pub fn new() -> mailbox.Mailbox<Lift, Answer> { mailbox.new() }

// Serves `commit` for as long as `writers` runs.
pub fn run<R: Owned, E>(edit log: LiftLog, writers: fn() -> R fails E) -> R fails E {
  tasks.cancel_when_with(
    edit log,
    writers,
    owned => mailbox.serve_batches(Commits, Size.largest(), batch => answer(edit owned, batch)),
  )
}

// Adds the lift to the next batch, and waits until that has been synced or has failed.
pub fn commit(take lift: Lift) -> Answer {
  mailbox.call(Commits, lift) catch _ { :stopped_waiting }
}

// Commits the batch, and returns each caller's answer.
fn answer(edit log: LiftLog, batch: [Lift]) -> List<Answer> {
  // A cancel mustn't interrupt the sync, which would block a log that has nothing wrong with it.
  first = tasks.uncanceled(forever, () => log.commit(copy batch)) catch error {
    return List.filled(batch.size, Answer.failed(error))
  }

  List.filled_by(batch.size, index => Answer.confirmed(first + index))
}
