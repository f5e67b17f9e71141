// Lets many tasks commit lifts at once. One task owns the log, and each of its batches is all the
// lifts that arrived during the last sync. There's no timer, so a lone lift isn't held up, and
// batches grow by themselves when the disk is slow.
//
//     with group_commit.Commits = group_commit.new() {
//       group_commit.run(edit log, () => tasks.map(lifts, lift => group_commit.commit(lift)))
//     }
must only panic explicitly

import tasks
import server/mailbox
import ./history { Position }
import ./lift_log { CommitError, LiftLog }
import ./lifts { Lift }

pub type Answer =
  | confirmed(Position)
  | failed(CommitError)
  | stopped_waiting  // The caller was canceled or ran out of time. The lift may still be saved.

pub shared port Commits = mailbox.Mailbox<Lift, Answer>

// Returns what provides `Commits` for one call of `run`.
pub fn new() -> mailbox.Mailbox<Lift, Answer> { mailbox.new() }

// Serves `commit` for as long as `writers` runs.
pub fn run<R: Owned, E>(edit log: LiftLog, writers: fn() -> R fails E) -> R fails E {
  tasks.cancel_when_with(edit log, writers, owned => serve(edit owned))
}

// Adds the lift to the next batch, and waits until that has been synced or has failed.
pub fn commit(take lift: Lift) -> Answer {
  mailbox.call(Commits, lift) catch _ { :stopped_waiting }
}

fn serve(edit log: LiftLog) {
  while next_batch() is some(calls) {
    batch = calls.map(((_, lift)) => lift)

    // A cancel mustn't interrupt the sync, which would block a log that has nothing wrong with it.
    answers = tasks.uncanceled(forever, () => answer(edit log, batch))
    for index, (ticket, _) in calls { Commits.reply(ticket, answers[index]) }
  }

  Commits.close()
}

// Waits for a call, and returns it with all the others that are waiting, or none after a cancel.
fn next_batch() -> List<(mailbox.Ticket, Lift)>? {
  var calls: List<(mailbox.Ticket, Lift)> = [try mailbox.receive(Commits)]

  // Let the writers that were just answered send their next lifts. Otherwise they'd split into two
  // groups that take turns, with twice the syncs. Even after a cancel, the first call is served.
  _ = tasks.sleep(0s)
  while Commits.try_receive() is some(call) { calls.push(call) }
  calls
}

// Commits the batch, and returns each caller's answer.
fn answer(edit log: LiftLog, batch: List<Lift>) -> List<Answer> {
  proved require batch.size > 0

  // The lifts are committed together, and in order.
  claim LiftLog.commit.calls.size == 1
  claim before LiftLog.commit(_, lifts) { lifts == batch }

  // Either everyone is confirmed, each at the next position, or nobody is.
  claim result.size == batch.size
  claim every index, heard in result {
    if LiftLog.commit returned _ {
      heard is :confirmed(position) and position == old log.end.lift_count + index + 1
    } else {
      heard is :failed(_)
    }
  }

  first = log.commit(batch) catch error { return List.filled(batch.size, Answer.failed(error)) }

  List.filled_by(batch.size, index => Answer.confirmed(first + index))
}
