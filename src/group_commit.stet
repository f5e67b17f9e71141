// Lets many tasks commit lifts at once. One task owns the log, and each of its batches is all the
// lifts that arrived during the last sync. There's no timer, so a lone lift isn't held up, and
// batches grow by themselves when the disk is slow.
//
//     with group_commit.Commits = group_commit.new() {
//       group_commit.run(edit log, () => tasks.map(lifts, lift => group_commit.commit(lift)))
//     }
must only panic explicitly

import tasks
import server/mailbox
import ./lift_log { CommitError, LiftLog }
import ./lifts { Lift }
import ./register { Outcome }

pub type Answer =
  | done(Outcome)  // The batch succeeded, and the lift at the outcome's position is synced.
  | failed(CommitError)
  | stopped_waiting  // The caller was canceled or ran out of time. The lift may still be saved.

pub shared port Commits = mailbox.Mailbox<Lift, Answer>

// A lift that's waiting, with the ticket by which its caller is answered.
type Call = (mailbox.Ticket, Lift)

// Returns what provides `Commits` for one call of `run`.
pub fn new() -> mailbox.Mailbox<Lift, Answer> { mailbox.new() }

// Serves `commit` for as long as `writers` runs.
pub fn run<R: Owned, E>(edit log: LiftLog, writers: fn() -> R fails E) -> R fails E {
  tasks.cancel_when_with(edit log, writers, owned => serve(edit owned))
}

// Adds the lift to the next batch, and waits until that has been synced or has failed.
pub fn commit(take lift: Lift) -> Answer {
  // It sends this lift, once, and passes on the reply. It never makes up an answer.
  claim mailbox.call.calls.size == 1
  claim before mailbox.call<Lift, Answer>(_, sent, _) { sent == lift }
  claim if result is not :stopped_waiting {
    last mailbox.call<Lift, Answer> returned reply and reply == result
  }

  mailbox.call(Commits, lift) catch _ { :stopped_waiting }
}

fn serve(edit log: LiftLog) {
  // Each batch that's gathered is served, once and as it is, and nothing else commits or replies.
  claim before serve_batch(_, calls) {
    last next_batch returned some(gathered)
      and gathered == calls
      and next_batch.calls.size == serve_batch.calls.size + 1
  }

  claim before next_batch { next_batch.calls.size == serve_batch.calls.size }
  claim last next_batch returned none
  claim never uses Commits except [next_batch, serve_batch, Commits.close]
  claim never uses files except [serve_batch]

  while next_batch() is some(calls) { serve_batch(edit log, calls) }

  Commits.close()
}

// Commits the callers' lifts as one batch, and then answers each of them.
fn serve_batch(edit log: LiftLog, calls: List<Call>) {
  // There's one commit, of these callers' lifts in order.
  claim LiftLog.commit.calls.size == 1
  claim before LiftLog.commit(_, lifts) { lifts == calls.map(call => call.1) }
  claim never uses files except [LiftLog.commit]

  // Each caller is answered once, and only after that commit. It hears its own lift's outcome, or
  // else the commit's error.
  claim Commits.reply.calls.size == calls.size
  claim before Commits.reply(ticket, heard) {
    index = Commits.reply.calls.size
    calls.get(index) is some(call) and ticket == call.0 and match heard {
      :done(outcome) => last LiftLog.commit returned outcomes and outcomes.get(index) == outcome
      :failed(error) => any LiftLog.commit failed cause { cause == error }
      :stopped_waiting => false
    }
  }

  batch = calls.map(((_, lift)) => lift)

  // A cancel mustn't interrupt the sync, which would block a log that has nothing wrong with it.
  answers = tasks.uncanceled(forever, () => answer(edit log, batch))
  for index, (ticket, _) in calls { Commits.reply(ticket, answers[index]) }
}

// Waits for a call, and returns it with all the others that are waiting, or none after a cancel.
fn next_batch() -> List<Call>? {
  // The batch has the calls that were taken from the mailbox, in order, and none was left waiting.
  claim (result is none) == (mailbox.receive<Lift, Answer> returned none)
  claim mailbox.receive.calls.size == 1
  claim if result is some(calls) {
    calls.size == Commits.try_receive.calls.size
      and last mailbox.receive<Lift, Answer> returned some(first)
      and calls[0] == first
      and last Commits.try_receive returned none
      and every index in 1..calls.size {
        Commits.try_receive.calls[index - 1].result is some(some(call)) and call == calls[index]
      }
  }

  claim never uses Commits.reply

  var calls: List<Call> = [try mailbox.receive(Commits)]

  // Let the writers that were just answered send their next lifts. Otherwise they'd split into two
  // groups that take turns, with twice the syncs. Even after a cancel, the first call is served.
  _ = tasks.sleep(0s)
  while Commits.try_receive() is some(call) { calls.push(call) }
  calls
}

// Commits the batch, and returns each caller's answer.
fn answer(edit log: LiftLog, batch: List<Lift>) -> List<Answer> {
  // The lifts are committed together, and in order.
  claim LiftLog.commit.calls.size == 1
  claim before LiftLog.commit(_, lifts) { lifts == batch }

  // Either everyone hears their own lift's outcome, or everyone hears a failure.
  claim result.size == batch.size
  claim every index, heard in result {
    if LiftLog.commit returned _ {
      heard is :done(outcome)
        and last LiftLog.commit returned outcomes
        and outcomes.get(index) == outcome
    } else {
      heard is :failed(_)
    }
  }

  outcomes = log.commit(batch) catch error { return List.filled(batch.size, Answer.failed(error)) }

  outcomes.map(outcome => Answer.done(outcome))
}
