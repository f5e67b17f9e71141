import io
import sim
import system { FakeDisk }
import ./helpers { confirmed_lifts, lift, new_log, numbered_lift, recovered_lifts }

with Fs, Disk, FileInfo, FileControl = FakeDisk.new(), Commits = new()

// Has each writer commit its lifts one after another, and returns every lift with its answer.
fn write_together(edit log: LiftLog, writers: Size, lifts_each: Size) -> List<(Lift, Answer)> {
  by_writer = run(edit log, () => tasks.map_index(writers, writer => {
    List.filled_by(lifts_each, turn => {
      own = lift(writer * lifts_each + turn)
      (own, commit(own))
    })
  }))

  by_writer.flat_map(answers => copy answers)
}

fn expect_answers_match(answers: [(Lift, Answer)], saved: [Lift]) {
  for (own, heard) in answers {
    match heard {
      :done(:saved(position)) => expect saved.get(position - 1) == own
      :done(:repeat(_) | :conflict(_)) => panic("these lifts have no numbers")
      :failed(:not_saved(_) | :moved | :blocked) => expect not saved.has(own)
      :failed(:in_doubt(_)) | :stopped_waiting => {}
    }
  }

  for found in saved { expect saved.count(other => other == found) == 1 }
}

test "writers that wait at the same time share a sync" {
  var log = new_log()
  syncs_before = Disk.sync_yielding.calls.size
  answers = write_together(edit log, writers: 50, lifts_each: 4)
  expect answers.all(((_, heard)) => heard is :done(:saved(_)))
  expect Disk.sync_yielding.calls.size - syncs_before == 4
  expect_answers_match(answers, confirmed_lifts())
}

test "a lone writer isn't kept waiting for a batch to fill" {
  sim.set_max_delay(0ms)
  var log = new_log()
  began = Clock.monotonic()
  expect run(edit log, () => commit(lift(1))) == :done(:saved(1))
  expect Clock.monotonic() - began == 0ms
}

test "a failed sync fails everyone in its batch, and everyone after them until recovery" {
  var log = new_log()
  Disk.failing_syncs = 1
  answers = write_together(edit log, writers: 5, lifts_each: 2)
  for index, (_, heard) in answers {
    expect if index % 2 == 0 { heard is :failed(:not_saved(_)) } else { heard == :failed(:blocked) }
  }

  log.close()
  var recovered = LiftLog.open("site")
  with Commits = new() {
    expect run(edit recovered, () => commit(lift(1))) == :done(:saved(1))
  }
}

test "a move fails everyone in the next batch, and everyone after them" {
  var log = new_log()
  io.rename("site", "old")
  before = io.read("old/lifts.log")
  for index, (_, heard) in write_together(edit log, writers: 5, lifts_each: 2) {
    expect heard == :failed(if index % 2 == 0 { :moved } else { :blocked })
  }

  expect io.read("old/lifts.log") == before
}

test "a writer that stops waiting doesn't block the log" {
  var log = new_log()
  patience = 1ms * each(0..8)
  heard = run(edit log, () => tasks.limit_waits(patience, () => commit(lift(1))))
  expect not log.is_blocked
  expect_answers_match([(lift(1), heard)], confirmed_lifts())
}

test "in any order of tasks, everyone is confirmed at a position of their own" {
  var log = new_log()
  answers = simulate(only: [], () => write_together(edit log, writers: 4, lifts_each: 3))
  expect answers.all(((_, heard)) => heard is :done(:saved(_)))
  expect confirmed_lifts().size == 12
  expect_answers_match(answers, confirmed_lifts())
}

test "whatever the disk does, each answer still holds after a power cut" {
  var log = new_log()
  answers = simulate(() => write_together(edit log, writers: 3, lifts_each: 3))
  Disk.restart(Sim.below(9))
  expect_answers_match(answers, recovered_lifts())
}

test "a power cut at any moment loses no confirmed lift" {
  var log = new_log()
  Disk.garbles_torn_writes = true
  Disk.power_loss_after = each(0..=9)
  answers = write_together(edit log, writers: 3, lifts_each: 3)
  Disk.restart(each(0..8))
  expect_answers_match(answers, recovered_lifts())
}

// Has four writers send the numbers 1 to 3, two with one load and two with another.
fn send_copies(edit log: LiftLog) -> List<(Lift, Answer)> {
  by_writer = run(edit log, () => tasks.map_index(4, writer => {
    List.filled_by(3, turn => {
      own = Lift { ..numbered_lift(turn + 1), load_kg: u64(writer % 2) }
      (own, commit(own))
    })
  }))

  by_writer.flat_map(answers => copy answers)
}

fn expect_one_copy(answers: [(Lift, Answer)], saved: [Lift]) {
  for (own, heard) in answers {
    match heard {
      :done(:saved(position) | :repeat(position)) => expect saved.get(position - 1) == own
      :done(:conflict(position)) => expect saved.get(position - 1) is some(other)
        and other.number == own.number
        and other != own
      :failed(_) | :stopped_waiting => {}
    }
  }

  for found in saved {
    expect saved.count(other => other.number == found.number) == 1
  }
}

test "in any order of tasks, one copy is saved and the others are its repeats or conflicts" {
  var log = new_log()
  answers = simulate(only: [], () => send_copies(edit log))
  expect answers.count(((_, heard)) => heard is :done(:saved(_))) == 3
  expect answers.count(((_, heard)) => heard is :done(:repeat(_))) == 3
  expect answers.count(((_, heard)) => heard is :done(:conflict(_))) == 6
  expect_one_copy(answers, confirmed_lifts())
}

test "if the first copy's sync fails, every copy hears a failure" {
  var log = new_log()
  Disk.failing_syncs = 1
  for (own, heard) in send_copies(edit log) {
    expect if own.number == 1 {
      heard is :failed(:not_saved(_))
    } else {
      heard == :failed(:blocked)
    }
  }
}

test "whatever the disk does, each copy's answer still holds after a power cut" {
  var log = new_log()
  answers = simulate(() => send_copies(edit log))
  Disk.restart(Sim.below(9))
  expect_one_copy(answers, recovered_lifts())
}
