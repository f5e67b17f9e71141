import file_details
import system { FakeDisk }
import ./helpers { lift, new_log, sample_log }
import ./lift_log { LiftLog }

with Fs, Disk, FileInfo, FileControl = FakeDisk.new()

fn remainder() -> Remainder {
  read("site", (_, _) => {})
}

fn add_torn_tail() { io.open_to_write(file_in("site")).add([7, 7, 7]) }

test "a writer that comes or goes during a read doesn't change what it reports" {
  var writer: LiftLog? = new_log()
  if edit writer is some(log) { expect log.commit([lift(1)]) == [:saved(1)] }
  add_torn_tail()
  expect read("site", (_, _) => writer = none) == :work_in_progress
  expect read("site", (_, _) => writer = new_log()) == :maybe_lifts(3)
  expect writer is not none and remainder() == :nothing
}

test "marks that only seem unreadable, as they may while they're written, aren't damage" {
  new_log().close()
  add_torn_tail()
  for _ in 0..each(1, 2, 3) { Disk.read_at.answer_next(:ok(0)) }
  expect remainder() == :maybe_lifts(3)
}

test "a writer that has another file doesn't vouch for the one that took its place" {
  log = new_log()
  io.rename(file_in("site"), "site/old.log")
  io.save(file_in("site"), sample_log([1], marked: 0).bytes)
  expect remainder() is :maybe_lifts(_)
  log.close()
}

test "where the sign doesn't work, a writer carries on and a reader can't tell" {
  if each(true, false) {
    Disk.lock.answer_next(:failed(:unsupported))
  } else {
    Disk.is_locked.answer_next(:failed(:unsupported))
  }

  var log = new_log()
  expect log.commit([lift(1)]) == [:saved(1)]
  add_torn_tail()
  expect remainder() == :maybe_lifts(3)
  log.close()
}

test "a reader needs no right to write, even to see a writer" {
  log = new_log()
  add_torn_tail()
  file_details.chmod(file_in("site"), 0o444)
  file_details.chmod("site", 0o555)
  expect remainder() == :work_in_progress
  log.close()
}
