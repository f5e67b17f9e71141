import file_details
import system { FakeDisk }
import ./helpers {
  Sent, confirmed_lifts, lift, lift_range, model_commit, new_log, numbered_lift, recovered_lifts,
  sample_log, saved_at,
}
import ./history { Position }
import ./log_folder { InUse, Moved }
import ./reader

with Fs, Disk, FileInfo, FileControl = FakeDisk.new()

test "positions count up from 1, across batches and restarts" {
  var log = new_log()
  expect log.commit(lift_range(1, 2)) == saved_at(1, 2)
  expect log.commit(lift_range(3, 5)) == saved_at(3, 5)
  log.close()

  var reopened = new_log()
  expect reopened.commit([lift(6)]) == [:saved(6)]
  expect confirmed_lifts() == lift_range(1, 6)
}

test "a new mark never overwrites the one before it, in case it's torn" {
  var log = new_log()
  for number in 1..=3 {
    expect log.commit([lift(number)]) == [:saved(number)]
    file = io.read(file_in("site"))
    marks = Slot.all.filter_map(
      slot => layout.decode_mark(file[slot.offset..slot.offset + layout.mark_size])
    )
    expect marks.map(mark => Int(mark.lift_count)).sorted() == [number - 1, number]
  }
}

test "a log has one writer at a time" {
  log = new_log()
  expect LiftLog.open("site") fails InUse {}
  log.close()
  expect recovered_lifts() == []
}

test "a hard link to an open log doesn't let in a second writer" {
  var log = new_log()
  io.make_folders("snapshot")
  file_details.make_hard_link(file_in("site"), file_in("snapshot"))
  expect LiftLog.open("snapshot") fails InUse {}
  expect log.commit([lift(1)]) == [:saved(1)]
}

// A way for the file in the folder "site" to turn up in the folder "other".
type Alias = hard_link | moved_file | link_to_file | link_to_folder

fn Alias.make(self) {
  if self is not :link_to_folder { io.make_folders("other") }
  match self {
    :hard_link => file_details.make_hard_link(file_in("site"), file_in("other"))
    :moved_file => io.rename(file_in("site"), file_in("other"))
    :link_to_file => file_details.make_symlink("../site/lifts.log", file_in("other"))
    :link_to_folder => file_details.make_symlink("site", "other")
  }
}

test "by whatever name a second writer comes, no confirmed lift is written over" {
  // If its batch has no mark, the first writer's recovery puts a copy in the file's place.
  io.make_folders("site")
  io.save(file_in("site"), sample_log([1], marked: each(0, 1)).bytes)
  var log = LiftLog.open("site"), confirmed: List<(Outcome, Lift)> = [(:saved(1), lift(1))]
  alias = each(Alias.all)
  alias.make()

  {
    var second = LiftLog.open("other")
    confirmed.push((second.commit([lift(2)])[0], lift(2)))
  } catch _ {}

  // A writer stops while its file is away, so it's brought back for this batch.
  if alias is :moved_file { io.rename(file_in("other"), file_in("site")) }
  confirmed.push((log.commit([lift(3)])[0], lift(3)))
  if alias is :moved_file { alias.make() }

  var saved = List<(Outcome, Lift)>()
  _ = reader.read("other", (position, found) => saved.push((:saved(position), found)))
  expect saved == confirmed
}

test "a log can be written through a link to its folder, but not to its file" {
  new_log().close()
  alias = each(Alias.link_to_folder, Alias.link_to_file)
  alias.make()
  if alias is :link_to_folder {
    LiftLog.open("other").close()
  } else {
    expect LiftLog.open("other") fails io.Error { reason: :link, .. }
  }
}

test "a failed sync fails its batch, and blocks the log until recovery" {
  var log = new_log()
  expect log.commit([lift(1)]) == [:saved(1)]
  Disk.failing_syncs = 1
  Disk.false_sync_failures = each(0, 1)
  expect log.commit(lift_range(10, 700)) fails :not_saved(_)

  // The disk works again, but nothing is sent to it.
  changes = Disk.changes_tried
  expect log.commit([lift(20)]) fails :blocked
  log.close()
  expect Disk.changes_tried == changes

  var recovered = LiftLog.open("site")
  expect recovered.commit([lift(2)]) == [:saved(2)]
  Disk.restart(each(0..4))
  expect recovered_lifts() == lift_range(1, 2)
}

test "a full disk fails the batch, and loses nothing else" {
  var log = new_log()
  expect log.commit([lift(1)]) == [:saved(1)]
  Fs.free_bytes = 30
  expect log.commit(lift_range(2, 9)) fails :not_saved(io.Error { reason: :full, .. })
  expect log.commit([lift(2)]) fails :blocked
  log.close()
  expect recovered_lifts() == [lift(1)]
}

test "a lift isn't confirmed once an older backup has been copied over the open log" {
  var log = new_log()
  expect log.commit([lift(1)]) == [:saved(1)]
  backup = io.read(file_in("site"))
  expect log.commit([lift(2)]) == [:saved(2)]

  file = io.open_to_write(file_in("site"))
  file.resize(0)
  file.add(backup)
  expect log.commit([lift(3)]) fails :not_saved(io.Error { reason: :changed, .. })
  expect log.commit([lift(3)]) fails :blocked
  log.close()
  expect recovered_lifts() == [lift(1)]
}

test "whatever size the open log is given, a lift is readable or else the file is left alone" {
  var log = new_log()
  expect log.commit([lift(1)]) == [:saved(1)]
  whole_size = log.end.offset
  size = each(0, layout.mark_size, layout.start.offset, whole_size - 1, whole_size, whole_size + 1)
  io.open_to_write(file_in("site")).resize(size)
  resized = io.read(file_in("site"))

  outcomes = log.commit([lift(2)]) catch _ {
    expect size != whole_size and io.read(file_in("site")) == resized
    return
  }

  expect outcomes == [:saved(2)] and confirmed_lifts() == lift_range(1, 2)
}

// What another program may do to the log's names. One that can't be done is skipped.
type Meddling =
  | move_file
  | move_file_back
  | remove_file
  | put_copy
  | put_link
  | move_folder
  | move_folder_back
  | remove_folder
  | put_folder
  | put_file_as_folder

// Only the writer's own file has this mode, which tells it from a copy.
const own_mode = 0o604

fn Meddling.apply(self) {
  path = file_in("site")
  match self {
    :move_file => io.rename_new(path, "site/old.log")
    :move_file_back => io.rename("site/old.log", path)
    :remove_file => io.remove(path)
    :put_copy => {
      backup = io.read("backup")
      io.remove(path)
      io.save_new(path, backup)
    }
    :put_link => file_details.make_symlink("old.log", path)
    :move_folder => io.rename_new("site", "old")
    :move_folder_back => io.rename("old", "site")
    :remove_folder => io.remove_tree("site")
    :put_folder => io.make_folders("site")
    :put_file_as_folder => io.save_new("site", "")
  }
}

test "whatever is done to its names, a log confirms a lift just while it's in its place" (
  rounds: List<List<Meddling>>,
) {
  var log = new_log(), confirmed = 0, has_left = false
  file_details.chmod(file_in("site"), own_mode)
  own_file = io.open(file_in("site"))
  for round in rounds {
    io.save("backup", own_file.read_all(), durable: false)
    for meddling in round {
      meddling.apply() catch io.Error(_) {}
    }

    has_left = has_left or file_details.metadata(file_in("site"), follow: false)?.mode != own_mode

    if has_left {
      writes = Disk.write_at.calls.size
      reason: CommitError = if log.is_blocked { :blocked } else { :moved }
      expect log.commit([lift(confirmed + 1)]) fails CommitError(error) and error == reason
      expect log.is_blocked and Disk.write_at.calls.size == writes
    } else {
      confirmed += 1
      expect log.commit([lift(confirmed)]) == [:saved(confirmed)]
      expect confirmed_lifts() == lift_range(1, confirmed)
    }
  }
}

test "a log that's moved away and back is only blocked if a batch came meanwhile" {
  var log = new_log()
  (away, back) = each(
    (Meddling.move_file, Meddling.move_file_back),
    (Meddling.move_folder, Meddling.move_folder_back),
  )
  away.apply()
  back.apply()
  expect log.commit([lift(1)]) == [:saved(1)]

  away.apply()
  expect log.commit([lift(2)]) fails :moved
  back.apply()
  expect log.commit([lift(2)]) fails :blocked
  log.close()
  expect recovered_lifts() == [lift(1)]
}

test "a commit doesn't mind a new folder, so long as the log's name stands for its file" {
  var log = new_log()
  Meddling.move_folder.apply()
  Meddling.put_folder.apply()
  io.rename(file_in("old"), file_in("site"))
  expect log.commit([lift(1)]) == [:saved(1)]
  expect confirmed_lifts() == [lift(1)]
}

test "closing a log that was removed says so, even if that's only found by the sync" {
  var log = new_log()
  expect log.commit([lift(1)]) == [:saved(1)]
  if each(true, false) {
    each(Meddling.remove_file, Meddling.remove_folder).apply()
  } else {
    Disk.sync_yielding.answer_next(:failed(:missing))
  }

  expect log.close() fails Removed {}
}

test "a link to the moved file doesn't stand in for it" {
  var log = new_log()
  Meddling.move_file.apply()
  Meddling.put_link.apply()
  expect log.commit([lift(1)]) fails :moved
}

test "a batch isn't written if the log's name can't be looked up" {
  var log = new_log()
  FileInfo.stat.answer_next(:failed(:denied))
  expect log.commit([lift(1)]) fails :not_saved(io.Error { reason: :denied, .. })
  expect log.commit([lift(1)]) fails :blocked
  log.close()
  expect recovered_lifts() == []
}

test "a batch that can't be cut off is in doubt" {
  var log = new_log()
  Disk.failing_syncs = 1
  Disk.truncate_and_reopen.answer_next(:failed(:other))
  expect log.commit(lift_range(1, 2)) fails :in_doubt(_)
  expect confirmed_lifts() == []
  log.close()

  expect recovered_lifts() == lift_range(1, 2)
  Disk.restart(0)
  expect confirmed_lifts() == lift_range(1, 2)
}

test "a batch whose mark can't be written is in doubt" {
  var log = new_log()
  Fs.failing_changes = [2]
  expect log.commit(lift_range(1, 2)) fails :in_doubt(_)
  expect log.commit([lift(3)]) fails :blocked
  log.close()
  expect recovered_lifts() == lift_range(1, 2)
}

test "damage to the last confirmed batch is found after a kill, or a close and a power cut" {
  var log = new_log()
  expect log.commit([lift(1)]) == [:saved(1)]
  if each(true, false) {
    Disk.kill_process()
  } else {
    log.close()
    Disk.restart(0)
  }

  path = file_in("site")
  io.save(path, io.read(path)[..layout.start.offset])
  expect LiftLog.open("site") fails history.Damage { problem: :cut_short, .. }
}

// A run of the program, which commits batches of these sizes until its fault, and then ends.
data Run { batch_sizes: List<BatchSize>, fault: Fault, changes_before: Step, ending: Ending }
  where batch_sizes.size <= 4

table BatchSize | lifts: Size {
  single        | 1
  few           | 3
  two_blocks    | 400
}

type Step = Int where 0 <= it <= 24
type Fault = no_fault | one_error | errors_from_then_on | power_cut
type Ending = kill | kill_and_forget_cache | power_cut(seed: u8)

// What callers have heard: `confirmed` has to be in the log, and `in_doubt` may follow it.
data Heard { confirmed: List<Lift> = [], in_doubt: List<Lift> = [], sent: Size = 0 }

fn Heard.check_recovered(edit self) {
  found = confirmed_lifts()
  expect found == @confirmed or found == @confirmed + @in_doubt
  (@confirmed, @in_doubt) = (found, [])
}

fn play(run: Run, edit heard: Heard) {
  var log = new_log()
  heard.check_recovered()
  for size in run.batch_sizes {
    batch = lift_range(heard.sent + 1, heard.sent + size.lifts)
    heard.sent += size.lifts
    outcomes = log.commit(batch) catch error {
      if error is :in_doubt(_) { heard.in_doubt = batch }
      continue
    }

    expect outcomes == saved_at(heard.confirmed.size + 1, heard.confirmed.size + batch.size)
    heard.confirmed.extend(batch)
  }
}

fn with_faults(runs: [Run], play_run: fn(Run) fails io.Error | history.Damage | InUse | Moved) {
  Disk.garbles_torn_writes = true
  for run in runs {
    match run.fault {
      :no_fault => {}
      :one_error => Fs.failing_changes = [run.changes_before]
      :errors_from_then_on => Fs.failing_changes = [run.changes_before, 0, 0, 0, 0]
      :power_cut => Disk.power_loss_after = run.changes_before
    }

    play_run(run) catch io.Error(_) { expect run.fault is not :no_fault }
    Fs.failing_changes = []
    if run.fault is :power_cut { Disk.restart(run.changes_before) }
    match run.ending {
      :kill => Disk.kill_process()
      :kill_and_forget_cache => {
        Disk.kill_process()
        Disk.drop_cache()
      }
      :power_cut(seed) => Disk.restart(seed)
    }
  }
}

test "through any series of faults, the log has just what callers were told" (runs: List<Run>) {
  var heard = Heard {}
  with_faults(runs, run => play(run, edit heard))
  new_log().close()
  heard.check_recovered()
}

// Sends `lifts` from the beginning, as a console does after a crash, and adds to `confirmed`.
fn send_again(run: Run, lifts: [Lift], edit confirmed: List<(Position, Lift)>) {
  var log = new_log(), model = confirmed_lifts(), sent = 0
  for size in run.batch_sizes {
    batch = copy lifts[sent..].first_items(size.lifts)
    sent += batch.size
    outcomes = log.commit(batch) catch _ { continue }
    expect outcomes == model_commit(edit model, batch)
    for index, outcome in outcomes {
      if outcome is :saved(position) | :repeat(position) {
        confirmed.push((position, batch[index]))
      }
    }
  }
}

test "through any series of faults, a numbered lift is saved once and keeps its position" (
  runs: List<Run>,
  sent: List<Sent>,
) {
  lifts = sent.map(choice => choice.lift())
  var confirmed = List<(Position, Lift)>()
  with_faults(runs, run => send_again(run, lifts, edit confirmed))

  new_log().close()
  saved = confirmed_lifts()
  for (position, own) in confirmed { expect saved.get(position - 1) == own }
  numbered = saved.filter(found => found.number is not none)
  expect Set.of(numbered.map(found => (found.crane, found.number))).size == numbered.size
}

test "a batch with nothing new changes nothing, and doesn't block the log" {
  var log = new_log()
  expect log.commit([numbered_lift(1)]) == [:saved(1)]
  changes = Disk.changes_tried
  expect log.commit([numbered_lift(1), Lift { ..numbered_lift(1), load_kg: 9 }])
    == [:repeat(1), :conflict(1)]
  expect Disk.changes_tried == changes
  expect log.commit([numbered_lift(2)]) == [:saved(2)]
}

test "a log that's moved, cut or blocked refuses a repeat" {
  var log = new_log()
  expect log.commit([numbered_lift(1)]) == [:saved(1)]
  if each(true, false) {
    Meddling.move_file.apply()
    expect log.commit([numbered_lift(1)]) fails :moved
    Meddling.move_file_back.apply()
  } else {
    io.open_to_write(file_in("site")).resize(layout.start.offset)
    expect log.commit([numbered_lift(1)]) fails :not_saved(io.Error { reason: :changed, .. })
  }

  expect log.commit([numbered_lift(1)]) fails :blocked
}

test "a lift whose sync failed is new if it was cut off, and known if recovery kept it" {
  var log = new_log()
  is_kept = each(false, true)
  Disk.failing_syncs = 1
  if is_kept { Disk.truncate_and_reopen.answer_next(:failed(:other)) }
  expect log.commit([numbered_lift(1)]) fails CommitError(error)
    and (error is :in_doubt(_)) == is_kept
  expect log.commit([numbered_lift(1)]) fails :blocked
  log.close()

  var recovered = LiftLog.open("site")
  expect recovered.commit([numbered_lift(1)]) == [if is_kept { :repeat(1) } else { :saved(1) }]
  Disk.restart(0)
  expect recovered_lifts() == [numbered_lift(1)]
}
