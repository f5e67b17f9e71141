import system { FakeDisk }
import tasks
import ./helpers { lift_range, sample_log, with_byte_changed }
import ./history { Damage }
import ./layout { Slot }

with Fs, Disk, FileInfo, FileControl = FakeDisk.new()

// Recovers a sample log, and checks that the lifts that were passed on are just those that it kept.
fn recover_log() -> Recovered {
  var seen = List<Lift>()
  recovered = recover(log_folder.lock("."), (position, lift) => {
    seen.push(lift)
    expect position == seen.size
  })

  expect seen == lift_range(1, recovered.end.lift_count)
  recovered
}

fn expect_recovery(lift_count: Size, report: Report) {
  recovered = recover_log()
  expect recovered.end.lift_count == lift_count and recovered.report == report
}

fn batches_in(log: [u8]) -> [u8] { log[layout.start.offset..] }

// Checks that the file has just the batches of `expected`, marked, and that a power cut keeps them.
fn expect_settled(expected: helpers.SampleLog) {
  Disk.restart(0)
  expect batches_in(io.read("lifts.log")) == batches_in(expected.bytes)
  expect io.read("lifts.log")
    .starts_with(layout.mark_blocks(expected.boundaries[expected.boundaries.size - 1]))
}

test "a sound log keeps its lifts" {
  log = sample_log([2, 1], marked: 2)
  io.save("lifts.log", log.bytes)
  expect_recovery(lift_count: 3, report: Report {})
  expect_settled(log)
}

test "an unfinished tail is dropped" {
  log = sample_log([2, 3], marked: 1)
  torn_size = each(1, layout.header_size, layout.header_size + 5)
  io.save("lifts.log", log.bytes[..log.boundaries[1].offset + torn_size])
  expect_recovery(lift_count: 2, report: Report { dropped_bytes: torn_size })
  expect_settled(sample_log([2], marked: 1))
}

test "a whole batch whose mark was lost is kept" {
  log = sample_log([2, 3], marked: 1)
  io.save("lifts.log", log.bytes + [7, 7, 7])
  expect_recovery(lift_count: 5, report: Report { unmarked_lifts: 3, dropped_bytes: 3 })
  expect_settled(log)
}

test "a batch whose sync failed isn't marked until it's really on the disk" {
  log = sample_log([2, 600], marked: 1)
  synced_size = log.boundaries[1].offset
  io.save("lifts.log", log.bytes[..synced_size])
  file = io.open_to_write("lifts.log")
  file.add(log.bytes[synced_size..])
  Disk.failing_syncs = 1
  expect file.sync() fails _
  expect Disk.has_lost_writes()

  expect recover_log().end.lift_count == 602
  expect_settled(log)
}

test "an unreadable mark is written again" {
  log = sample_log([2, 1], marked: 2)
  io.save("lifts.log", with_byte_changed(log.bytes, each(Slot.all).offset))
  recovered = recover_log()
  expect recovered.end.lift_count == 3 and recovered.report.has_mended_mark
  expect_settled(log)
}

test "a damaged log is reported and left as it is" {
  log = sample_log([2, 1, 1], marked: 2)
  at = log.boundaries[each(0, 1)]
  damaged = with_byte_changed(log.bytes, at.offset)
  io.save("lifts.log", damaged)
  expect recover_log() fails Damage(damage) and damage == Damage { at, problem: :bad_header }
  expect io.read("lifts.log") == damaged
}

test "any harm to a confirmed batch is reported, whichever marks are harmed with it" {
  log = sample_log([2, 1, 3], marked: 3)
  (spoils_earlier, spoils_later, is_cut) = (each(false, true), each(false, true), each(false, true))
  var spoiled = copy log.bytes
  if spoils_earlier { spoiled = with_byte_changed(spoiled, Slot.first.offset) }
  if spoils_later { spoiled = with_byte_changed(spoiled, Slot.second.offset) }
  for offset in layout.start.offset..log.bytes.size {
    damaged = if is_cut { copy spoiled[..offset] } else { with_byte_changed(spoiled, offset) }

    // With nothing left of the last batch or its mark, nothing shows that it was ever there.
    if spoils_later and not spoils_earlier and damaged.size == log.boundaries[2].offset { continue }

    io.save("lifts.log", damaged, durable: false)
    expect recover_log() fails Damage(_)
    expect io.read("lifts.log") == damaged
  }
}

test "a disk error at any step of recovery is made good by the next one" {
  log = sample_log([2, 3], marked: each(1, 2))
  io.save("lifts.log", log.bytes + [7, 7, 7])
  Fs.failing_changes = [each(0..18)]
  _ = recover_log() catch io.Error(_) {}
  Fs.failing_changes = []

  expect recover_log().end.lift_count == 5
  expect_settled(log)
}

test "a power cut at any step of recovery loses nothing" {
  log = sample_log([2, 3], marked: each(1, 2))
  has_torn_mark = each(false, true)
  io.save(
    "lifts.log",
    (if has_torn_mark { with_byte_changed(log.bytes, 0) } else { log.bytes }) + [7, 7, 7],
  )
  Disk.garbles_torn_writes = true
  Disk.power_loss_after = each(0..18)
  _ = recover_log() catch io.Error(_) {}
  Disk.restart(each(0..8))

  expect recover_log().end.lift_count == 5
  expect_settled(log)
}

test "the tests above try every step of recovery" {
  io.save("lifts.log", sample_log([2, 3], marked: 1).bytes + [7, 7, 7])
  changes_before = Disk.changes_tried
  _ = recover_log()
  expect Disk.changes_tried - changes_before < 18
}

test "a copy that takes many reads is faithful" {
  log = sample_log([9000, 9000, 2], marked: 2)
  io.save("lifts.log", log.bytes + [7, 7, 7])
  expect_recovery(lift_count: 18_002, report: Report { unmarked_lifts: 2, dropped_bytes: 3 })
  expect_settled(log)
}

test "a file that has lost its end since it was checked isn't replaced by a short copy" {
  log = sample_log([2, 3], marked: 1)
  shorter =
    log.bytes[..each(100, layout.start.offset, log.boundaries[1].offset, log.bytes.size - 1)]
  io.save("lifts.log", shorter)
  expect replace_with_copy(
    log_folder.lock("."),
    LogFile { file: io.open("lifts.log"), size: shorter.size },
    log.boundaries[1],
    log.boundaries[2],
  ) fails io.Error { reason: :changed, .. }
  expect io.read("lifts.log") == shorter
}

test "a disk that can't sync a folder doesn't stop recovery" {
  Disk.can_sync_folders = false
  io.save("lifts.log", sample_log([2, 3], marked: each(1, 2)).bytes)
  expect recover_log().end.lift_count == 5
}

test "a log that takes the place of the one being recovered isn't overwritten" {
  io.save("lifts.log", sample_log([1, 3], marked: 1).bytes)
  other = sample_log([2], marked: 1).bytes
  expect recover(log_folder.lock("."), (position, _) => if position == 1 {
    {
      io.rename("lifts.log", "old.log")
      io.save("lifts.log", other)
    } catch error {
      panic("{error}")
    }
  }) fails log_folder.Moved {}

  expect io.read("lifts.log") == other and io.list_names(".") == ["lifts.log", "old.log"]
}

test "a log of the same size that's copied over the one being recovered isn't changed" {
  other = sample_log([1, 1, 2], marked: 3).bytes
  var log = sample_log([1, 3], marked: each(1, 2)).bytes
  log.grow_to(other.size, 7)
  io.save("lifts.log", log)
  _ = tasks.sleep(1s)
  expect recover(log_folder.lock("."), (position, _) => if position == 1 {
    io.open_to_write("lifts.log").write_at(0, other) catch error { panic("{error}") }
  }) fails log_folder.Moved {}

  expect io.read("lifts.log") == other
}

test "recovery stops if its folder is replaced, even by one that has the same file" {
  log = sample_log([1, 3], marked: each(1, 2)).bytes + [7]
  io.make_folders("site")
  io.save("site/lifts.log", log)
  expect recover(log_folder.lock("site"), (position, _) => if position == 1 {
    {
      io.rename("site", "old")
      io.make_folders("site")
      io.rename("old/lifts.log", "site/lifts.log")
    } catch error {
      panic("{error}")
    }
  }) fails log_folder.Moved {}

  expect io.read("site/lifts.log") == log
}
