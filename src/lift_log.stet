// A log that's open for writing, and commits one batch at a time. It holds two locks: one on its
// folder, since recovery may replace the file, and one on the file, which may have other names.
must only panic explicitly

import file_details
import io
import system
import ./layout { Boundary, Slot }
import ./lifts { Lift }
import ./log_folder { LogFolder, file_in, was_file_seen_in }
import ./recovery
import ./register { Outcome, Register }
import ./writer_sign

// Why a batch wasn't confirmed.
pub type CommitError =
  | not_saved(io.Error)  // The batch wasn't written, or has been cut off again.
  | in_doubt(io.Error)   // The disk failed, and recovery may keep all of the batch or none.
  | moved                // The log's name no longer stands for the file, so nothing was written.
  | blocked              // An earlier batch failed, so this one wasn't written.

pub CommitError is Shown {
  fn text(self) -> LogLine {
    match self {
      :not_saved(cause) => "not saved: {cause}"
      :in_doubt(cause) => "not confirmed, but may have been saved: {cause}"
      :moved => "not saved: the log was moved or replaced"
      :blocked => "not saved: the log is blocked until recovery has run"
    }
  }
}

// The log's file lost its last name while it was open, so its lifts go when it's closed.
pub data Removed {}

pub Removed is Shown {
  fn text(self) -> LogLine { "the log was removed or replaced" }
}

pub type LiftLog {
  folder: LogFolder,
  file: io.File,
  spare: Slot = :first,  // where the next mark goes
  pub readonly end: Boundary,
  pub readonly known: Register,
  pub readonly is_blocked: Bool = false,
  pub readonly recovery: recovery.Report,
}
  // A failed batch's lifts stay in the register, which a blocked log never asks again.
  claim @is_blocked or @known.lift_count == @end.lift_count

  // Nothing unblocks a log. It has to be opened again.
  claim every method {
    if old @is_blocked { @is_blocked }
  }

// Makes an empty log, unless the folder has one already.
pub fn create_if_missing(folder: Path) {
  claim never uses files except [files.read, io.make_folders, io.save_new]

  io.make_folders(folder)
  if io.exists(file_in(folder)) { return }
  io.save_new(file_in(folder), layout.empty_log()) catch io.Error { reason: :exists, .. } {}
}

// Runs recovery, which is the only way to get a log that isn't blocked. Fails with `InUse` if the
// log is already open for writing, here or in another process.
pub fn LiftLog.open(folder: Path) -> LiftLog {
  // Recovery runs under the lock, and the next batch goes where it says that the log ends.
  claim before recovery.recover(locked, _) { log_folder.lock returned _ and locked.path == folder }
  claim if succeeds {
    not result.is_blocked
      and result.folder.path == folder
      and any recovery.recover returned recovered { result.end == recovered.end }
  }

  // Until recovery is done, confirmed lifts may lie past the mark, so readers get no sign.
  claim before writer_sign.put_up(_) { recovery.recover returned _ }
  claim if succeeds { writer_sign.put_up called }

  claim never uses files except [log_folder.lock, recovery.recover, writer_sign.put_up]

  locked = log_folder.lock(folder)
  var known = Register.new()
  recovery.Recovered { file, end, report } = recovery.recover(locked, (_, lift) => known.add(lift))
  if known.lift_count != end.lift_count {
    panic("recovery passes on each lift that it keeps, once")
  }

  writer_sign.put_up(file)
  LiftLog { folder: locked, file, end, known, recovery: report }
}

spec fn has_new_lifts() -> Bool {
  last Register.admit_batch returned plan and plan.new_lifts.size > 0
}

// Whether these bytes are the batch of the new lifts, for a log that ends at `start`.
spec fn is_the_batch(start: Boundary, data: [u8]) -> Bool {
  last Register.admit_batch returned plan
    and data == layout.encode_batch(start.lift_count, plan.new_lifts)
}

// Whether that batch ends at `end`.
spec fn is_the_batch_end(start: Boundary, end: Boundary) -> Bool {
  last Register.admit_batch returned plan
    and end.offset == start.offset + layout.encode_batch(start.lift_count, plan.new_lifts).size
    and end.lift_count == start.lift_count + plan.new_lifts.size
}

// Saves the lifts that are new with one sync, and returns what became of each of `lifts`.
pub fn LiftLog.commit(edit self, lifts: List<Lift>) -> List<Outcome> fails CommitError {
  // The register decides, once, which lifts are new. They're all that the log gains, and they get
  // the next positions. Each outcome is the truth about its lift.
  claim Register.admit_batch.calls.size <= 1
  claim before Register.admit_batch(_, sent) { sent == lifts }
  claim if succeeds {
    last Register.admit_batch returned plan
      and result == plan.outcomes
      and @known.lifts == old @known.lifts + plan.new_lifts
  }

  claim if succeeds {
    register.saved_positions(result) == range_list(old @end.lift_count + 1, @end.lift_count + 1)
  }

  claim if succeeds {
    result.size == lifts.size and every index, outcome in result {
      register.is_true_of(outcome, lifts[index], @known.lifts)
    }
  }

  // The harm: it never adds a second lift with the same crane and number.
  claim if succeeds {
    every position in old @end.lift_count + 1..=@end.lift_count {
      register.is_first_at(@known.lifts, position)
    }
  }

  // It only writes to the file that a reader would find, and only calls it moved after a look.
  claim before io.File.write_at(_, _, _) { was_file_seen_in(old @folder.path) }
  claim if fails :moved {
    not was_file_seen_in(old @folder.path) and io.File.write_at never called
  }

  claim old @is_blocked or file_details.metadata(file_in(old @folder.path), follow: false) called
  claim not file_details.metadata returned some(_) or file_details.metadata_of called
  claim @folder.path == old @folder.path

  // There are three steps: the batch at the very end of the file, one sync, and then the batch's
  // mark in the spare slot. So earlier batches are never overwritten. No batch is empty, since
  // recovery knows a later one by its higher count.
  claim io.File.write_at.calls.size <= 2 and io.File.sync.calls.size <= 1
  claim before io.File.sync(_) { io.File.write_at returned _ }
  claim before io.File.write_at(_, at, data) {
    has_new_lifts()
      and if io.File.write_at never called {
        at == old @end.offset
          and is_the_batch(old @end, data)
          and last io.File.size returned size
          and at == size
      } else {
        io.File.sync returned _
          and at == old @spare.offset
          and layout.decode_mark(data) is some(mark)
          and is_the_batch_end(old @end, mark)
      }
  }

  claim never uses files except [
    files.read,
    io.File.write_at,
    io.File.sync,
    Disk.truncate_and_reopen,
  ]

  // With new lifts, it only succeeds after all three steps. Nothing else moves the log's end.
  claim if succeeds {
    (not has_new_lifts() or io.File.sync returned _) and io.File.sync never failed
  }

  claim if succeeds {
    if has_new_lifts() {
      io.File.write_at.calls.size == 2 and is_the_batch_end(old @end, @end) and @spare != old @spare
    } else {
      @end == old @end and @spare == old @spare
    }
  }

  claim if fails { @end == old @end }

  // Once it's written, a batch is only called "not saved" after it has been cut off. The cut takes
  // no earlier batch, nor one that may have a mark.
  claim if fails :not_saved(_) {
    io.File.write_at never called or Disk.truncate_and_reopen returned :ok(_)
  }

  claim before Disk.truncate_and_reopen(_, size) {
    size == old @end.offset and not io.File.sync returned _
  }

  // A batch fails just when the disk does, the file isn't seen in its place or has the wrong size,
  // or the log is blocked. Any failure blocks the log, and a blocked log writes nothing.
  claim fails
    == (old @is_blocked
      or not was_file_seen_in(old @folder.path)
      or io.File.write_at failed _
      or io.File.sync failed _
      or io.File.size failed _
      or any io.File.size returned size { size != old @end.offset })
  claim @is_blocked == fails
  claim (fails :blocked) == old @is_blocked
  claim if old @is_blocked { io.File.write_at never called and io.File.sync never called }

  if @is_blocked { fail CommitError.blocked }
  @is_blocked = true  // It stays so unless every step succeeds.

  register.Plan { new_lifts, outcomes } = @known.admit_batch(lifts)

  // Locks don't stop another program from moving the file, and nobody would look for it there.
  is_in_place = @folder.is_file_in_place(@file) catch cause { fail CommitError.not_saved(cause) }
  if not is_in_place { fail CommitError.moved }

  // Nor do they stop it from cutting the file, and nobody could read past the hole.
  file_size = @file.size() catch cause { fail CommitError.not_saved(cause) }
  if file_size != @end.offset { fail CommitError.not_saved(@file.error(:changed)) }

  // Every lift that the log already has was synced by its own commit, or else by recovery.
  if new_lifts.is_empty() {
    @is_blocked = false
    return outcomes
  }

  batch = layout.encode_batch(@end.lift_count, new_lifts)
  end = @end.after(batch.size, new_lifts.size) else panic("no disk holds 2^56 bytes or lifts")

  {
    @file.write_at(@end.offset, batch)
    @file.sync()
  } catch cause {
    fail if @cut_back() { CommitError.not_saved(cause) } else { CommitError.in_doubt(cause) }
  }

  // The mark comes after the sync, so that it never covers what a power cut could lose, and before
  // the answer, so that a kill never leaves a confirmed batch without one. The next batch's sync
  // saves it. If this write fails, the mark may be there anyway, so the batch has to stay.
  @file.write_at(@spare.offset, layout.encode_mark(end)) catch cause {
    fail CommitError.in_doubt(cause)
  }

  (@end, @spare, @is_blocked) = (end, @spare.other(), false)
  outcomes
}

// Removes a failed batch, and returns whether it's gone for good. This closes the file.
fn LiftLog.cut_back(self) -> Bool {
  Disk.truncate_and_reopen(@file.handle, @end.offset) is :ok(_)
}

// Saves the last batch's mark. Confirmed lifts are safe even if this fails or is never called,
// unless it fails with `Removed`.
pub fn LiftLog.close(take self) {
  claim io.File.sync.calls.size == if LiftLog.is_removed returned false { 1 } else { 0 }
  claim (LiftLog.is_removed called) != old @is_blocked
  claim never uses files except [files.read, io.File.sync, log_folder.abandon]

  if @is_blocked { return log_folder.abandon(@file.handle) }

  // Stet's runtime has a warning of its own for a removed file that's synced.
  if @is_removed() { fail Removed {} }
  @file.sync() catch error {
    log_folder.abandon(@file.handle)
    if error.reason is :missing { fail Removed {} }
    fail error
  }
}

// Returns whether the open file has no name left. Some disks count no links for any file.
fn LiftLog.is_removed(self) -> Bool {
  file_details.metadata_of(@file).links == 0 and not @folder.is_file_in_place(@file)
}
