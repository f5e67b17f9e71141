// A log's folder, as a writer holds it. Locks don't stop another program from moving the folder or
// the file, and then a path leads to somebody else's log. So changes go through open handles.
must only panic explicitly

import file_details
import io
import system

const file_name: Str = "lifts.log"

pub fn file_in(folder: Path) -> Path { "{folder}/lifts.log" }

pub data InUse {}

pub InUse is Shown {
  fn text(self) -> LogLine { "another writer has the log open" }
}

pub data Moved {}

pub Moved is Shown {
  fn text(self) -> LogLine { "the log was moved or replaced" }
}

// A log's file, and what it should look like. A log that's copied over it is in the same file, so
// only the size and the time give that away.
pub data LogFile {
  file: io.File,
  size: Size,
  modified: system.FileTime? = none,  // none once the holder has begun to change the file
}

pub type LogFolder { pub readonly path: Path, pub readonly held: io.Folder, lock: io.Lock }

// Keeps other writers out of the folder until the result is dropped.
pub fn lock(path: Path) -> LogFolder {
  claim if succeeds {
    result.path == path and io.Folder.lock(shared: false) returned _
  }

  claim never uses files except [io.Folder.open_to_edit, io.Folder.lock]

  held = io.Folder.open_to_edit("{path}/")
  taken = held.lock(wait: 0s) catch io.Error { reason: :busy, .. } { fail InUse {} }
  LogFolder { path, held, lock: taken }
}

fn LogFolder.is_in_place(self) -> Bool {
  io.stat(@path) is some(named) and named.is_same_file(@held.stat() else return false)
}

// Fails with `Moved` unless the folder and the file still have their names, and the file looks as
// it should.
pub fn LogFolder.check(self, log: LogFile) {
  claim never uses files except [files.read]
  claim if succeeds {
    last file_details.metadata(name, follow: false) returned some(named)
      and name == file_in(@path)
      and last file_details.metadata_of returned own
      and (named.device, named.inode, named.size) == (own.device, own.inode, log.size)
      and (log.modified is none or log.modified == named.modified)
  }

  if not @is_in_place() { fail Moved {} }
  own = file_details.metadata_of(log.file)

  // This look comes last, to leave the least time before the caller's change.
  named = file_details.metadata(file_in(@path), follow: false) else fail Moved {}
  if not named.is_same_file(own) or named.size != log.size { fail Moved {} }
  if log.modified is some(modified) and named.modified != modified { fail Moved {} }
}

// Opens the log and locks it, which keeps out a writer that has it in another folder, by a hard
// link or a move. A symbolic link is refused, since a copy would replace the link and not the log.
pub fn LogFolder.open_log(self) -> LogFile {
  claim never uses files except [files.read, io.open_to_write, io.File.lock]

  path = file_in(@path)
  if file_details.metadata(path, follow: false)?.kind == :link { fail io.error(path, :link) }
  file = io.open_to_write(path, create: false) catch error {
    if not @is_in_place() { fail Moved {} }
    fail error
  }

  if not @is_in_place() { fail Moved {} }
  file.lock(wait: 0s) catch io.Error { reason: :busy, .. } { fail InUse {} }
  LogFile { size: file.size(), modified: file.stat().modified, file }
}

// Puts a new file, which `fill` writes, in the place of `log`, and returns it open and locked. The
// caller has to sync the folder. `io.save_with` wouldn't do, since it replaces whatever has come to
// have the name during its long sync.
pub fn LogFolder.replace_log(
  self,
  log: LogFile,
  fill: fn(fn([u8]) fails io.Error) fails io.Error,
) -> io.File {
  // The new file is locked and synced before it gets the name, and the log is checked after that.
  claim before Disk.publish(_, _, _) {
    io.File.lock(shared: false) returned _
      and io.File.sync returned _
      and after io.File.sync returned _ { LogFolder.check returned _ }
  } except [fill]

  claim if succeeds { Disk.publish returned :done and result.name == log.file.name }
  claim never uses files except [
    files.read,
    fill,
    Disk.draft,
    io.File.lock,
    io.File.add,
    io.File.sync,
    Disk.publish,
    Disk.unlink,
    abandon,
  ]

  draft = match Disk.draft(@held.handle, file_name, :writable, none) {
    :ok(handle) => io.File.of(handle, log.file.name)
    :failed(reason) => fail log.file.error(reason)
  }

  {
    draft.lock(wait: 0s)
    fill(piece => draft.add(piece))
    @check(log)  // A removed file mustn't be synced, or Stet's runtime gives a warning of its own.
    draft.sync()
    @check(log)
    match Disk.publish(draft.handle, even_if_canceled: true, stays_open: true) {
      :done => {}
      :failed(reason) => fail log.file.error(reason)
      else => fail log.file.error(:other)
    }
  } catch error {
    _ = Disk.unlink(draft.handle)  // If this fails too, the next draft clears it away.
    abandon(draft.handle)
    fail error
  }

  draft
}

// Closes a file or a folder after a failure that's being reported anyway. If one whose sync failed
// were just dropped, Stet's runtime would add a warning that's meant for a programmer.
pub fn abandon(handle: system.OpenFile) {
  claim never uses files except [Disk.close]

  _ = Disk.close(handle)
}
