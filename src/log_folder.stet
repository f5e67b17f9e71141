// A log's folder, as a writer holds it. Locks don't stop another program from moving the folder or
// the file, and then a path leads to somebody else's log. So changes go through open handles.
must only panic explicitly

import file_details
import io
import system
import unix

// The name has to be written out here. One from a constant would count as data, and then `read`
// would follow fewer links.
pub fn file_in(folder: Path) -> Path { "{folder}/lifts.log" }

pub data InUse {}

pub InUse is Shown {
  fn text(self) -> LogLine { "another writer has the log open" }
}

pub data Moved {}

pub Moved is Shown {
  fn text(self) -> LogLine { "the log was moved or replaced" }
}

// A log's file, and what it should look like. A log that's copied over it is in the same file, so
// only the size and the time give that away.
pub data LogFile {
  file: io.File,
  size: Size,
  modified: system.FileTime? = none,  // none once the holder has begun to change the file
}

// Cuts the file to this size, and from then on expects that size and no particular time.
pub fn LogFile.cut(edit self, size: Size) {
  @modified = none
  @file.resize(size)
  @size = size
}

pub type LogFolder { pub readonly path: Path, pub readonly held: io.Folder, lock: io.Lock }

// Keeps other writers out of the folder until the result is dropped.
pub fn lock(path: Path) -> LogFolder {
  claim if succeeds {
    result.path == path and io.Folder.lock(shared: false) returned _
  }

  claim never uses files except [io.Folder.open_to_edit, io.Folder.lock]

  held = io.Folder.open_to_edit("{path}/")
  taken = held.lock(wait: 0s) catch io.Error { reason: :busy, .. } { fail InUse {} }
  LogFolder { path, held, lock: taken }
}

// Whether the latest look at the log's name found the file that's held open, and no link to it.
pub spec fn was_file_seen_in(folder: Path) -> Bool {
  last file_details.metadata(name, follow: false) returned some(named)
    and name == file_in(folder)
    and last file_details.metadata_of returned held
    and (named.device, named.inode) == (held.device, held.inode)
}

// Returns what the log's name stands for now. A link isn't followed, since recovery refuses one.
fn LogFolder.named_file(self) -> unix.Metadata? {
  file_details.metadata(file_in(@path), follow: false)
}

// Returns whether the log's name still stands for this open file, so that a reader would find it.
// A commit asks no more than that, since it changes nothing through the folder, and its own writes
// keep changing the file's time. It checks the size itself, and doesn't call a wrong one a move.
pub fn LogFolder.is_file_in_place(self, file: io.File) -> Bool {
  named = @named_file() else return false
  named.is_same_file(file_details.metadata_of(file))
}

fn LogFolder.is_folder_in_place(self) -> Bool {
  io.stat(@path) is some(named) and named.is_same_file(@held.stat() else return false)
}

// Fails with `Moved` unless the folder and the file are both in place, and the file looks as it
// should. Recovery needs all that, since it renames and syncs through the folder that it holds, and
// cuts and marks the file by what it read there earlier.
pub fn LogFolder.check(self, log: LogFile) {
  claim never uses files except [files.read]
  claim if succeeds {
    was_file_seen_in(@path)
      and last file_details.metadata returned some(named)
      and named.size == log.size
      and (log.modified is none or log.modified == named.modified)
  }

  if not @is_folder_in_place() { fail Moved {} }
  held = file_details.metadata_of(log.file)

  // This look comes last, to leave the least time before the caller's change.
  named = @named_file() else fail Moved {}
  if not named.is_same_file(held) or named.size != log.size { fail Moved {} }
  if log.modified is some(modified) and named.modified != modified { fail Moved {} }
}

// Opens the log and locks it, which keeps out a writer that has it in another folder, by a hard
// link or a move. A symbolic link is refused, since a copy would replace the link and not the log.
pub fn LogFolder.open_log(self) -> LogFile {
  claim never uses files except [files.read, io.open_to_write, io.File.lock]

  path = file_in(@path)
  if @named_file()?.kind == :link { fail io.error(path, :link) }
  file = io.open_to_write(path, create: false) catch error {
    if not @is_folder_in_place() { fail Moved {} }
    fail error
  }

  if not @is_folder_in_place() { fail Moved {} }
  file.lock(wait: 0s) catch io.Error { reason: :busy, .. } { fail InUse {} }
  LogFile { size: file.size(), modified: file.stat().modified, file }
}

// Puts a new file, which `fill` writes, in the place of `log`, and returns it open and locked. The
// caller has to sync the folder. `io.save_with` wouldn't do, since it replaces whatever has come to
// have the name during its long sync.
pub fn LogFolder.replace_log(
  self,
  log: LogFile,
  fill: fn(fn([u8]) fails io.Error) fails io.Error,
) -> io.File {
  // The new file is locked and synced before it gets the name, and the log is checked after that.
  claim before Disk.publish(_, _, _) {
    io.File.lock(shared: false) returned _
      and io.File.sync returned _
      and after io.File.sync returned _ { LogFolder.check returned _ }
  } except [fill]

  claim if succeeds { Disk.publish returned :done and result.name == log.file.name }
  claim never uses files except [
    files.read,
    fill,
    Disk.draft,
    io.File.lock,
    io.File.add,
    io.File.sync,
    Disk.publish,
    Disk.unlink,
    abandon,
  ]

  name = file_in(@path).name() else panic("a log's path ends in its name")
  draft = match Disk.draft(@held.handle, name.bytes, :writable, none) {
    :ok(handle) => io.File.of(handle, log.file.name)
    :failed(reason) => fail log.file.error(reason)
  }

  {
    draft.lock(wait: 0s)
    fill(piece => draft.add(piece))
    @check(log)  // A removed file mustn't be synced, or Stet's runtime gives a warning of its own.
    draft.sync()
    @check(log)
    match Disk.publish(draft.handle, even_if_canceled: true, stays_open: true) {
      :done => {}
      :failed(reason) => fail log.file.error(reason)
      else => fail log.file.error(:other)
    }
  } catch error {
    _ = Disk.unlink(draft.handle)  // If this fails too, the next draft clears it away.
    abandon(draft.handle)
    fail error
  }

  draft
}

// Closes a file or a folder after a failure that's being reported anyway. If one whose sync failed
// were just dropped, Stet's runtime would add a warning that's meant for a programmer.
pub fn abandon(handle: system.OpenFile) {
  claim never uses files except [Disk.close]

  _ = Disk.close(handle)
}
