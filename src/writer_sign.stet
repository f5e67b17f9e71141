// How a reader can tell that a writer has a log open. The locks that keep writers apart can only be
// tested by taking them, which could get a writer refused. So a writer also locks one byte, and
// anyone who may read the file can ask about that. The system takes it down when the writer ends.
must only panic explicitly

import io
import system

// No log reaches this far, so the lock is in nobody's way.
const sign_offset = 1 << 60

// Puts up the sign until the file is closed. A writer can do without it, so it's no failure if the
// disk has no such locks or another program's is in the way. Readers then can't tell.
pub fn put_up(file: io.File) {
  claim never uses files except [Disk.lock]

  _ = Disk.lock(file.handle, sign_offset, 1, :exclusive)
}

// Returns false if it can't tell. Another program's lock on the whole file, as a backup may take,
// covers the next byte too, and isn't a sign.
pub fn is_up(file: io.File) -> Bool {
  claim never uses files except [files.read]

  Disk.is_locked(file.handle, sign_offset, 1) is :locked
    and Disk.is_locked(file.handle, sign_offset + 1, 1) is :unlocked
}
