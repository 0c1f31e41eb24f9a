// What the system says about the files and streams that a job reads and writes.

import io

// Not every system lets a standard stream be looked at by its name.
pub fn stat_stream(name: Path) -> io.Stat? {
  io.stat(name) catch _ { none }
}

pub fn has_changed(was: io.Stat, now: io.Stat) -> Bool {
  now.size != was.size or now.modified != was.modified
}
