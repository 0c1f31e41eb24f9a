// Lets a job clean up after Ctrl-C, SIGTERM or SIGHUP.
//
// sockets.until_signal would do, but it keeps a second task. A save then sends nothing to the disk
// until its end, which makes a large job take 70% longer. So a busy job asks for signals instead.

import io
import sockets
import tasks
import unix

pub data Stopped { signal: unix.SignalKind }

// Tells a job whether it has been stopped.
pub type Watch { level: Int? }

// This is for a job that signals end at once.
pub const unwatched = Watch { level: none }

// Catches the signals while `work` runs, unless they were ignored, as under nohup. After one, this
// fails with Stopped, however `work` ends. If it hasn't ended within `grace`, the program does.
pub fn watching<E>(grace: Duration, work: fn(Watch) fails E) {
  :held(level, _) =
    Signals.catch([:int, :term, :hup], mutes: false, ms: grace.ms()) else return work(unwatched)

  work(Watch { level }) catch failure {
    release(level)
    fail failure
  }

  release(level)
}

fn release(level: Int) {
  if Signals.release(level, false) is some(signal) { fail Stopped { signal } }
}

// This unwinds the job as a failed read or write would, and `watching` then reports the signal.
pub fn Watch.fail_if_stopped(self) {
  if @level is some(level) and Signals.received(level, 0) is :ok(_) {
    fail io.Error { path: "the job", reason: :canceled }
  }
}

// Runs `wait`, and cancels it if a signal comes.
pub fn Watch.interrupting<R, E>(self, wait: fn() -> R fails E) -> R {
  level = @level else return wait()
  tasks.cancel_when(wait, () => {
    while Signals.received(level, 1h.ms()) is :quiet {}
  })
}
