// Lets a job clean up after Ctrl-C, SIGTERM or SIGHUP.
//
// sockets.until_signal would do, but it keeps a second task. A save then sends nothing to the disk
// until its end, which makes a large job take 70% longer. So a busy job asks for signals instead.

import io
import sockets
import tasks
import unix

pub data Stopped { signal: unix.SignalKind }

// The runtime keeps a stack of the places that are catching signals, and gives a signal to each of
// them. A Level names one of those, and remembers any signal that has come since it began.
type Level = Int

// Tells a job whether it has been stopped. It has no level if signals aren't being caught.
pub type Watch { level: Level? }

// This is for a job that signals end at once.
pub const unwatched = Watch { level: none }

// Catches the signals while `work` runs, unless they were ignored, as under nohup. After one,
// `work` may take as long as it needs, and this then fails with Stopped.
pub fn watching<E>(work: fn(Watch) fails E) {
  level = catch_signals(grace: forever) else return work(unwatched)
  release_after(level, () => work(Watch { level }))
}

// Runs a part of the work that's being watched. If that hasn't ended within `grace` of a signal,
// the program does.
pub fn with_time_limit<E>(grace: Duration, work: fn() fails E) {
  level = catch_signals(grace) else return work()
  release_after(level, work)
}

fn catch_signals(grace: Duration) -> Level? {
  caught = Signals.catch([:int, :term, :hup], mutes: false, ms: grace.ms())
  if caught is :held(level, _) { level } else { none }
}

// If a signal has come, this fails with Stopped, however `work` ended.
fn release_after<E>(level: Level, work: fn() fails E) {
  work() catch failure {
    release(level)
    fail failure
  }

  release(level)
}

fn release(level: Level) {
  if Signals.release(level, failed: false) is some(signal) { fail Stopped { signal } }
}

// This unwinds the job as a failed read or write would, and `watching` then reports the signal.
pub fn Watch.fail_if_stopped(self) {
  if @level is some(level) and Signals.received(level, 0) is :ok(_) {
    fail io.Error { path: "the job", reason: :canceled }
  }
}

// Runs `wait`, and cancels it if a signal comes.
pub fn Watch.interrupting<R, E>(self, wait: fn() -> R fails E) -> R {
  level = @level else return wait()
  tasks.cancel_when(wait, () => {
    while Signals.received(level, 1h.ms()) is :quiet {}
  })
}
