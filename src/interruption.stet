// Ends the program at SIGINT, SIGTERM or SIGHUP, after removing its unfinished file or folder.
//
// This doesn't use `sockets.until_signal`. There a second Ctrl-C would kill the program in a slow
// step and leave the file, and the task that waits for signals would slow down writing.
import sockets { SignalQueue, Signals }
import system { Disk, FileId }
import tasks
import unix { SignalKind }
import ./stage { Stage }

// While `work` runs, signals only go to its queue, so that's where to make the file and its Watch.
pub fn holding_signals<E>(work: fn(SignalQueue) fails E) {
  sockets.receive_signals(signals_not_ignored(), work)
}

const stop_signals: [SignalKind] = [:int, :term, :hup]

// A signal that comes during this short step ends the program just after it.
pub fn putting_off_signals<R: Owned>(step: fn() -> R) -> R {
  :held(level, _) = Signals.catch(stop_signals, mutes: false, ms: 5000) else return step()
  done = step()
  if Signals.release(level, failed: false) is some(signal) { end_by(signal) }
  done
}

// A queue would catch a signal that was ignored at the start, but `Signals.catch` leaves those out.
fn signals_not_ignored() -> List<SignalKind> {
  :held(level, caught) = take Signals.catch(stop_signals, mutes: false, ms: 5000) else return []
  if Signals.release(level, failed: false) is some(signal) { end_by(signal) }
  caught
}

pub type Unfinished = file(FileId) | folder(read Stage)
pub data Watch { signals: read SignalQueue, unfinished: Unfinished }

// Only returns if no signal has come. Long work has to call this between its steps.
pub fn Watch.check(self) { @stop_if_signaled(wait: 0s) }

// Runs `work`, which may wait for any length of time, and then checks. While this runs, the runtime
// doesn't have the disk start on a file before its sync, so keep large writes outside it.
pub fn Watch.during<R: Owned, E>(self, work: fn() -> R fails E) -> R {
  done = tasks.cancel_when(work, () => @stop_if_signaled(wait: forever))
  @check()
  done
}

fn Watch.stop_if_signaled(self, wait: Duration) {
  if @signals.next(wait) is some(signal) {
    // Neither of these touches what has been published.
    match @unfinished {
      :file(draft) => _ = Disk.unlink(draft)
      :folder(hidden) => hidden.remove()
    }

    end_by(signal)
  }
}

// This doesn't wait for the other cores to finish their blocks.
fn end_by(signal: SignalKind) -> never {
  Signals.exit_with_signal(signal)
  tasks.quit(signal.exit_code())
}
