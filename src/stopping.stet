// Stops a run early, at a signal. The run's task is canceled, and the program then ends by that
// signal.
import sockets
import tasks
import unix { SignalKind }
import ./program

// How long a run has to stop its calculators and print its report after SIGINT, SIGTERM or SIGHUP.
const grace_period = 1m

// Whether the run should stop. Claims can ask about the calls of this, which they can't of
// `tasks.is_canceled`.
pub fn is_requested() -> Bool { tasks.is_canceled() }

// Runs `work`, and cancels it at a request to stop or at a batch scheduler's warning. Returns its
// exit code, and the signal if one came before it ended.
pub fn until_stopped(work: fn() -> u8) -> (u8, SignalKind?) {
  // Warnings are queued, so they start no grace period. The scheduler has a deadline of its own.
  sockets.receive_signals([:xcpu, :usr1, :usr2], warnings => {
    ((code, request), warning) = tasks.race(
      () => sockets.until_signal([:int, :term, :hup], grace_period, work),
      () => warnings.next(),
    )

    // A warning that came after the work's last wait is still in the queue.
    (code, request else warning else warnings.next(wait: 0s))
  })
}

// Has the program end by this signal, which it no longer catches.
pub fn end_by(signal: SignalKind) {
  Signals.exit_with_signal(signal)

  // For SIGXCPU, that sometimes loses a race with the runtime's signal thread, and only exits with
  // 152. Sending the signal and waiting leaves the ending to that thread alone.
  if signal == :xcpu and program.signal_own_process(signal) { _ = tasks.sleep(1s) }
}

spec fn has_asked_for(signal: SignalKind) -> Bool {
  (any Signals.catch(these, _, _) returned _ { these.has(signal) })
    or any Signals.open_queue(these) returned _ { these.has(signal) }
}

// It has asked to catch each signal that should stop a run, and hasn't let go of any.
pub spec fn is_catching_signals() -> Bool {
  has_asked_for(:int)
    and has_asked_for(:term)
    and has_asked_for(:hup)
    and has_asked_for(:xcpu)
    and has_asked_for(:usr1)
    and has_asked_for(:usr2)
    and Signals.release never called
}
