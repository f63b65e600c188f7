// Whether a run should stop early. `main` cancels the run's task when a signal comes.
import tasks

// Claims can ask about the calls of this, which they can't of `tasks.is_canceled`.
pub fn is_requested() -> Bool { tasks.is_canceled() }
