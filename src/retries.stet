// The rule for attempts and pauses, which is the same for every slice and for both calculators.
import backoff
import tasks
import ./numbers { Positive }

const first_pause = 500ms
const longest_pause = 10s

// Which attempt this is, out of how many. Only this module counts them.
pub type Attempt { pub readonly number: Positive, pub readonly limit: Positive }
  claim @number <= @limit

pub data Retry { pause: Duration, attempt: Attempt }

pub fn Attempt.first(limit: Positive) -> Attempt {
  claim result.number == 1 and result.limit == limit

  Attempt { number: 1, limit }
}

pub spec fn Attempt.follows(self, earlier: Attempt) -> Bool {
  @number == earlier.number + 1 and @limit == earlier.limit
}

// What comes after this attempt if it fails, or none if it's the last.
pub fn Attempt.retry(self) -> Retry? {
  claim (result is none) == (@number == @limit)
  claim if result is some(retry) { retry.attempt.follows(self) }

  if @number == @limit { return none }
  longest = backoff.delay_after(@number, first_pause, longest_pause)
  Retry {
    pause: backoff.with_jitter(longest, Random.below(1 << 32)),
    attempt: Attempt { ..self, number: @number + 1 },
  }
}

// Returns false if the task is canceled. It's a function so that claims can ask about its calls.
fn pause(time: Duration) -> Bool { tasks.sleep(time) is :woke }

// Makes attempts until one succeeds, and sleeps through the pauses. Fails as the last attempt did,
// once there are no more or the task is canceled.
pub fn until_success<T, E>(limit: Positive, make_attempt: fn() -> T fails E) -> T fails E {
  var attempt = Attempt.first(limit)
  loop {
    return make_attempt() catch problem {
      retry = attempt.retry() else fail problem
      if not pause(retry.pause) { fail problem }
      attempt = retry.attempt
      continue
    }
  }
}
