// The built-in gravity, which takes fixed steps around one point mass at the origin. It gives the
// rough ends unless the analyst names a rough calculator.
import json { Json }
import ./numbers { NonNegative, Positive }
import ./spans { Span }
import ./state { State, Vector }

// How often a long calculation asks whether to go on. This many steps take under a millisecond.
const steps_between_checks = 4096

pub data Gravity {
  mu: NonNegative,  // the gravitational constant times the mass
  step: Positive,   // the longest step, in seconds
}

pub Gravity is Json

// A state in the middle of a calculation, when it may not be finite, or a state's rate of change.
data Motion { position: Vector, velocity: Vector }

Motion is vector

fn Gravity.rate_of_change(self, motion: Motion) -> Motion {
  distance = motion.position.length()

  // With no mass there's no pull, even at the origin, where the formula would give 0/0.
  pull = if @mu == 0.0 { 0.0 } else { @mu / (distance * distance * distance) }
  Motion { position: motion.velocity, velocity: motion.position * -pull }
}

// Takes one step by the classical Runge-Kutta method.
fn Gravity.advance(self, motion: Motion, seconds: F64) -> Motion {
  first = @rate_of_change(motion)
  second = @rate_of_change(motion + first * (seconds / 2.0))
  third = @rate_of_change(motion + second * (seconds / 2.0))
  fourth = @rate_of_change(motion + third * seconds)
  motion + (first + (second + third) * 2.0 + fourth) * (seconds / 6.0)
}

// The fewest equal steps that cover a span, with none of them longer than `step`.
fn Gravity.steps_for(self, span: Span) -> Positive {
  claim (result - 1) * @step < span.to - span.from <= result * @step

  span.seconds().ceil_div(@step)
}

// Estimates the state at the end of a span, in equal steps. Returns none if the arithmetic breaks
// down, as it does at the point mass, or once `may_go_on` returns false.
pub fn Gravity.fly(self, start: State, span: Span, may_go_on: fn() -> Bool) -> State? {
  // An estimate takes enough steps and no more, and they share the span's time equally.
  claim if result is not none { Gravity.advance.calls.size == @steps_for(span) }
  claim before Gravity.advance(_, _, seconds) {
    seconds == F64(span.to - span.from) / F64(@steps_for(span))
  }

  steps = @steps_for(span)
  seconds = F64(span.seconds()) / F64(steps)
  var motion = Motion { position: start.position, velocity: start.velocity }
  for taken in 0..steps {
    invariant Gravity.advance.calls.size == taken

    if taken % steps_between_checks == 0 and not may_go_on() { return none }
    motion = @advance(motion, seconds)
  }

  State.if_finite(motion.position, motion.velocity)
}
