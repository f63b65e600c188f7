// Measures how well one slice's start agrees with the end of the slice before it.
import json { Json }
import ./numbers { NonNegative }
import ./state { State, Vector }

// The straight-line distances between two positions and between two velocities.
pub data Mismatch { position: F64, velocity: F64 }

pub data Tolerance { position: NonNegative, velocity: NonNegative }

pub Mismatch is Json
pub Tolerance is Json

fn distance(a: Vector, b: Vector) -> F64 {
  if a == b { return 0.0 }

  // Squaring the parts would turn a tiny distance into 0, which meets any tolerance.
  (a.x - b.x).hypot(a.y - b.y).hypot(a.z - b.z)
}

pub fn mismatch(end: State, start: State) -> Mismatch {
  Mismatch {
    position: distance(end.position, start.position),
    velocity: distance(end.velocity, start.velocity),
  }
}

pub fn Tolerance.allows(self, gap: Mismatch) -> Bool {
  gap.position <= @position and gap.velocity <= @velocity
}

// However tight the tolerance is, a slice can meet it by starting just where the last one ends.
pub proof fn an_exact_join_is_allowed(tolerance: Tolerance, end: State, start: State) {
  require end == start
  claim tolerance.allows(mismatch(end, start))
}
