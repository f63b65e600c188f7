// Where a spacecraft is and how it moves. Time is in seconds, and any one unit of length will do.
import json { Json }
import vectors { Vec3 }

pub type Vector = Vec3<F64>

// No state holds a NaN, so every state is equal to itself.
pub data State { position: Vector, velocity: Vector }
  where is_finite(position) and is_finite(velocity), "a state's numbers have to be finite"

pub State is Json

fn is_finite(vector: Vector) -> Bool {
  vector.x.is_finite() and vector.y.is_finite() and vector.z.is_finite()
}

// Returns none if the arithmetic that gave these vectors broke down.
pub fn State.if_finite(position: Vector, velocity: Vector) -> State? {
  if is_finite(position) and is_finite(velocity) { State { position, velocity } } else { none }
}
