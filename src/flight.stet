// The flight file, in which an analyst says what to compute.
import json { Json }
import ./gravity { Gravity }
import ./joins { Tolerance }
import ./spans { Positive }
import ./state { State }

pub data Flight {
  start: State,
  duration: Positive,  // in seconds
  slices: Positive,
  gravity: Gravity,
  tolerance: Tolerance,
} where slices <= duration, "there are more slices than seconds"

pub Flight is Json

// A misspelled field is refused, since it would otherwise go unnoticed.
pub fn parse(source: [u8]) -> Flight { json.decode_strict<Flight>(source) }
