// The flight file, in which an analyst says what to compute.
import json { Json }
import ./gravity { Gravity }
import ./joins { Tolerance }
import ./numbers { Positive }
import ./state { State }

pub data Flight {
  start: State,
  duration: Positive,  // in seconds
  slices: Positive,
  grid: Positive = 1,  // the length of the calculator's step, in seconds
  gravity: Gravity?,   // none if the analyst's rough calculator takes its place
  tolerance: Tolerance,
}
  where slices <= duration, "there are more slices than seconds",
    slices <= duration / grid, "there are more slices than steps"

pub Flight is Json { null_is_none = false }

// A misspelled field is refused, since it would otherwise go unnoticed.
pub fn parse(source: [u8], has_rough_calculator: Bool) -> Flight {
  claim if succeeds { (result.gravity is none) == has_rough_calculator }

  plan = json.decode_strict<Flight>(source)
  if has_rough_calculator { return Flight { ..plan, gravity: none } }
  if plan.gravity is none {
    fail json.Error { path: "gravity", reason: "is needed", cause: :missing }.with_logged_path(
      "gravity"
    )
  }

  plan
}
