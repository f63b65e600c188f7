// The values, fake calculators and helpers that several modules' tests use.
import sim
import vectors { vec3 }
import ./calculator { Calculator, Problem, RoughCalculator }
import ./flight { Flight }
import ./gravity { Gravity }
import ./joins { Tolerance }
import ./messages { Answer, Request, Waypoint }
import ./numbers { Positive }
import ./state { State }
import ./trajectory { Trajectory }

pub const earth_mu = 398_600.4418  // km³/s²

// A count that a test draws, which is kept small so that the test is quick.
pub type Few = Int where 1 <= it <= 60

// A circular orbit of the Earth at 7,000 km from its center, worked out exactly.
pub fn on_circle(second: Int) -> State {
  radius = 7000.0
  speed = (earth_mu / radius).sqrt()
  angle = speed / radius * F64(second)
  State {
    position: vec3(angle.cos(), angle.sin(), 0.0) * radius,
    velocity: vec3(-angle.sin(), angle.cos(), 0.0) * speed,
  }
}

// For a flight by gravity that nothing stops.
pub fn to_the_end() -> Bool { true }

// A state on the x axis.
pub fn on_line(x: F64, speed: F64 = 0.0) -> State {
  State { position: vec3(x, 0.0, 0.0), velocity: vec3(speed, 0.0, 0.0) }
}

// Four slices of 3 seconds in empty space, for which the rough pass gives x = 1, 7, 13 and 19.
pub const coasting_json = """
  \{
    "start": \{"position": \{"x": 1, "y": 0, "z": 0}, "velocity": \{"x": 2, "y": 0, "z": 0}},
    "duration": 12,
    "slices": 4,
    "gravity": \{"mu": 0, "step": 3},
    "tolerance": \{"position": 0.5, "velocity": 0.25}
  }
  """

// The same flight with a mass at the origin, which is too faint to matter unless it's hit.
pub const faint_mass_json = coasting_json.replace(`"mu": 0`, `"mu": 1e-300`)

pub const no_gravity_json = coasting_json.replace(`"gravity": {"mu": 0, "step": 3},`, "")

pub fn coasting() -> Flight {
  flight.parse(coasting_json, has_rough_calculator: false) catch e { panic("the sample is valid") }
}

pub fn past_a_faint_mass() -> Flight {
  flight.parse(faint_mass_json, has_rough_calculator: false) catch e {
    panic("the sample is valid")
  }
}

// Slices of 2 seconds from rest at x = 1, with no tolerance, for a run with a rough calculator.
pub fn without_gravity(slices: Int) -> Flight {
  Flight {
    start: on_line(1.0),
    duration: 2 * slices,
    slices,
    gravity: none,
    tolerance: Tolerance { position: 0.0, velocity: 0.0 },
  }
}

// The path after a first pass that's known to succeed.
pub fn first_pass(plan: Flight) -> Trajectory {
  trajectory.rough_pass(plan, attempts: 1) catch _ { panic("the sample doesn't break down") }
}

// The x that each slice starts from.
pub fn starts(path: Trajectory) -> List<F64> {
  path.slices.map(slice => slice.request.start.position.x)
}

// The x of the rough end that each slice remembers.
pub fn rough_ends(path: Trajectory) -> List<F64?> {
  path.slices.map(slice => slice.rough?.end.position.x)
}

// Records a slice's result, from the state that it now starts at.
pub fn end_at(edit path: Trajectory, index: Int, end: State) {
  expect path.record(index, Answer { request: path.slices[index].request, end })
}

// Records that the first slices end at these places, and at this speed.
pub fn end_first_slices_at(edit path: Trajectory, places: [F64], speed: F64) {
  for index, x in places { end_at(edit path, index, on_line(x, speed)) }
}

// When a request's slice begins, and the x that it starts from.
pub fn place_of(request: Request) -> (Int, F64) { (request.span.from, request.start.position.x) }

pub const no_license = Problem { reason: "no license" }

// A rough calculator that takes a second to multiply x.
pub data Scaling { factor: F64, fails_at: List<(Int, F64)> = [] }

pub Scaling is RoughCalculator {
  fn estimate(self, request: Request) -> RoughCalculator.estimate {
    Sim.delay(1000)
    if @fails_at.has(place_of(request)) {
      return :ok(:failed(Problem { reason: "it crashed", errors: "no license" }))
    }

    :ok(:answered(Answer { request, end: on_line(@factor * request.start.position.x) }))
  }
}

// For flights that have gravity, which should never ask a rough calculator.
pub data Unwanted {}

pub Unwanted is RoughCalculator {
  fn estimate(self, _request: Request) -> RoughCalculator.estimate { panic("there's gravity") }
}

// Coasts with a waypoint each second, and fails on every slice that starts at `fails_from` or
// later.
pub data Detailed { fails_from: u16? }

pub Detailed is Calculator {
  fn calculate(self, request: Request) -> Calculator.calculate {
    (from, to) = (request.span.from, request.span.to)
    if @fails_from is some(second) and from >= second { return :ok(:failed(no_license)) }
    waypoints = List.filled_by(to - from - 1, index => {
      Waypoint { at: from + 1 + index, state: on_line(F64(index) / 3.0) }
    })

    :ok(:answered(Answer { request, end: on_line(F64(1 + 2 * to), 2.0), waypoints }))
  }
}

// Moves a resting spacecraft along by 1 in each slice, which the rough pass knows nothing of.
pub data Creeping {}

pub Creeping is Calculator {
  fn calculate(self, request: Request) -> Calculator.calculate {
    :ok(:answered(Answer { request, end: on_line(request.start.position.x + 1.0) }))
  }
}

pub fn resting(slices: Positive, seconds_each: Positive) -> Trajectory {
  first_pass(Flight {
    start: on_line(1.0),
    duration: slices * seconds_each,
    slices,
    gravity: Gravity { mu: 0.0, step: seconds_each },
    tolerance: Tolerance { position: 0.0, velocity: 0.0 },
  })
}
