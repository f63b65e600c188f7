import ./samples { coasting_json, no_gravity_json, on_line }

// The message for the sample flight with one part replaced.
fn refusal(part: Str, replacement: Str, has_rough_calculator: Bool = false) -> Text {
  _ = parse(coasting_json.replace(part, replacement), has_rough_calculator) catch e { return "{e}" }
  "accepted"
}

test "every field of a flight is read" {
  expect parse(coasting_json, has_rough_calculator: false) == Flight {
    start: on_line(1.0, 2.0),
    duration: 12,
    slices: 4,
    grid: 1,
    gravity: Gravity { mu: 0.0, step: 3 },
    tolerance: Tolerance { position: 0.5, velocity: 0.25 },
  }
}

test "a flight that makes no sense is refused, with the reason" {
  expect refusal(`"slices": 4`, `"slices": 12`) == "accepted"
  expect refusal(`"slices": 4`, `"slices": 13`) == "there are more slices than seconds"
  expect refusal(`"slices": 4`, `"slices": 0`) == `"slices": must be at least 1`
  expect refusal(`"slices"`, `"slice"`) == "line 4: slice isn't allowed here. Did you mean slices?"
  expect refusal(`"duration": 12`, `"duration": 12.5`).starts_with(`"duration": `)
  expect refusal(`"step": 3`, `"step": 0`) == `"gravity.step": must be at least 1`
  expect refusal(`"mu": 0`, `"mu": -1`) == `"gravity.mu": has to be finite and not negative`
  expect refusal("0.5", `"Infinity"`) == `"tolerance.position": has to be finite and not negative`
  expect refusal(`"x": 1`, `"x": "NaN"`) == `"start": a state's numbers have to be finite`
}

test "gravity is needed only without a rough calculator, and isn't kept with one" {
  expect refusal(coasting_json, no_gravity_json) == `"gravity": is needed`
  expect parse(each(coasting_json, no_gravity_json), has_rough_calculator: true)
    == Flight { ..parse(coasting_json, has_rough_calculator: false), gravity: none }
}

test "gravity that's there is checked, even if it won't be used" {
  is_unused = each(false, true)
  expect refusal(`"step": 3`, `"step": 0`, is_unused) == `"gravity.step": must be at least 1`
  expect refusal(`{"mu": 0, "step": 3}`, "null", is_unused) == `"gravity": is null`
}

test "a grid is kept, with or without a rough calculator" {
  source = coasting_json.replace(`"slices"`, `"grid": 2, "slices"`)
  expect parse(source, has_rough_calculator: each(false, true)).grid == 2
}

test "a grid has to be a whole number from 1 up" {
  grid = each("null", "0", "-1", "1.5", "2.0", "2e0", `"2"`, "true", "[]", "9223372036854775808")
  expect refusal(`"slices"`, "\"grid\": {grid}, \"slices\"").starts_with(`"grid": `)
}

test "a flight needs a whole step for each slice" {
  too_few = "there are more slices than steps"
  expect refusal(`"slices": 4`, `"slices": 4, "grid": 3`) == "accepted"
  expect refusal(`"slices": 4`, `"slices": 5, "grid": 3`) == too_few
  expect refusal(`"slices": 4`, `"slices": 13, "grid": 3`) == "there are more slices than seconds"

  // Part of a step doesn't count.
  expect refusal(`"slices": 4`, `"slices": 2, "grid": 5`) == "accepted"
  expect refusal(`"slices": 4`, `"slices": 3, "grid": 5`) == too_few
  expect refusal(`"slices": 4`, `"slices": 1, "grid": 13`) == too_few
  expect refusal(`"slices": 4`, `"slices": 4, "grid": 9223372036854775807`) == too_few
}
