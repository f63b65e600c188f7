import ./samples { coasting_json, no_gravity_json, on_line }

// The message for the sample flight with one part replaced.
fn refusal(part: Str, replacement: Str, has_rough_calculator: Bool = false) -> Text {
  _ = parse(coasting_json.replace(part, replacement), has_rough_calculator) catch e { return "{e}" }
  "accepted"
}

test "every field is read" {
  expect parse(coasting_json) == Flight {
    start: on_line(1.0, 2.0),
    duration: 12,
    slices: 4,
    gravity: Gravity { mu: 0.0, step: 3 },
    tolerance: Tolerance { position: 0.5, velocity: 0.25 },
  }
}

test "a flight that makes no sense is refused, with the reason" {
  expect refusal(`"slices": 4`, `"slices": 12`) == "accepted"
  expect refusal(`"slices": 4`, `"slices": 13`) == "there are more slices than seconds"
  expect refusal(`"slices": 4`, `"slices": 0`) == `"slices": must be at least 1`
  expect refusal(`"slices"`, `"slice"`) == "line 4: slice isn't allowed here. Did you mean slices?"
  expect refusal(`"duration": 12`, `"duration": 12.5`).starts_with(`"duration": `)
  expect refusal(`"step": 3`, `"step": 0`) == `"gravity.step": must be at least 1`
  expect refusal(`"mu": 0`, `"mu": -1`) == `"gravity.mu": has to be finite and not negative`
  expect refusal("0.5", `"Infinity"`) == `"tolerance.position": has to be finite and not negative`
  expect refusal(`"x": 1`, `"x": "NaN"`) == `"start": a state's numbers have to be finite`
}

test "gravity is needed only without a rough calculator, and isn't kept with one" {
  expect refusal(coasting_json, no_gravity_json) == `"gravity": is needed`
  expect parse(each(coasting_json, no_gravity_json), has_rough_calculator: true)
    == Flight { ..parse(coasting_json), gravity: none }
}

test "gravity that's there is checked, even if it won't be used" {
  is_unused = each(false, true)
  expect refusal(`"step": 3`, `"step": 0`, is_unused) == `"gravity.step": must be at least 1`
  expect refusal(`{"mu": 0, "step": 3}`, "null", is_unused) == `"gravity": is null`
}
