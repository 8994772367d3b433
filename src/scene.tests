import ./samples { ride, ride_json }

// What the example is refused with, after one edit.
fn refusal(from: Str, to: Str) -> Text {
  _ = parse(ride_json.replace(from, to)) catch e { return "{e}" }
  "accepted"
}

test "the example is read exactly" {
  scene = ride()
  expect scene.body.height.units == 1600
  expect scene.gaits.map(gait => gait.name).join(" ") == "walk trot canter gallop"
  expect scene.gaits[3].footfall(:left_fore)
    == Footfall { hoof: :left_fore, lands: 0.33, down: 0.21 }
  expect scene.speeds[2] == Waypoint { time: 3, speed: 1.5 }
}

test "a mistake is refused with its place and its reason" {
  expect refusal(`"height": 1.6`, `"height": 0`) == `"body.height": must be 0.3 to 5 meters`
  expect refusal(`"height": 1.6`, `"height": 1.6001`)
    == `"body.height": must have at most 3 digits after the point`
  expect refusal(`"height": 1.6`, `"hieght": 1.6`)
    == `"body": line 2: hieght isn't allowed here. Did you mean height?`
  expect refusal(`"height": 1.6`, `"height": 0.5`)
    == `no speed may be over 20 times the body's height a second`
  expect refusal(`"down": 0.4`, `"down": 1`)
    == `"gaits[1].footfalls[0].down": must be 0.05 to 0.95 of a stride`
  expect refusal(`"right_fore", "lands": 0.75`, `"left_fore", "lands": 0.75`)
    == `"gaits[0].footfalls": must list each of the four hooves once`
  expect refusal(`"lands": 0.14`, `"lands": 0.4`)
    == `"gaits[3].footfalls": must be listed in the order that they land`
  expect refusal(`"from_speed": 0,`, `"from_speed": 1,`)
    == `"gaits": must begin with a gait whose from_speed is 0`
  expect refusal(`"from_speed": 8`, `"from_speed": 4.6`)
    == `"gaits": must each have a higher from_speed than the one before`
  expect refusal(`"time": 0,`, `"time": 0.5,`)
    == `"speeds": must have at least two points, the first at time 0`
  expect refusal(`"time": 9,`, `"time": 6,`)
    == `"speeds": must each have a later time than the one before`
  expect refusal(`"speed": 3.6`, `"speed": -1`) == `"speeds[4].speed": must be 0 to 100 m/s`
  expect refusal(`"trot"`, `" "`) == `"gaits[1].name": can't be blank`
  expect refusal(`"transition_strides": 3`, `"transition_strides": 1`)
    == `"transition_strides": must be 2 to 100`
  expect refusal(`"wobble": 0.4`, `"wobble": 1.9`).starts_with("wobble must be less than")
}

test "a gait can't take the caption of a horse that's standing" {
  expect refusal(`"walk"`, each(`"standing"`, `" Standing "`))
    == `"gaits[0].name": can't be "standing", which is the caption of a horse at rest`
  expect refusal(`"walk"`, `"standing start"`) == "accepted"
}

fn cycle_refusal(cycle: Str) -> Text { refusal(`"trot",`, `"trot", "cycle": ` + cycle + ",") }

test "a gait may have a cycle, at 24 frames a second unless it says otherwise" {
  gaits = parse(ride_json.replace(`"trot",`, `"trot", "cycle": { "frames": 16 },`)).gaits
  expect gaits.map(gait => gait.cycle) == [none, Cycle { frames: 16, fps: 24 }, none, none]
}

test "a cycle may come to just 0.2 or 2 seconds" {
  cycle = each(
    `{ "frames": 1, "fps": 5 }`,
    `{ "frames": 24, "fps": 120 }`,
    `{ "frames": 2, "fps": 1 }`,
    `{ "frames": 240, "fps": 120 }`,
  )

  expect cycle_refusal(cycle) == "accepted"
}

test "a cycle may be no shorter or longer" {
  cycle = each(`{ "frames": 1, "fps": 5.001 }`, `{ "frames": 3, "fps": 1.499 }`, `{ "frames": 49 }`)
  expect cycle_refusal(cycle) == `"gaits[1].cycle": frames / fps must come to 0.2 to 2 seconds`
}

test "any other mistake in a cycle names it" {
  cycle = each(
    `{ "frames": 15.5 }`,
    `{ "frames": 0 }`,
    `{ "frames": -16 }`,
    `{ "frames": 9223372036854775807 }`,
    `{ "frames": 99999999999999999999 }`,
    `{ "frames": 1, "fps": 0.999 }`,
    `{ "frames": 60, "fps": 120.001 }`,
    `{ "frames": 16, "fps": 23.9761 }`,
    `{ "frames": 16, "fps": null }`,
    `{ "frames": 16, "rate": 24 }`,
    `{ "fps": 24 }`,
    "16",
    "null",
  )

  expect cycle_refusal(cycle).starts_with(`"gaits[1].cycle`)
}
