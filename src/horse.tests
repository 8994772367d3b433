import ./scene { Number }

// The proofs take this from a check at run time, since they can't follow a power of a float.
test "a horse of any height has a tempo at rest, and a quicker one at its top speed" {
  for millimeters in 300..=5000 {
    body = Body { height: Number.units(millimeters) }
    at_rest = natural_tempo(body, 0)
    expect 400 < at_rest < max_resting_tempo
    expect at_rest < natural_tempo(body, millimeters * scene.max_heights_per_second) < max_tempo
  }
}
