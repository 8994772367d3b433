import ./samples { ride }

// The example's gaits begin at 0, 1900, 4600 and 8000 mm/s, and its wobble is 400.
fn gaits_at(speeds: [Int]) -> List<Int> {
  scene = ride()
  var gait = first_gait(scene, speeds[0]), gaits = List<Int>()
  for speed in speeds {
    gait = next_gait(scene, gait, speed)
    gaits.push(gait)
  }

  gaits
}

test "a gait begins at its from_speed, and lasts until a wobble below it" {
  expect gaits_at([0, 1899, 1900, 1500, 1499, 1899, 1900]) == [0, 0, 1, 1, 0, 0, 1]
}

test "the first gait is the one for the first speed" {
  expect [0, 1899, 1900, 7999, 30_000].map(speed => gaits_at([speed])[0]) == [0, 0, 1, 2, 3]
}

test "a jump in speed skips gaits, and a wobble after it doesn't turn back" {
  expect gaits_at([1000, 9000, 4500, 4700, 4300, 0]) == [0, 3, 2, 2, 2, 0]
}

type Wobble = Int where 0 <= it <= 400

test "wobbles across a boundary change the gait once at most" (low: Wobble, wobbles: List<Wobble>) {
  base = each(1900, 4600, 8000) - each(0, 400) - low
  gaits = gaits_at([each(0, 12_000)] + wobbles.map(wobble => base + wobble))[1..]
  expect gaits.chunks_by(gait => gait).size <= 2
}

test "each stint knows when a gait that flies will next take over" {
  scene = samples.ride_at([(0, 1), (1, 2), (2, 1), (3, 2), (4, 1)])
  end = 4000 + margin
  expect stints(scene, Motion(scene.speeds)) == [
    Stint { gait: 0, began: -margin, ended: 900, grounded_until: 900 },
    Stint { gait: 1, began: 900, ended: 1501, grounded_until: 2900 },
    Stint { gait: 0, began: 1501, ended: 2900, grounded_until: 2900 },
    Stint { gait: 1, began: 2900, ended: 3501, grounded_until: end },
    Stint { gait: 0, began: 3501, ended: end, grounded_until: end },
  ]
}
