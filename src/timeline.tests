import ./samples { Sketch, ride_at }

test "a transition that's interrupted never shows its gait as settled" {
  scene = ride_at([(0, 1), (1, 3), (1.5, 6), (8, 6)])
  expect captions(scene, planner.plan(scene)).map(caption => caption.text).join(", ")
    == "walk, shifting to trot, shifting to canter, canter"
}

test "there's one caption at every moment" (sketch: Sketch) {
  scene = sketch.scene()
  plan = planner.plan(scene)
  var time = 0
  for caption in captions(scene, plan) {
    expect caption.span.start == time
    time = caption.span.end
  }

  expect time == plan.motion.duration
}
