import ./samples { Sketch, ride_at }

test "a transition that's interrupted never shows its gait as settled" {
  scene = ride_at([(0, 1), (1, 3), (1.5, 6), (8, 6)])
  expect captions(scene, planner.plan(scene)).map(caption => caption.text).join(", ")
    == "walk, shifting to trot, shifting to canter, canter"
}

test "there's one caption at every moment" (sketch: Sketch) {
  for scene in sketch.scenes() {
    plan = planner.plan(scene)
    var time = 0
    for caption in captions(scene, plan) {
      expect caption.span.start == time
      time = caption.span.end
    }

    expect time == plan.motion.duration
  }
}

fn is_stopped_and_square(plan: Plan, time: Int) -> Bool {
  plan.motion.speed(time) == 0 and plan.tracks.all(track => {
    track.footing(time) is :planted(contact) and contact.place == plan.motion.place(time)
  })
}

test "the caption is standing exactly when the horse is stopped and square" (sketch: Sketch) {
  for scene in sketch.scenes() {
    plan = planner.plan(scene)
    for caption in captions(scene, plan) {
      for time in caption.span.start..caption.span.end {
        expect (caption.text == "standing") == is_stopped_and_square(plan, time)
      }
    }
  }
}

test "a hoof is up in the millisecond of its lift, though it begins that on its print" {
  plan = planner.plan(ride_at([(0, 1.4), (3, 1.4)]))
  track = plan.track(:left_hind)
  contact = track.contacts[track.landings_by(0)]
  expect is_down(plan, :left_hind, contact.lifted - 1)
    and not is_down(plan, :left_hind, contact.lifted)
  expect track.footing(contact.lifted) == :planted(contact)
}
