import ./samples { Sketch }

test "key poses cover the schedule closely, and include every landing and lift" (sketch: Sketch) {
  plan = planner.plan(sketch.scene())
  times = key_times(plan)
  expect times.first() == 0 and times.last() == plan.motion.duration
  expect every i in 1..times.size { 0 < times[i] - times[i - 1] <= 25 }

  posed = Set.of(times)
  for track in plan.tracks {
    for time in track.contacts.flat_map(contact => [contact.landed, contact.lifted]) {
      expect posed.has(time) == (0 <= time <= plan.motion.duration)
    }
  }
}
