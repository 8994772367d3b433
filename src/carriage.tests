import ./samples { Sketch, ride_at }
import ./scene { Speed }

fn is_down(plan: Plan, hoof: Hoof, time: Int) -> Bool {
  plan.track(hoof).footing(time) is :planted(_)
}

test "at a canter or a gallop, the nose is up over the hind legs and down over the forelegs" {
  speed: Speed = each(6, 12)
  scene = ride_at([(0, speed), (2, speed)])
  plan = planner.plan(scene)
  var over_hind = List<F64>(), over_fore = List<F64>()
  for time in 0..2000 {
    on_hind = is_down(plan, :left_hind, time) or is_down(plan, :right_hind, time)
    on_fore = is_down(plan, :left_fore, time) or is_down(plan, :right_fore, time)
    degrees = Carriage(scene.body, plan, time).pitch.to_degrees()
    if on_hind and not on_fore { over_hind.push(degrees) }
    if on_fore and not on_hind { over_fore.push(degrees) }
  }

  expect over_hind.all(degrees => degrees > 0) and over_hind.any(degrees => degrees > 3)
  expect over_fore.all(degrees => degrees < 0) and over_fore.any(degrees => degrees < -3)
}

test "a trot bounces, and stays level" {
  scene = ride_at([(0, 3.5), (2, 3.5)])
  plan = planner.plan(scene)
  carriages = List.filled_by(2000, time => Carriage(scene.body, plan, time))
  expect carriages.all(carriage => carriage.pitch == 0)
  expect carriages.any(carriage => carriage.height > carriages[0].height + 0.01)
    or carriages.any(carriage => carriage.height < carriages[0].height - 0.01)
}

test "a standing horse is level, at its full height" {
  scene = ride_at([(0, 0), (2, 0)])
  expect Carriage(scene.body, planner.plan(scene), 1000)
    == Carriage { height: pivot_height, pitch: 0, vigor: 0 }
}

test "no pivot rises above its standing height, or sinks too far" (sketch: Sketch) {
  scene = sketch.scene()
  plan = planner.plan(scene)
  for time in 0..plan.motion.duration by 7 {
    carriage = Carriage(scene.body, plan, time)
    for hoof in Hoof.all {
      expect -1e-9 <= pivot_height - carriage.pivot(scene.body, hoof).y <= max_sink + 1e-9
    }
  }
}
