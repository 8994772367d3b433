import ./player { Player }
import ./samples { Sketch, ride }
import ./scene { Scene }

// On each side, the hull reaches as far as the horse that's drawn, and at most a hoof farther.
fn check_hull(scene: Scene) {
  plan = planner.plan(scene)
  for time in 0..scene.duration() by scene.duration() / 40 + 1 {
    middle = drawn(vec2(heights(scene.body, plan.motion.place(time)), 0.0)).x
    picture = draw(scene.body, plan, Reel.still(time), middle).xml()
    (low, high) = Player(picture).bounds("stroke-linejoin", time)
    points = hull(scene.body, plan, time).map(point => vec2(F64(point.x), F64(point.y)))
    for (side, corner) in [(-1.0, low), (1.0, high)] {
      for axis in 0..2 {
        reach = side * corner.component(axis)
        expect points.any(point => side * point.component(axis) > reach - 6)
        expect points.all(point => side * point.component(axis) <= reach + 125)
      }
    }
  }
}

test "the hull fits the example's horse" { check_hull(ride()) }

test "the hull fits any horse in any gait" (sketch: Sketch) { check_hull(sketch.scene()) }
