import ./planner { Plan }
import ./scene { Number, Scene }

// The proofs take this from a check at run time, since they can't follow a power of a float.
test "a horse of any height has a tempo at rest, and a quicker one at its top speed" {
  for millimeters in 300..=5000 {
    body = Body { height: Number.units(millimeters) }
    at_rest = natural_tempo(body, 0)
    expect 400 < at_rest < max_resting_tempo
    expect at_rest < natural_tempo(body, millimeters * scene.max_heights_per_second) < max_tempo
  }
}

// The clock is never slower than its natural tempo, unless it has settled into a slower cycle.
pub fn slowest_clock(scene: Scene, plan: Plan, time: Int) -> Int {
  natural = natural_tempo(scene.body, plan.motion.speed(time))
  spell = plan.spells.last_where(it => it.began <= time) else panic("spells cover the ride")
  cycle = scene.gaits[spell.gait].cycle else return natural
  settled = spell.settled else return natural
  if settled <= time + 1 { min(natural, cycle.fps.units / cycle.frames) } else { natural }
}
