import ./planner { Plan }
import ./samples { Sketch }
import ./scene { Number, Scene }

// The proofs take this from a check at run time, since they can't follow a power of a float.
test "a horse of any height has a tempo at rest, and a quicker one at its top speed" {
  for millimeters in 300..=5000 {
    body = Body { height: Number.units(millimeters) }
    at_rest = natural_tempo(body, 0)
    expect 400 < at_rest < max_resting_tempo
    expect at_rest < natural_tempo(body, millimeters * scene.max_heights_per_second) < max_tempo
  }
}

// Each hoof stays down at least until the next one lands, if its `down` can be that long.
fn closed_up(gait: Gait) -> Gait {
  var footfalls: List<scene.Footfall> = gait.footfalls
  for i, edit footfall in footfalls {
    next = gait.footfalls.get(i + 1)?.lands.units else (gait.footfalls[0].lands.units + 1000)
    footfall.down = max(footfall.down, Number.units(min(next - footfall.lands.units, 950)))
  }

  Gait { ..gait, footfalls }
}

// Each hoof that the horse leaves the ground from has met one of README.md's two limits.
fn check_takeoffs(body: Body, plan: Plan, from: Int, to: Int) {
  motion = plan.motion
  contacts = plan.tracks.flat_map(track => track.contacts)
  for track in plan.tracks {
    for i, contact in track.contacts {
      lift = contact.lifted
      if not from <= lift < min(to, motion.duration) or motion.speed(lift) == 0 { continue }
      if contacts.any(other => other.landed <= lift < other.lifted) { continue }

      // The clock is never slower than its natural tempo, but a halt may turn it back.
      var swing = 0
      for time in lift..track.contacts[i + 1].landed - 1 {
        if motion.speed(time) == 0 { break }
        swing += natural_tempo(body, motion.speed(time))
      }

      expect motion.place(lift + 1) - contact.place > body.height.units * 375 or swing < stride / 5
    }
  }
}

fn check_footing(scene: Scene) {
  plan = planner.plan(scene)
  for spell in plan.spells {
    if samples.least_support(scene.gaits[spell.gait]) > 0 {
      check_takeoffs(scene.body, plan, spell.began, spell.settled else spell.ended)
    }
  }
}

test "in any shift to a gait that always has a hoof down, the horse stays on the ground" (
  sketch: Sketch,
  seed: u64,
) {
  for drawn in sketch.scenes() + [samples.stop_and_go(seed)] {
    var gaits: List<Gait> = drawn.gaits
    gaits[0] = closed_up(gaits[0])
    check_footing(Scene { ..drawn, gaits })
    check_footing(Scene { ..drawn, gaits: drawn.gaits.map(closed_up) })
  }
}
