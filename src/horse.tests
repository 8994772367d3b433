import ./planner { Plan, Spell }
import ./samples { Sketch }
import ./scene { Number, Scene }
import ./track { Contact }

// The proofs take this from a check at run time, since they can't follow a power of a float.
test "a horse of any height has a tempo at rest, and a quicker one at its top speed" {
  for millimeters in 300..=5000 {
    body = Body { height: Number.units(millimeters) }
    at_rest = natural_tempo(body, 0)
    expect 400 < at_rest < max_resting_tempo
    expect at_rest < natural_tempo(body, millimeters * scene.max_heights_per_second) < max_tempo
  }
}

// Each hoof stays down at least until the next one lands, if its `down` can be that long.
fn closed_up(gait: Gait) -> Gait {
  var footfalls: List<scene.Footfall> = gait.footfalls
  for i, edit footfall in footfalls {
    next = gait.footfalls.get(i + 1)?.lands.units else (gait.footfalls[0].lands.units + 1000)
    footfall.down = max(footfall.down, Number.units(min(next - footfall.lands.units, 950)))
  }

  Gait { ..gait, footfalls }
}

fn ran_out_of_reach(body: Body, plan: Plan, contact: Contact) -> Bool {
  plan.motion.place(contact.lifted + 1) - contact.place > body.height.units * 375
}

// Each hoof that the horse leaves the ground from has met one of README.md's two limits. Once it
// has settled, it may also be left in the air by another hoof that ran out of reach.
fn check_takeoffs(body: Body, plan: Plan, spell: Spell) {
  motion = plan.motion
  contacts = plan.tracks.flat_map(track => track.contacts)
  for track in plan.tracks {
    for i, contact in track.contacts {
      lift = contact.lifted
      if not max(spell.began, 0) <= lift < min(spell.ended, motion.duration) { continue }
      if motion.speed(lift) == 0 or contacts.any(it => it.landed <= lift < it.lifted) { continue }

      latest = plan.tracks.map(it => it.contacts[it.landings_by(lift) - 1])
      is_settled = spell.settled is some(settled) and settled <= lift
      if is_settled and latest.any(it => ran_out_of_reach(body, plan, it)) { continue }

      // The clock is never slower than its natural tempo, but a halt may turn it back.
      var swing = 0
      for time in lift..track.contacts[i + 1].landed - 1 {
        if motion.speed(time) == 0 { break }
        swing += natural_tempo(body, motion.speed(time))
      }

      expect ran_out_of_reach(body, plan, contact) or swing < stride / 5
    }
  }
}

fn check_footing(scene: Scene) {
  plan = planner.plan(scene)
  for spell in plan.spells {
    if samples.least_support(scene.gaits[spell.gait]) > 0 {
      check_takeoffs(scene.body, plan, spell)
    }
  }
}

test "in a gait that always has a hoof down, or a shift to one, the horse stays on the ground" (
  sketch: Sketch,
  seed: u64,
) {
  for drawn in sketch.scenes() + [samples.stop_and_go(seed)] {
    var gaits: List<Gait> = drawn.gaits
    gaits[0] = closed_up(gaits[0])
    check_footing(Scene { ..drawn, gaits })
    check_footing(Scene { ..drawn, gaits: drawn.gaits.map(closed_up) })
  }
}

// A sketch's own ride is often over before its shift is.
test "a horse that slows from a trot into any such gait stays on the ground to the shift's end" (
  sketch: Sketch,
) {
  speed = Number.units(1 + 14 * sketch.first_effort)
  slowing =
    samples.ride_at([(0, 3.5), (Number.units(sketch.stretches[0].lasts), speed), (12, speed)])
  for drawn in sketch.scene().gaits {
    check_footing(Scene {
      ..slowing,
      gaits: [closed_up(Gait { ..drawn, from_speed: 0 }), slowing.gaits[1]],
    })
  }
}
