import ./planner { Plan, Spell }
import ./samples { Sketch }
import ./scene { Number, Scene }
import ./track { Contact }

// The proofs take this from a check at run time, since they can't follow a power of a float.
test "a horse of any height has a tempo at rest, and a quicker one at its top speed" {
  for millimeters in 300..=5000 {
    body = Body { height: Number.units(millimeters) }
    at_rest = natural_tempo(body, 0)
    expect 400 < at_rest < max_resting_tempo
    expect at_rest < natural_tempo(body, millimeters * scene.max_heights_per_second) < max_tempo
  }
}

// Each hoof stays down at least until the next one lands, if its `down` can be that long.
fn closed_up(gait: Gait) -> Gait {
  var footfalls: List<scene.Footfall> = gait.footfalls
  for i, edit footfall in footfalls {
    next = gait.footfalls.get(i + 1)?.lands.units else (gait.footfalls[0].lands.units + 1000)
    footfall.down = max(footfall.down, Number.units(min(next - footfall.lands.units, 950)))
  }

  Gait { ..gait, footfalls }
}

// Reach excuses a hoof that was down in a halt only if even 18.75 strides a second may have been
// too slow. No hoof has to wait for over 2.25 strides, which then take 120 ms.
fn is_excused_by_reach(body: Body, plan: Plan, spell: Spell, contact: Contact) -> Bool {
  lift = contact.lifted
  plan.motion.place(lift + 1) - contact.place > body.height.units * 375
    and (not stops(plan, contact.landed, lift)
      or stops(plan, lift - 120, lift)
      or lift - spell.began < 120)
}

fn stops(plan: Plan, from: Int, to: Int) -> Bool {
  any time in from..to { plan.motion.speed(time) == 0 }
}

// The clock is never slower than its natural tempo, unless it has settled into a slower cycle.
fn slowest_clock(scene: Scene, plan: Plan, time: Int) -> Int {
  natural = natural_tempo(scene.body, plan.motion.speed(time))
  spell = plan.spells.last_where(it => it.began <= time) else panic("spells cover the ride")
  cycle = scene.gaits[spell.gait].cycle else return natural
  settled = spell.settled else return natural
  if settled <= time + 1 { min(natural, cycle.fps.units / cycle.frames) } else { natural }
}

// A halt may turn the clock back.
fn may_be_within_a_fifth(scene: Scene, plan: Plan, lift: Int, landing: Int) -> Bool {
  var beats = 0
  for time in lift..landing - 1 {
    if plan.motion.speed(time) == 0 { break }
    beats += slowest_clock(scene, plan, time)
  }

  beats < stride / 5
}

// Each lift on the move leaves a hoof down, or has met one of README.md's two limits. A horse that
// has settled may also be left in the air by another hoof that ran out of reach.
fn check_takeoffs(scene: Scene, plan: Plan, spell: Spell) {
  for track in plan.tracks {
    for i, contact in track.contacts {
      lift = contact.lifted
      if not max(spell.began, 0) <= lift < min(spell.ended, plan.motion.duration) { continue }
      if plan.motion.speed(lift) == 0 { continue }

      latest = plan.tracks.map(it => it.contacts[it.landings_by(lift) - 1])
      is_settled = spell.settled is some(settled) and settled <= lift
      expect latest.any(it => it.lifted > lift)
        or is_excused_by_reach(scene.body, plan, spell, contact)
        or may_be_within_a_fifth(scene, plan, lift, track.contacts[i + 1].landed)
        or (is_settled and latest.any(it => is_excused_by_reach(scene.body, plan, spell, it)))
    }
  }
}

fn check_footing(scene: Scene) {
  plan = planner.plan(scene)
  for spell in plan.spells {
    if samples.least_support(scene.gaits[spell.gait]) > 0 { check_takeoffs(scene, plan, spell) }
  }
}

test "in a gait that always has a hoof down, or a shift to one, the horse stays on the ground" (
  sketch: Sketch,
  seed: u64,
) {
  for drawn in sketch.scenes() + [samples.stop_and_go(seed)] {
    var gaits: List<Gait> = drawn.gaits
    gaits[0] = closed_up(gaits[0])
    check_footing(Scene { ..drawn, gaits })
    check_footing(Scene { ..drawn, gaits: drawn.gaits.map(closed_up) })
  }
}

// A sketch's own ride is often over before its shift is.
test "a horse that slows from a trot into any such gait stays on the ground to the shift's end" (
  sketch: Sketch,
) {
  speed = Number.units(1 + 14 * sketch.first_effort)
  slowing =
    samples.ride_at([(0, 3.5), (Number.units(sketch.stretches[0].lasts), speed), (12, speed)])
  for drawn in sketch.scene().gaits {
    gaits: List<Gait> = [closed_up(Gait { ..drawn, from_speed: 0 }), slowing.gaits[1]]
    check_footing(Scene { ..slowing, gaits })
    check_footing(sketch.cycled(Scene { ..slowing, gaits }))
  }
}

// The halt comes too soon for the shift, so the horse moves off with the gaps of the gait before.
test "a horse that stands in the middle of a shift to any such gait moves off on the ground" (
  sketch: Sketch,
) {
  drawn = sketch.scene()
  speed = Number.units(1 + 79 * sketch.first_effort)
  stop = Number.units(sketch.stretches[0].lasts)
  start = stop + each(0.2, 3)
  ramp = Number.units(sketch.stretches[1].lasts.ceil_div(4))
  restarting = samples.ride_at([
    (0, 12),
    (stop, 12),
    (stop + 0.001, 0),
    (start, 0),
    (start + ramp, speed),
    (start + 3, speed),
  ])

  for before in [restarting.gaits[3], Gait { ..drawn.gaits[1], from_speed: 9 }] {
    for after in [restarting.gaits[0], closed_up(drawn.gaits[0])] {
      check_footing(Scene {
        ..restarting,
        gaits: [after, before],
        transition_strides: sketch.strides,
      })
    }
  }
}
