// Checks that a settled horse has the support that its gait has, in finished plans.
import ./planner { Plan, Spell }
import ./samples { Sketch, ride }
import ./scene { Down, Footfall, Gait, Hoof, Number, Scene }
import ./track { Contact }

test "a gait always has a hoof down even if one lifts just as another lands" {
  walk = ride().gaits[0]
  for (down, is_enough) in [(Down(0.25), true), (Down(0.249), false)] {
    footfalls = walk.footfalls.map(footfall => Footfall { ..footfall, down })
    expect flies(Gait { ..walk, footfalls }) == not is_enough
  }

  expect ride().gaits.map(flies) == [false, true, true, true]
}

test "a gait's overlap is how early its hooves could lift, and leave it as much support" {
  expect ride().gaits.map(overlap) == [120, none, none, none]
  for (down, early) in [(500, 0), (501, 1), (950, 450)] {
    expect overlap(samples.with_down(ride(), "trot", Number.units(down)).gaits[1]) == early
  }
}

type Support = Int where 1 <= it <= 3
type Overlap = Int where 0 <= it <= 3

// Each hoof lifts `spare` thousandths of a stride after the one that's `support` places on has
// landed, if its `down` can be that long or that short.
fn handing_over(gait: Gait, support: Support, spare: Overlap) -> Gait {
  var footfalls: List<Footfall> = gait.footfalls
  for i, edit footfall in footfalls {
    relief = gait.footfalls[(i + support) % 4].lands.units + (i + support) / 4 * 1000
    footfall.down = Number.units((relief + spare - footfall.lands.units).clamp(50, 950))
  }

  Gait { ..gait, footfalls }
}

// The two exceptions: the hoof ran out of reach in a cycle, or would have at 18.75 strides a
// second.
fn is_excused(scene: Scene, plan: Plan, gait: Gait, hoof: Hoof, contact: Contact) -> Bool {
  quickest = (gait.footfall(hoof).down.units * 1000).ceil_div(18_750)
  until = if gait.cycle is none { contact.landed + quickest } else { contact.lifted + 1 }
  plan.motion.place(until) - contact.from > scene.body.height.units * 750
}

// It looks once every hoof has landed since the spell settled, and since any halt.
fn check_spell(scene: Scene, plan: Plan, spell: Spell) {
  gait = scene.gaits[spell.gait]
  least = samples.least_support(gait)
  var since = spell.settled else return
  for time in max(since, 0)..min(spell.ended, plan.motion.duration) {
    if plan.motion.speed(time) == 0 or plan.motion.speed(time - 1) == 0 { since = time }
    latest = plan.tracks.map(track => track.contacts[track.landings_by(time) - 1])
    if plan.motion.speed(time) == 0 or latest.any(it => it.landed < since) { continue }

    down = latest.count(it => it.lifted > time)
    expect down >= least
      or down + Hoof.all.count(hoof => {
        contact = latest[Int(hoof)]
        contact.lifted <= time and is_excused(scene, plan, gait, hoof, contact)
      }) >= least
  }
}

fn check_support(scene: Scene) {
  plan = planner.plan(scene)
  for spell in plan.spells { check_spell(scene, plan, spell) }
}

test "a settled horse never has fewer hooves down than its gait's fewest" (
  sketch: Sketch,
  support: Support,
  spare: Overlap,
) {
  for drawn in sketch.scenes() {
    scene = Scene { ..drawn, transition_strides: 2 }
    check_support(scene)
    check_support(Scene { ..scene, gaits: scene.gaits.map(it => handing_over(it, support, spare)) })
  }
}

// At the top speed, a walk on three hooves needs 20 strides a second.
test "an even walk keeps its support at any speed, however suddenly that changes" {
  walk = handing_over(ride().gaits[0], each(1..=3), each(0, 1))
  (slow, fast): (scene.Speed, scene.Speed) = each((1.8, 4.5), (0.1, 29), (4.5, 32))
  lurching: List<(scene.Seconds, scene.Speed)> = List.filled_by(80, i => {
    (Number.units(i / 2 * 97 + i % 2 * 96), if i / 2 % 2 == 0 { slow } else { fast })
  })

  check_support(Scene { ..samples.ride_at(lurching), gaits: [walk] })
  check_support(Scene { ..samples.ride_at([(0, slow), (10, fast)]), gaits: [walk] })
}
