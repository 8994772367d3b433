// How many hooves are down: in a gait, and as the horse stops, moves off, shifts and settles.
import ./drawing { animation, blocks, captions, fewest_on_bar, landing_order, walking }
import ./horse { slowest_clock }
import ./picture { check_hooves }
import ./planner { Plan, Spell }
import ./rhythm { stride }
import ./samples { Sketch, ride, ride_at, starting }
import ./scene { Body, Down, Footfall, Gait, Hoof, Number, Scene, Speed }
import ./track { Contact }

test "a gait always has a hoof down even if one lifts just as another lands" {
  walk = ride().gaits[0]
  for (down, is_enough) in [(Down(0.25), true), (Down(0.249), false)] {
    footfalls = walk.footfalls.map(footfall => Footfall { ..footfall, down })
    expect flies(Gait { ..walk, footfalls }) == not is_enough
  }

  expect ride().gaits.map(flies) == [false, true, true, true]
}

test "a gait's overlap is how early its hooves could lift, and leave it as much support" {
  expect ride().gaits.map(overlap) == [120, none, none, none]
  for (down, early) in [(500, 0), (501, 1), (950, 450)] {
    expect overlap(samples.with_down(ride(), "trot", Number.units(down)).gaits[1]) == early
  }
}

// Stopping: a hoof lifts only while two others stay down.

// The scene's speed is 0 from `stop` until it ends, at 12 s.
fn check_stays_grounded(scene: Scene, stop: Int) {
  picture = animation(scene)
  down = Hoof.all.flat_map(hoof => blocks(picture, hoof))
  for time in stop..12_000 { expect down.any(((start, end)) => start <= time < end) }
  for (_, lift) in down {
    if stop <= lift < 12_000 { expect down.count(((start, end)) => start < lift < end) >= 2 }
  }

  expect down.count(((start, end)) => start <= stop + 3000 and end == 12_000) == 4
}

test "a horse that stops from a trot stays on the ground" {
  check_stays_grounded(samples.trot_to_a_stop(), 3000)
}

test "a horse that stops from a gallop stays on the ground" {
  check_stays_grounded(samples.gallop_to_a_stop(), 6000)
}

test "a horse that stops from a pronk squares up two hooves at a time" {
  check_stays_grounded(samples.pronk_to_a_stop(), 3000)
}

test "in any scene, a stopped horse lifts a hoof only while two others stay down" (sketch: Sketch) {
  for scene in sketch.scenes() {
    planned = planner.plan(scene)
    motion = planned.motion
    contacts = planned.tracks.flat_map(track => track.contacts)
    for lift in contacts.map(contact => contact.lifted) {
      if lift <= motion.duration and motion.speed(lift) == 0 {
        expect contacts.count(other => other.landed < lift < other.lifted) >= 2
      }
    }
  }
}

// Moving off: the horse has as many hooves down as its gait does.

test "a brisk start walks in order, on at least two hooves" {
  scene = each(starting(1.5, 1.4), starting(1.1, 1.8))
  picture = animation(scene)
  expect captions(picture) == [(0, "standing"), (1001, "walk")]
  expect walking.starts_with(landing_order(picture, 0))
  expect fewest_on_bar(picture, 0, 8000) == 2
  check_hooves(scene)
}

test "a walk that moves on briskly before it has squared up stays on at least two hooves" {
  scene = ride_at([(0, 1.4), (2, 1.4), (2.1, 0), (2.15, 0), (2.25, 1.8), (4, 1.8)])
  expect fewest_on_bar(animation(scene), 0, 4000) == 2
}

// No lift is two strides off, so at three heights a second the quickest strides are quick enough.
test "any gait moves off from standing with as many hooves down as it ever has" (sketch: Sketch) {
  height = sketch.body.height.units
  speed = Number.units(max(3 * height * sketch.first_effort / 100, 1))
  ramp = Number.units(sketch.stretches[0].lasts)
  speeds = ride_at([(0, 0), (ramp, speed), (5, speed)]).speeds
  for drawn in sketch.scene().gaits + ride().gaits {
    gait = Gait { ..drawn, from_speed: 0 }
    planned = planner.plan(Scene { body: sketch.body, gaits: [gait], speeds })
    settled = planned.spells[1].settled else continue
    if settled > planned.spells[1].began { continue }

    least = samples.least_support(gait)
    contacts = planned.tracks.flat_map(track => track.contacts)
    for lift in contacts.map(contact => contact.lifted).filter(time => 0 < time < 5000) {
      expect contacts.count(other => other.landed <= lift < other.lifted) >= least
    }
  }
}

// Shifting to a gait that always has a hoof down: the horse stays on the ground.

fn trot_to_a_crawl() -> Scene { ride_at([(0, 3.5), (2, 3.5), (3, 0.1), (12, 0.1)]) }

test "a horse that slows from a trot to a crawl keeps a hoof down, and lands on its beats" {
  picture = animation(trot_to_a_crawl())
  expect captions(picture) == [(0, "trot"), (2589, "shifting to walk"), (6656, "walk")]
  expect Hoof.all.map(hoof => blocks(picture, hoof).map(((landed, _)) => landed)) == [
    [0, 534, 1310, 2087, 3174, 4578, 5982, 7385, 8733, 10_081, 11_429],
    [146, 922, 1698, 2537, 3848, 5139, 6431, 7722, 9070, 10_418, 11_766],
    [146, 922, 1698, 2537, 3848, 5252, 6655, 8059, 9407, 10_755],
    [0, 534, 1310, 2087, 3174, 4465, 5757, 7049, 8396, 9744, 11_092],
  ]

  expect fewest_on_bar(picture, 2589, 12_000) >= 1
  check_hooves(trot_to_a_crawl())
}

test "hooves that are due to lift together wait together, until another lands" {
  expect blocks(animation(trot_to_a_crawl()), each(:left_fore, :right_hind))[3] == (2537, 3174)
}

test "a horse that slows from a trot to a stop keeps a hoof down" {
  picture = animation(ride_at([(0, 3.5), (2, 3.5), (4, 0), (12, 0)]))
  expect fewest_on_bar(picture, 3144, 12_000) >= 1
}

test "a horse that stops from a trot, and walks on briskly, keeps a hoof down" {
  picture = animation(ride_at([(0, 3.5), (2, 3.5), (3, 0), (7, 0), (7.25, 1.4), (12, 1.4)]))
  expect fewest_on_bar(picture, 3000, 12_000) >= 1
}

test "a horse that stops from a gallop, and walks on briskly, keeps a hoof down" {
  scene = samples.walking_on(10.5, 1.4)
  expect fewest_on_bar(animation(scene), 10_000, 15_000) >= 1
  check_hooves(scene)
}

test "a horse that stops from a gallop, and walks on gently, isn't hurried" {
  picture = animation(samples.walking_on(12, 1.4))
  expect Hoof.all.map(hoof => blocks(picture, hoof).filter(it => 10_000 < it.1 < 12_500)) == [
    [(3098, 10_002), (10_844, 11_460)],
    [(3543, 10_435), (11_253, 11_813)],
    [(3287, 10_247), (11_194, 11_845)],
    [(3772, 10_844), (11_611, 12_189)],
  ]
}

// The stance in which the right fore stood square, and the left hind's first after moving off.
fn handover(time: scene.Seconds, speed: Speed) -> (Contact, Contact) {
  planned = planner.plan(samples.walking_on(time, speed))
  (fore, hind) = (planned.track(:right_fore), planned.track(:left_hind))
  (fore.contacts[fore.landings_by(10_000) - 1], hind.contacts[hind.landings_by(10_000)])
}

test "a horse that walks on hurries just enough for a hoof to land as the last runs out of reach" {
  (stood, next) = handover(each(10.001, 10.1, 10.5), each(1.4, 1.8))
  expect next.landed == stood.lifted and 598_000 < stood.to - stood.place <= 600_000
}

test "a horse that will be shifting to a trot by then doesn't hurry to stay on the ground" {
  (stood, next) = handover(10.5, 2.2)
  expect (stood.lifted, next.landed) == (10_523, 10_613)
}

test "no hoof waits in a shift from a canter to a trot, which leaves the ground anyway" {
  picture = animation(ride_at([(0, 6), (2, 6), (4, 3.5), (10, 3.5)]))
  expect captions(picture) == [(0, "canter"), (3441, "shifting to trot"), (5497, "trot")]
  expect Hoof.all.map(hoof => copy blocks(picture, hoof)[5..10]) == [
    [(3329, 3545), (4074, 4311), (4785, 5046), (5496, 5780), (6207, 6517)],
    [(3509, 3755), (4268, 4552), (5043, 5354), (5819, 6130), (6595, 6905)],
    [(3509, 3755), (4268, 4552), (5043, 5354), (5819, 6130), (6595, 6905)],
    [(3693, 3966), (4526, 4834), (5367, 5703), (6207, 6517), (6983, 7293)],
  ]
}

test "the last steps of a shift don't leave the ground either, once the caption has changed" {
  slowing = ride_at([(0, 3.5), (2, 3.5), (3, 1), (12, 1)])

  // Each hoof of this walk lifts just as the next one lands.
  var gaits: List<Gait> = slowing.gaits
  for edit footfall in gaits[0].footfalls { footfall.down = 0.25 }
  picture = animation(Scene { ..slowing, gaits })
  (settled, name) = captions(picture)[2]
  expect name == "walk" and fewest_on_bar(picture, settled, 12_000) == 1
}

// From a pronk, a shift of a hundred strides begins with a long gap in each. Returns the stance
// that ends in one of those gaps, and the hoof's next.
fn takeoff_from_pronk(speed: Speed) -> (Contact, Contact) {
  footfalls = samples.pronk().footfalls.map(footfall => Footfall { ..footfall, down: 0.3 })
  gaits: List<Gait> = [
    Gait { ..samples.pronk(), footfalls },
    Gait { ..ride().gaits[0], from_speed: speed },
  ]

  scene = ride_at([(0, speed - 0.001), (0.001, speed), (5, speed)])
  planned = planner.plan(Scene { ..scene, gaits, wobble: 0, transition_strides: 100 })
  for time in 2000..5000 {
    swings = planned.tracks.filter_map(track => match track.footing(time) {
      :swinging(left, next) => (left, next)
      :planted(_) => none
    })

    if swings.size == 4 {
      return swings.max_by(((left, _)) => left.lifted) else panic("there are four")
    }
  }

  panic("the horse leaves the ground")
}

test "a hoof stops waiting with a fifth of a stride left to swing" {
  (left, next) = takeoff_from_pronk(0.5)
  expect (next.landed - left.lifted - (next.landed - left.landed) / 5).abs() <= 2
}

test "a hoof stops waiting when its leg can reach no farther" {
  (left, _) = takeoff_from_pronk(4)
  expect left.to - left.from == 1_200_000
}

// Each hoof stays down at least until the next one lands, if its `down` can be that long.
fn closed_up(gait: Gait) -> Gait {
  var footfalls: List<scene.Footfall> = gait.footfalls
  for i, edit footfall in footfalls {
    next = gait.footfalls.get(i + 1)?.lands.units else (gait.footfalls[0].lands.units + 1000)
    footfall.down = max(footfall.down, Number.units(min(next - footfall.lands.units, 950)))
  }

  Gait { ..gait, footfalls }
}

// Reach excuses a hoof that was down in a halt only if even 18.75 strides a second may have been
// too slow. No hoof has to wait for over 2.25 strides, which then take 120 ms.
fn is_excused_by_reach(body: Body, plan: Plan, spell: Spell, contact: Contact) -> Bool {
  lift = contact.lifted
  plan.motion.place(lift + 1) - contact.place > body.height.units * 375
    and (not stops(plan, contact.landed, lift)
      or stops(plan, lift - 120, lift)
      or lift - spell.began < 120)
}

fn stops(plan: Plan, from: Int, to: Int) -> Bool {
  any time in from..to { plan.motion.speed(time) == 0 }
}

// A halt may turn the clock back.
fn may_be_within_a_fifth(scene: Scene, plan: Plan, lift: Int, landing: Int) -> Bool {
  var beats = 0
  for time in lift..landing - 1 {
    if plan.motion.speed(time) == 0 { break }
    beats += slowest_clock(scene, plan, time)
  }

  beats < stride / 5
}

// Each lift on the move leaves a hoof down, or has met one of README.md's two limits. A horse that
// has settled may also be left in the air by another hoof that ran out of reach.
fn check_takeoffs(scene: Scene, plan: Plan, spell: Spell) {
  for track in plan.tracks {
    for i, contact in track.contacts {
      lift = contact.lifted
      if not max(spell.began, 0) <= lift < min(spell.ended, plan.motion.duration) { continue }
      if plan.motion.speed(lift) == 0 { continue }

      latest = plan.tracks.map(it => it.contacts[it.landings_by(lift) - 1])
      is_settled = spell.settled is some(settled) and settled <= lift
      expect latest.any(it => it.lifted > lift)
        or is_excused_by_reach(scene.body, plan, spell, contact)
        or may_be_within_a_fifth(scene, plan, lift, track.contacts[i + 1].landed)
        or (is_settled and latest.any(it => is_excused_by_reach(scene.body, plan, spell, it)))
    }
  }
}

fn check_footing(scene: Scene) {
  plan = planner.plan(scene)
  for spell in plan.spells {
    if samples.least_support(scene.gaits[spell.gait]) > 0 { check_takeoffs(scene, plan, spell) }
  }
}

test "in a gait that always has a hoof down, or a shift to one, the horse stays on the ground" (
  sketch: Sketch,
  seed: u64,
) {
  for drawn in sketch.scenes() + [samples.stop_and_go(seed)] {
    var gaits: List<Gait> = drawn.gaits
    gaits[0] = closed_up(gaits[0])
    check_footing(Scene { ..drawn, gaits })
    check_footing(Scene { ..drawn, gaits: drawn.gaits.map(closed_up) })
  }
}

// A sketch's own ride is often over before its shift is.
test "a horse that slows from a trot into any such gait stays on the ground to the shift's end" (
  sketch: Sketch,
) {
  speed = Number.units(1 + 14 * sketch.first_effort)
  slowing = ride_at([(0, 3.5), (Number.units(sketch.stretches[0].lasts), speed), (12, speed)])
  for drawn in sketch.scene().gaits {
    gaits: List<Gait> = [closed_up(Gait { ..drawn, from_speed: 0 }), slowing.gaits[1]]
    check_footing(Scene { ..slowing, gaits })
    check_footing(sketch.cycled(Scene { ..slowing, gaits }))
  }
}

// The halt comes too soon for the shift, so the horse moves off with the gaps of the gait before.
test "a horse that stands in the middle of a shift to any such gait moves off on the ground" (
  sketch: Sketch,
) {
  drawn = sketch.scene()
  speed = Number.units(1 + 79 * sketch.first_effort)
  stop = Number.units(sketch.stretches[0].lasts)
  start = stop + each(0.2, 3)
  ramp = Number.units(sketch.stretches[1].lasts.ceil_div(4))
  restarting = ride_at([
    (0, 12),
    (stop, 12),
    (stop + 0.001, 0),
    (start, 0),
    (start + ramp, speed),
    (start + 3, speed),
  ])

  for before in [restarting.gaits[3], Gait { ..drawn.gaits[1], from_speed: 9 }] {
    for after in [restarting.gaits[0], closed_up(drawn.gaits[0])] {
      check_footing(Scene {
        ..restarting,
        gaits: [after, before],
        transition_strides: sketch.strides,
      })
    }
  }
}

// Settled: the horse never has fewer hooves down than its gait's fewest.

test "a trot whose pairs lift just as the others land is always on two hooves" {
  speed: Speed = each(3.3, 4.5)
  scene = samples.with_down(ride_at([(0, speed), (20, speed)]), "trot", each(0.5, 0.501))
  expect fewest_on_bar(animation(scene), 0, 20_000) == 2
}

test "a walk that lifts each hoof just as another lands is always on three" {
  scene = samples.with_down(ride_at([(0, 0), (1, 0), (3, 1.8), (20, 1.8)]), "walk", 0.75)
  expect fewest_on_bar(animation(scene), 0, 20_000) == 3
}

type Support = Int where 1 <= it <= 3
type Overlap = Int where 0 <= it <= 3

// Each hoof lifts `spare` thousandths of a stride after the one that's `support` places on has
// landed, if its `down` can be that long or that short.
fn handing_over(gait: Gait, support: Support, spare: Overlap) -> Gait {
  var footfalls: List<Footfall> = gait.footfalls
  for i, edit footfall in footfalls {
    relief = gait.footfalls[(i + support) % 4].lands.units + (i + support) / 4 * 1000
    footfall.down = Number.units((relief + spare - footfall.lands.units).clamp(50, 950))
  }

  Gait { ..gait, footfalls }
}

// The two exceptions: the hoof ran out of reach in a cycle, or would have at 18.75 strides a
// second.
fn is_excused(scene: Scene, plan: Plan, gait: Gait, hoof: Hoof, contact: Contact) -> Bool {
  quickest = (gait.footfall(hoof).down.units * 1000).ceil_div(18_750)
  until = if gait.cycle is none { contact.landed + quickest } else { contact.lifted + 1 }
  plan.motion.place(until) - contact.from > scene.body.height.units * 750
}

// It looks once every hoof has landed since the spell settled, and since any halt.
fn check_spell(scene: Scene, plan: Plan, spell: Spell) {
  gait = scene.gaits[spell.gait]
  least = samples.least_support(gait)
  var since = spell.settled else return
  for time in max(since, 0)..min(spell.ended, plan.motion.duration) {
    if plan.motion.speed(time) == 0 or plan.motion.speed(time - 1) == 0 { since = time }
    latest = plan.tracks.map(track => track.contacts[track.landings_by(time) - 1])
    if plan.motion.speed(time) == 0 or latest.any(it => it.landed < since) { continue }

    down = latest.count(it => it.lifted > time)
    expect down >= least
      or down + Hoof.all.count(hoof => {
        contact = latest[Int(hoof)]
        contact.lifted <= time and is_excused(scene, plan, gait, hoof, contact)
      }) >= least
  }
}

fn check_support(scene: Scene) {
  plan = planner.plan(scene)
  for spell in plan.spells { check_spell(scene, plan, spell) }
}

test "a settled horse never has fewer hooves down than its gait's fewest" (
  sketch: Sketch,
  support: Support,
  spare: Overlap,
) {
  for drawn in sketch.scenes() {
    scene = Scene { ..drawn, transition_strides: 2 }
    check_support(scene)
    check_support(Scene { ..scene, gaits: scene.gaits.map(it => handing_over(it, support, spare)) })
  }
}

// At the top speed, a walk on three hooves needs 20 strides a second.
test "an even walk keeps its support at any speed, however suddenly that changes" {
  walk = handing_over(ride().gaits[0], each(1..=3), each(0, 1))
  (slow, fast): (scene.Speed, scene.Speed) = each((1.8, 4.5), (0.1, 29), (4.5, 32))
  lurching: List<(scene.Seconds, scene.Speed)> = List.filled_by(80, i => {
    (Number.units(i / 2 * 97 + i % 2 * 96), if i / 2 % 2 == 0 { slow } else { fast })
  })

  check_support(Scene { ..ride_at(lurching), gaits: [walk] })
  check_support(Scene { ..ride_at([(0, slow), (10, fast)]), gaits: [walk] })
}
