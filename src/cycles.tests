// Checks finished rides against README.md's words on cycles, without the planner's clock. Exact
// times are counted in microframes, of which a millisecond has a thousand for each frame a second.
import ./drawing { animation, blocks, captions }
import ./picture { check_hooves }
import ./planner { Plan, Spell, landings }
import ./samples { Sketch, ride, ride_at }
import ./scene { Cycle, Footfall, Gait, Hoof, Number, Scene }
import ./track { Contact }

// From `start` until just before `end`.
data Span { start: Int, end: Int }

// When the horse is settled and moving, and every hoof has landed since any halt.
fn cycling_spans(plan: Plan, spell: Spell) -> List<Span> {
  var spans = List<Span>(), stepped = 0
  settled = spell.settled else return spans
  for time in 0..min(spell.ended, plan.motion.duration) {
    if plan.motion.speed(time) == 0 {
      stepped = plan.motion.duration
    } else if plan.motion.speed(time - 1) == 0 {
      landings = plan.tracks.map(track => track.contacts.get(track.landings_by(time - 1))?.landed)
      stepped = landings.map(it => it else plan.motion.duration).sorted()[3] + 1
    } else if time >= max(settled, stepped) {
      if spans.last()?.end != time { spans.push(Span { start: time, end: time }) }
      spans[spans.size - 1].end += 1
    }
  }

  spans
}

// How many of the cycle's frames come before the first that shows this millisecond.
fn frames_before(cycle: Cycle, time: Int) -> Int { (time * cycle.fps.units).ceil_div(1_000_000) }

// The earliest exact time whose footfalls come in this millisecond. It's just after a frame's exact
// moment, if that was in the millisecond before.
fn first_due(cycle: Cycle, time: Int) -> Int {
  frame = frames_before(cycle, time - 1)
  if frame < frames_before(cycle, time) { frame * 1_000_000 + 1 } else { time * cycle.fps.units }
}

// Narrows down when a stride can have begun, given that `offset` microframes later came in this
// millisecond.
fn Span.narrow(edit self, cycle: Cycle, offset: Int, time: Int) {
  @start = max(@start, first_due(cycle, time) - offset)
  @end = min(@end, first_due(cycle, time + 1) - offset)
}

fn is_at_full_reach(scene: Scene, plan: Plan, contact: Contact) -> Bool {
  plan.motion.place(contact.lifted + 1) - contact.from > scene.body.height.units * 750
}

// Each of these shows exactly a cycle's frames after the one before, unless either is none.
fn check_frames(cycle: Cycle, times: [Int?]) {
  for i in 1..times.size {
    if times[i - 1] is some(before) and times[i] is some(time) {
      expect frames_before(cycle, time) - frames_before(cycle, before) == cycle.frames
    }
  }
}

// Some one exact moment explains every landing and lift in the span, with none left out.
fn check_span(scene: Scene, plan: Plan, spell: Spell, span: Span) {
  gait = scene.gaits[spell.gait]
  cycle = gait.cycle else return
  (millisecond, stride) = (cycle.fps.units, cycle.frames * 1_000_000)

  // The hooves may wait for each other until the last steps of a shift are over.
  settled = spell.settled else panic("a cycle applies")
  may_wait = spell.began >= 0 and samples.least_support(gait) > 0
  waits_until = if may_wait { settled + (stride * 5 / 4).ceil_div(millisecond) } else { span.start }

  var origin = Span { start: 0, end: 1 }, is_placed = span.start == 0
  for footfall in gait.footfalls {
    lands = footfall.lands.units * stride / 1000
    down = footfall.down.units * stride / 1000
    contacts = plan.track(footfall.hoof).contacts.filter(it => span.start <= it.landed < span.end)

    // The last step of a shift may be a quarter longer than a stride.
    first = first_due(cycle, contacts.first()?.landed else span.end)
    expect first - span.start * millisecond
      <= if span.start == settled { stride * 5 / 4 } else { stride }
    if contacts.is_empty() { continue }

    check_frames(cycle, contacts.map(it => some(it.landed)))
    check_frames(cycle, contacts.map(it => {
      is_moved = it.lifted < waits_until or is_at_full_reach(scene, plan, it)
      if is_moved or it.lifted >= span.end { none } else { some(it.lifted) }
    }))

    if not is_placed {
      origin = Span { start: first - lands, end: first_due(cycle, contacts[0].landed + 1) - lands }
    }

    is_placed = true

    var due = lands + (first - lands - origin.start + stride / 2).floor_div(stride) * stride
    for contact in contacts {
      origin.narrow(cycle, due, contact.landed)
      if waits_until <= contact.lifted < span.end {
        if is_at_full_reach(scene, plan, contact) {
          expect first_due(cycle, contact.lifted) < origin.end + due + down
        } else {
          origin.narrow(cycle, due + down, contact.lifted)
        }
      }

      due += stride
    }

    origin.start = max(origin.start, first_due(cycle, span.end) - due)
  }

  expect origin.start < origin.end
}

fn check_cycles(scene: Scene) {
  plan = planner.plan(scene)
  for spell in plan.spells {
    for span in cycling_spans(plan, spell) { check_span(scene, plan, spell, span) }
  }
}

// The lifts in a gait's cycle that may be early, and those that surely are, in the order of time.
// Rounding leaves a stance that's within two milliseconds of its `down` in doubt.
pub data EarlyLifts { possible: List<Int>, sure: List<Int> }

pub fn early_lifts(scene: Scene, plan: Plan, gait: Int) -> EarlyLifts {
  var possible = List<Int>(), sure = List<Int>()
  cycle = scene.gaits[gait].cycle else return EarlyLifts { possible, sure }
  for spell in plan.spells.filter(it => it.gait == gait) {
    settled = spell.settled else continue
    spans = cycling_spans(plan, spell)
    for footfall in scene.gaits[gait].footfalls {
      down = footfall.down.units * cycle.frames * 1000
      for contact in plan.track(footfall.hoof).contacts {
        lift = contact.lifted
        if not max(settled, 0) <= lift < min(spell.ended, plan.motion.duration) { continue }
        if not is_at_full_reach(scene, plan, contact) { continue }

        lasted = lift - contact.landed
        is_in_cycle = spans.any(span => span.start <= contact.landed and lift < span.end)
        if (lasted - 1) * cycle.fps.units < down { possible.push(lift) }
        if (lasted + 2) * cycle.fps.units <= down and is_in_cycle { sure.push(lift) }
      }
    }
  }

  EarlyLifts { possible: possible.sorted(), sure: sure.sorted() }
}

// A sketch's own ride is often over before its shift is.
pub fn slowed(scene: Scene) -> Scene {
  speeds = scene.speeds.map(point => scene.Waypoint { ..point, time: point.time * 5 })
  Scene { ..scene, speeds, transition_strides: 2 + scene.transition_strides % 3 }
}

test "in any scene, each landing and lift of a cycle comes as it falls due, and on its frame" (
  sketch: Sketch,
) {
  for scene in sketch.scenes_without_cycles() { check_cycles(sketch.cycled(slowed(scene))) }
}

test "a horse that keeps stopping and starting takes up its cycle each time" (
  sketch: Sketch,
  seed: u64,
) {
  check_cycles(sketch.cycled(samples.stop_and_go(seed)))
}

test "the example keeps a cycle in each of its gaits" {
  var gaits: List<Gait> = ride().gaits
  for i, edit gait in gaits {
    gait.cycle = Cycle { frames: [25, 16, 14, 11][i], fps: 23.976 }
  }

  scene = Scene { ..ride(), gaits }
  plan = planner.plan(scene)
  expect plan.spells.sum(spell => cycling_spans(plan, spell).size) == 7
  check_cycles(scene)
}

test "a cycle doesn't drift in an hour of changing speed, even where its hooves lift early" {
  swaying =
    ride_at(List.filled_by(361, i => (Number.units(i * 10_000), Number.units(8000 + i % 7 * 4000))))
  check_cycles(samples.with_cycle(swaying, "gallop", Cycle { frames: 11, fps: 23.977 }))
}

test "between a start and a stop, a trot with a cycle of 15 frames lands each hoof every 625 ms" {
  there_and_back = samples.ride_at([
    (0, 0),
    (1, 0),
    (3, 1.5),
    (5, 1.5),
    (7, 3),
    (12, 3.8),
    (15, 1.2),
    (19, 1.2),
    (21, 0),
    (24, 0),
  ])

  scene = samples.with_cycle(there_and_back, "trot", Cycle { frames: 15 })
  picture = animation(scene)
  shown = captions(picture)
  expect shown.map(((_, text)) => text).join(", ")
    == "standing, walk, shifting to trot, trot, shifting to walk, walk, standing"
  for hoof in Hoof.all {
    down = blocks(picture, hoof).filter(((landed, _)) => shown[3].0 <= landed < shown[4].0)
    expect down.size >= 10
    for i in 1..down.size { expect down[i].0 - down[i - 1].0 == 625 }
  }

  check_hooves(scene)
}

test "a cycle that's too long for the speed lifts each hoof at full reach, and lands it on time" {
  scene = samples.with_cycle(ride_at([(0, 4), (9, 4)]), "trot", Cycle { frames: 48 })
  contacts = planner.plan(scene).track(each(Hoof.all)).contacts.filter(it => 0 <= it.landed < 8000)
  expect contacts.size == 4
  for i, contact in contacts {
    expect contact.landed == contacts[0].landed + 2000 * i
    expect contact.to - contact.from == 1_200_000
  }
}

// The strides before the cycle are over thirty times as quick. A change that comes between two
// close landings settles just as the second comes round.
test "a landing just after a gait settles is a whole cycle before the next" {
  var footfalls = samples.pronk().footfalls.map(footfall => Footfall { ..footfall, down: 0.95 })
  footfalls[3].lands = 0.018
  gaits: List<Gait> = [
    Gait { name: "quick", from_speed: 0, footfalls },
    Gait { name: "slow", from_speed: 32, footfalls, cycle: Cycle { frames: 48 } },
  ]

  change = Number.units(each(100..160))
  racing = ride_at([(0, 31.9), (change, 31.9), (change + 0.001, 32), (5, 32)])
  planned = planner.plan(Scene { ..racing, gaits })
  settled = planned.spells[1].settled else panic("there's time to settle")
  times = landings(planned, :right_fore, settled - 1, 5000)
  expect times[1] - times[0] == 2000
}
