// Which gaits a ride takes up, and their order and timing. Halts, support and cycles have files of
// their own.
import ./samples { Sketch, ride, ride_at }
import ./scene { Body, Speed }

fn gait_names(scene: Scene) -> Text {
  plan(scene).spells.map(spell => scene.gaits[spell.gait].name).join(" ")
}

// The times at which a hoof lands after `from` and before `to`.
pub fn landings(plan: Plan, hoof: Hoof, from: Int, to: Int) -> List<Int> {
  plan.track(hoof).contacts.map(contact => contact.landed).filter(time => from < time < to)
}

// Whether the landings can be read off in time as the gait's list, over and over, from some hoof.
pub fn land_in_order(plan: Plan, gait: Gait, from: Int, to: Int) -> Bool {
  times = gait.footfalls.map(footfall => landings(plan, footfall.hoof, from, to))
  total = times.sum(each_hoof => each_hoof.size)
  any first in 0..4 {
    in_turn = List.filled_by(total, n => n).filter_map(n => times[(first + n) % 4].get(n / 4))
    in_turn.size == total and in_turn.is_sorted()
  }
}

// README.md's limit: support may cost a halt its order only if two hooves are in the air as the
// horse stops, or if three land within a thousandth of a stride.
fn may_lose_order(plan: Plan, gait: Gait, stop: Int) -> Bool {
  lands = gait.footfalls.map(footfall => footfall.lands.units)
  plan.tracks.count(track => track.footing(stop) is :swinging(_, _)) >= 2
    or lands.any(first => lands.count(other => (other - first).floor_mod(1000) <= 1) >= 3)
}

// The order runs on through a halt, unless that's one which may lose it.
fn check_order(plan: Plan, gait: Gait, settled: Int, end: Int) {
  var from = settled - 1, is_excused = false
  for time in max(settled, 0)..end {
    if plan.motion.speed(time) > 0 {
      is_excused = false
    } else if plan.motion.speed(time - 1) > 0 and may_lose_order(plan, gait, time) {
      expect land_in_order(plan, gait, from, time)
      is_excused = true
    }

    if is_excused { from = time }
  }

  expect land_in_order(plan, gait, from, end)
}

pub fn check_rules(scene: Scene) {
  planned = plan(scene)
  motion = planned.motion
  for track in planned.tracks {
    expect track.contacts[0].landed < -1000
    expect track.contacts[track.contacts.size - 1].lifted > motion.duration + 1000
    for contact in track.contacts {
      for time in [contact.landed, contact.lifted] {
        expect (motion.place(time) - contact.place).abs() <= scene.body.height.units * 375
      }
    }
  }

  for i, spell in planned.spells {
    end = planned.spells.get(i + 1)?.began else motion.duration + 1000
    if spell.settled is some(settled) {
      check_order(planned, scene.gaits[spell.gait], settled, end)
    }
  }
}

test "the example goes up through the gaits and down again, and settles in each" {
  // Its first spell is spent standing.
  expect gait_names(ride()) == "walk walk trot canter gallop canter trot walk"
  expect plan(ride()).spells.all(spell => spell.settled is not none)
  check_rules(ride())
}

test "the example's trot is in order from the millisecond in which it's settled" {
  planned = plan(ride())
  spell = planned.spells[2]
  settled = spell.settled else panic("there's time to settle")
  expect land_in_order(planned, ride().gaits[spell.gait], settled - 1, spell.ended)
}

test "any scene keeps hooves in reach, and in order once settled" (sketch: Sketch) {
  for scene in sketch.scenes() { check_rules(scene) }
}

test "a horse that keeps stopping and starting lands in order once settled" (seed: u32) {
  for ride in 0..4 { check_rules(samples.stop_and_go(u64(seed) * 4 + u64(ride))) }
}

test "a settled horse keeps its gait's timing, even where it has to hurry" {
  speed: Speed = each(1.4, 3, 6, 12, 32)
  scene = ride_at([(0, each(0.5, 7)), (0.1, speed), (12, speed)])
  planned = plan(scene)
  spell = planned.spells[planned.spells.size - 1]
  gait = scene.gaits[spell.gait]
  starts = landings(planned, gait.footfalls[0].hoof, max(spell.settled else 12_000, 8000), 12_000)
  period = starts[1] - starts[0]
  for footfall in gait.footfalls {
    contacts = planned.track(footfall.hoof).contacts
    contact = contacts.first_where(it => it.landed >= starts[0]) else panic("it lands again")

    // Each end of each span is rounded to a millisecond.
    expect (contact.landed - starts[0] - period * footfall.lands.units / 1000).abs() <= 2
    expect (contact.lifted - contact.landed - period * footfall.down.units / 1000).abs() <= 2
  }
}

test "a transition takes the strides that the scene asks for" {
  strides = each(2, 3, 7)
  planned = plan(Scene { ..ride_at([(0, 1.8), (1, 2.5), (15, 2.5)]), transition_strides: strides })
  spell = planned.spells[1]
  settled = spell.settled else panic("there's time to settle")
  for hoof in Hoof.all {
    expect strides <= landings(planned, hoof, spell.began - 1, settled).size <= strides + 1
  }
}

test "wobbles at a boundary don't flip the gait" {
  scene = ride_at([(0, 1.7), (1, 2.1), (2, 1.7), (3, 2.1), (4, 1.7), (5, 2.1), (6, 1.7)])
  expect gait_names(scene) == "walk trot"
  expect gait_names(Scene { ..scene, wobble: 0 }) == "walk trot walk trot walk trot walk"
}

test "a pony takes quicker strides than a horse" {
  horse = ride_at([(0, 3), (10, 3)])
  pony = Scene { ..horse, body: Body { height: 1 } }
  expect landings(plan(horse), :left_hind, 0, 10_000).size == 12
  expect landings(plan(pony), :left_hind, 0, 10_000).size == 17
}
