// Finds the gaits whose cycles are too long for their speed, in a finished plan.
import ./planner { Plan, Spell }
import ./scene { Cycle, Footfall, Gait, Scene }

// Whether a hoof that was down in a halt is still down as this millisecond begins. A cycle doesn't
// set the pace until all of those have lifted.
fn is_moving_off(plan: Plan, time: Int) -> Bool {
  plan.tracks.any(track => {
    track.footing(time) is :planted(contact)
      and any moment in contact.landed..time { plan.motion.speed(moment) == 0 }
  })
}

// When the cycle first lifts this hoof early, from `start` until just before `end`. A hoof that
// landed before the cycle took over may have had all of its `down`, and more.
fn first_early_lift(plan: Plan, cycle: Cycle, footfall: Footfall, start: Int, end: Int) -> Int? {
  down_ms = (footfall.down.units * cycle.frames * 1000).ceil_div(cycle.fps.units)
  track = plan.track(footfall.hoof)
  contacts = track.contacts[track.landings_by(start) - 1..track.landings_by(end)]
  contacts.first_where(contact => {
    contact.is_cut_short
      and start <= contact.lifted < end
      and contact.lifted - contact.landed <= down_ms
      and not is_moving_off(plan, contact.lifted)
  })?.lifted
}

// The first in the part of the spell that's settled, and within the schedule.
fn first_in_spell(plan: Plan, spell: Spell, gait: Gait) -> Int? {
  cycle = try gait.cycle
  start = max(try spell.settled, 0)
  end = min(spell.ended, plan.motion.duration)
  if start >= end { return none }

  gait.footfalls.filter_map(footfall => first_early_lift(plan, cycle, footfall, start, end)).min()
}

// Each gait whose cycle lifts a hoof early, and when it first does, in the order of those times.
pub fn early_lifts(scene: Scene, plan: Plan) -> Map<Size, Int> {
  var found = Map<Size, Int>()
  for spell in plan.spells {
    if found.has(spell.gait) { continue }
    if first_in_spell(plan, spell, scene.gaits[spell.gait]) is some(time) {
      found[spell.gait] = time
    }
  }

  found
}
