// Rides through the schedule a millisecond at a time, and finds every footfall.
part planner_invariants

import ./horse { Horse, begins_to_shift, shifts_on }
import ./motion { Motion, margin }
import ./rules { Tally }
import ./scene { Gait, Hoof, Scene }
import ./selection
import ./track { HoofState, Track }

// A time in one gait, from `began` until just before `ended`. The legs are still shifting until
// just before `settled`, which is none if they never finish. From the time `stood` to the spell's
// end, the horse is stopped and square. The landings that the order of a settled spell leaves out
// are its `head_start`.
pub data Spell {
  gait: Size,
  began: Int,
  ended: Int,
  settled: Int? = none,
  stood: Int? = none,
  head_start: ProofOnly<Tally> = proof_only(Tally {}),
}

pub spec fn Spell.is_settled(self, time: Int) -> Bool {
  @settled is some(settled) and settled <= time
}

pub spec fn Spell.is_standing(self, time: Int) -> Bool { @stood is some(stood) and stood <= time }

pub spec fn Spell.is_in_order(self) -> Bool {
  @began <= @ended
    and (if @settled is some(settled) { @began <= settled <= (@stood else @ended) })
    and (if @stood is some(stood) { @began <= stood < @ended })
}

// The tracks are in Hoof's order.
pub type Plan {
  pub readonly motion: Motion,
  pub readonly spells: List<Spell>,
  pub readonly tracks: List<Track>,
}
  claim @tracks.size == 4

  // A stopped horse lifts a hoof only if two others are down, and stay down.
  claim every time in -margin..@motion.duration + margin {
    if @motion.speed_at(time) == 0 { rules.is_supported(@at(time - 1), @at(time)) }
  }

  // In a halt, a hoof lands straight below its leg, and then stays there until the horse moves off.
  claim every time in -margin..@motion.duration + margin {
    if @motion.speed_at(time) == 0 { rules.squares_up(@at(time - 1), @at(time)) }
  }

  // Each millisecond is in one spell, which is standing exactly when all four hooves are square.
  claim rules.cover(@spells, @motion.duration + margin)
  claim every spell in @spells {
    every time in spell.began..spell.ended {
      spell.is_standing(time) == rules.are_square(@at(time))
    }
  }

pub fn Plan.track(self, hoof: Hoof) -> read Track { @tracks[Int(hoof)] }

// What the four hooves are doing in the millisecond that begins at this time.
pub spec fn Plan.at(self, time: Int) -> [HoofState] { states_at(@tracks, time, @motion) }

spec fn states_at(tracks: [Track], time: Int, motion: Motion) -> [HoofState] {
  opaque

  require tracks.size == 4
  claim result.size == 4

  [
    tracks[0].at(time, motion),
    tracks[1].at(time, motion),
    tracks[2].at(time, motion),
    tracks[3].at(time, motion),
  ]
}

pub fn plan(scene: Scene) -> Plan {
  // The spells are in the gaits that the speed calls for, and a wobble never flips them.
  claim every spell in result.spells {
    every time in spell.began..spell.ended {
      rules.suits(scene, spell.gait, result.motion.speed_at(time))
    }
  }

  claim rules.change_with_speed(scene, result.spells, result.motion)
  claim rules.never_flip(result.spells, result.motion, scene.wobble.units)

  // Once a spell has settled, the hooves land in its gait's listed order.
  claim every spell in result.spells { rules.keeps_order(result, spell, scene) }

  // Unless a halt gets in its way, a spell has settled by the time each hoof has taken the steps of
  // a transition, and one more.
  claim every spell in result.spells { rules.settles(result, spell, scene.transition_strides + 1) }

  motion = Motion(scene.speeds)
  stints = selection.stints(scene, motion)
  var current = 0, last_speed = motion.speed(-margin)
  var horse = Horse(scene.body, scene.gaits[stints[0].gait], stints[0].grounded_until, last_speed)
  var spells = List<Spell>()
  var spell = Spell {
    gait: stints[0].gait,
    began: -margin,
    ended: -margin,
    settled: -margin,
    head_start: proof_only(horse.head_start()),
  }

  for time in -margin..motion.duration + margin {
    invariant horse.time() == time and horse.follows(motion) and halts_well(horse, motion)
    invariant last_speed == motion.speed_at(max(time - 1, -margin))
    invariant 0 <= current < stints.size and spell.gait == stints[current].gait
    invariant stints[current].began <= time <= stints[current].ended

    // The spells so far keep the plan's rules, and so does the one that's under way.
    invariant rules.cover(spells, spell.began)
    invariant rules.change_with_speed(scene, spells + [spell], motion)
    invariant every earlier in spells { earlier.is_borne_out(horse, scene, motion) }
    invariant spell.is_borne_out(horse, scene, motion)
    invariant spell.is_under_way(horse, scene, motion, last_speed)

    spec before = horse
    speed = motion.speed(time)
    if time == stints[current].ended {
      current += 1
      stint = stints[current]
      horse.change_to(scene.gaits[stint.gait], stint.grounded_until, scene.transition_strides)
      spells.push(spell)
      spell = Spell { gait: stint.gait, began: time, ended: time }
    }

    if last_speed == 0 and speed > 0 {
      horse.move_off()

      // A halt ends the spell if the horse stood, or if waiting for support has left one leg a step
      // behind another.
      has_lost_rhythm = spell.settled is not none and not horse.is_settled()
      if has_lost_rhythm or spell.stood is not none {
        spells.push(spell)
        spell = Spell { gait: spell.gait, began: time, ended: time }
      }
    }

    spec ready = horse
    spec so_far = spell

    // A transition ends after its last landing, which may be off the new gait's beat. It can't end
    // in a halt, where a hoof that's square sits out its turn.
    if spell.settled is none and speed > 0 and horse.is_settled() {
      spell.settled = time
      spell.head_start = proof_only(horse.head_start())
    }

    // So what the horse claims of a shift holds whenever the caption says "shifting to".
    prove if speed > 0 and spell.settled is none { horse.is_shifting() }

    if speed == 0 {
      horse.tick_stopped(scene.body, scene.gaits[spell.gait], motion)
    } else {
      horse.tick_moving(scene.body, scene.gaits[spell.gait], speed, motion)
    }

    proof {
      past_stands(spells, so_far, before, horse, scene, motion)
      if spell.settled is none and motion.is_moving(spell.began, time + 1) {
        start = horse.at(spell.began - 1, motion)
        if spell.began == time { begins_to_shift(ready, scene.transition_strides, motion) }
        shifts_on(ready, horse, start, scene.transition_strides, speed, motion)
      }
    }

    if spell.stood is none and horse.is_square() { spell.stood = time }
    spell.ended = time + 1
    last_speed = speed
    proof grows(so_far, spell, horse, scene, motion)
  }

  spells.push(spell)
  tracks = horse.legs.map(leg => leg.final_track(motion))
  proof tracks_agree(tracks, spells, horse, scene, motion)
  Plan { motion, spells, tracks }
}
