// What the planner knows between one millisecond and the next.
part of planner

// The plan's rules for a halt hold so far.
spec fn halts_well(horse: Horse, motion: Motion) -> Bool {
  every time in -margin..horse.time() {
    if motion.speed_at(time) == 0 {
      rules.is_supported(horse.at(time - 1, motion), horse.at(time, motion))
        and rules.squares_up(horse.at(time - 1, motion), horse.at(time, motion))
    }
  }
}

// If the horse is stopped at this time.
spec fn may_lose_order(horse: Horse, gait: Gait, time: Int, motion: Motion) -> Bool {
  rules.may_lose_order(gait, horse.at(motion.halt_began(time) - 1, motion))
}

// The plan's rules for a spell hold of what the horse did in this millisecond.
spec fn Spell.fits(self, time: Int, horse: Horse, scene: Scene, motion: Motion) -> Bool {
  hooves = horse.at(time, motion)
  speed = motion.speed_at(time)
  rules.suits(scene, @gait, speed)
    and @is_standing(time) == rules.are_square(hooves)
    and if not @is_settled(time) {
      not (motion.is_moving(@began, time + 1)
        and rules.have_landed(horse.at(@began - 1, motion), hooves, scene.transition_strides + 1))
    } else {
      gait = scene.gaits[@gait]
      (rules.are_in_turn(gait, horse.at(time - 1, motion), @head_start)
          and rules.are_in_turn(gait, hooves, @head_start))
        or (speed == 0 and may_lose_order(horse, gait, time, motion))
    }
}

spec fn Spell.is_borne_out(self, horse: Horse, scene: Scene, motion: Motion) -> Bool {
  opaque

  @gait < scene.gaits.size and every time in @began..@ended { @fits(time, horse, scene, motion) }
}

// The horse is doing what this spell says, so it can go on with it.
spec fn Spell.is_under_way(
  self,
  horse: Horse,
  scene: Scene,
  motion: Motion,
  last_speed: Int,
) -> Bool {
  gait = scene.gaits.get(@gait) else return false
  @ended == horse.time()
    and @is_in_order()
    and horse.aims_at(gait)
    and (last_speed == 0 or horse.is_on_time())
    and horse.shifts_within(scene.transition_strides)
    and (if @settled is none and motion.is_moving(@began, @ended) {
      horse.has_shifted_since(horse.at(@began - 1, motion), scene.transition_strides)
    })
    and (if @stood is not none {
      last_speed == 0 and rules.are_square(horse.at(@ended - 1, motion))
    })
    and (if @settled is not none {
      horse.has_shifted()
        and horse.head_start() == @head_start
        and (last_speed == 0 or horse.is_in_step())
        and (may_lose_order(horse, gait, @ended, motion) or horse.squares_in_turn(gait))
    })
}

// A millisecond changes nothing that was known of the times before it.
proof fn past_stands(
  spells: [Spell],
  spell: Spell,
  before: Horse,
  after: Horse,
  scene: Scene,
  motion: Motion,
) {
  require after.keeps_past(before, motion) and rules.cover(spells, spell.began)
  require -margin <= spell.began <= spell.ended
    and spell.ended == before.time()
    and spell.gait < scene.gaits.size
  require every earlier in spells { earlier.is_borne_out(before, scene, motion) }
  require spell.began == spell.ended or spell.is_borne_out(before, scene, motion)
  claim every earlier in spells { earlier.is_borne_out(after, scene, motion) }

  claim spell.is_borne_out(after, scene, motion)
  claim after.at(spell.began - 1, motion) == before.at(spell.began - 1, motion)
  claim after.at(motion.halt_began(spell.ended) - 1, motion)
    == before.at(motion.halt_began(spell.ended) - 1, motion)
  claim motion.halt_began(spell.ended + 1)
    == if motion.speed_at(spell.ended) == 0 {
      motion.halt_began(spell.ended)
    } else {
      spell.ended + 1
    }
}

// `longer` is the spell after one more millisecond, in which it may have settled or stood.
proof fn grows(spell: Spell, longer: Spell, horse: Horse, scene: Scene, motion: Motion) {
  require spell.is_borne_out(horse, scene, motion)
    and longer.fits(spell.ended, horse, scene, motion)
  require longer.gait == spell.gait
    and longer.began == spell.began
    and longer.ended == spell.ended + 1
  require longer.stood == spell.stood or (spell.stood is none and longer.stood == spell.ended)
  require (longer.settled == spell.settled and longer.head_start == spell.head_start)
    or (spell.settled is none and longer.settled == spell.ended)
  claim longer.is_borne_out(horse, scene, motion)
}

// The finished tracks show what the horse did, so the spells fit them too.
proof fn tracks_agree(
  tracks: [Track],
  spells: [Spell],
  horse: Horse,
  scene: Scene,
  motion: Motion,
) {
  require tracks.size == 4 and every spell in spells { spell.is_borne_out(horse, scene, motion) }
  require every i in 0..4 {
    every time: Int {
      if time < horse.time() { tracks[i].at(time, motion) == horse.legs[i].at(time, motion) }
    }
  }

  claim every time: Int {
    if time < horse.time() { states_at(tracks, time, motion) == horse.at(time, motion) }
  }

  claim every spell in spells {
    spell.gait < scene.gaits.size
      and every time in spell.began..spell.ended { spell.fits(time, horse, scene, motion) }
  }
}
