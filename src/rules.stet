// The rules that a finished plan keeps, as terms for its claims. They read only what's drawn from:
// the motion, the tracks and the spells. Each `hooves` is in Hoof's order.
import ./motion { Motion, margin }
import ./planner { Plan, Spell }
import ./scene { Gait, Hoof, Scene }
import ./track { HoofState }

// If any hoof lifts between these two milliseconds, two others are down in both.
pub spec fn is_supported(before: [HoofState], hooves: [HoofState]) -> Bool {
  opaque

  require before.size == 4 and hooves.size == 4

  if Hoof.all.any(hoof => before[Int(hoof)].is_down and not hooves[Int(hoof)].is_down) {
    Hoof.all.count(hoof => before[Int(hoof)].is_down and hooves[Int(hoof)].is_down) >= 2
  } else {
    true
  }
}

// A hoof that lands is square, and one that's square stays so.
pub spec fn squares_up(before: [HoofState], hooves: [HoofState]) -> Bool {
  opaque

  require before.size == 4 and hooves.size == 4

  every i in 0..4 {
    if before[i].is_square or (hooves[i].is_down and not before[i].is_down) { hooves[i].is_square }
  }
}

pub spec fn are_square(hooves: [HoofState]) -> Bool {
  opaque

  hooves.all(hoof => hoof.is_square)
}

// The spells follow each other from the start of the motion to this time, with no gap or overlap.
pub spec fn cover(spells: [Spell], end: Int) -> Bool {
  (spells.last()?.ended else -margin) == end and every i, spell in spells {
    spell.is_in_order()
      and -margin <= spell.began
      and spell.ended <= end
      and spell.began == if i == 0 { -margin } else { spells[i - 1].ended }
  }
}

// The gait's range of speeds runs from a wobble below its from_speed, up to the next gait's.
pub spec fn suits(scene: Scene, gait: Int, speed: Int) -> Bool {
  0 <= gait < scene.gaits.size
    and speed >= scene.gaits[gait].from_speed.units - scene.wobble.units
    and (if scene.gaits.get(gait + 1) is some(next) { speed < next.from_speed.units } else { true })
}

// The horse only leaves a gait that no longer suits the speed, and takes up a faster one only at
// its from_speed.
pub spec fn may_change(scene: Scene, from: Int, to: Int, speed: Int) -> Bool {
  0 <= from < scene.gaits.size
    and 0 <= to < scene.gaits.size
    and (if to > from {
      speed >= scene.gaits[from + 1].from_speed.units and speed >= scene.gaits[to].from_speed.units
    })
    and (if to < from {
      speed < scene.gaits[from].from_speed.units - scene.wobble.units
        and speed < scene.gaits[to + 1].from_speed.units - scene.wobble.units
    })
}

// If the horse comes into a gait from one side, and ever goes back out on that side, its speeds at
// those two times differ by more than a wobble.
pub spec fn never_flip(spells: [Spell], motion: Motion, wobble: Int) -> Bool {
  every j in 1..spells.size {
    every i in 1..j {
      gait = spells[i].gait
      drop = motion.speed_at(spells[i].began) - motion.speed_at(spells[j].began)
      if spells[j - 1].gait == gait {
        (if spells[i - 1].gait < gait and spells[j].gait < gait { drop > wobble })
          and (if spells[i - 1].gait > gait and spells[j].gait > gait { -drop > wobble })
      } else {
        true
      }
    }
  }
}

// A spell only gives way to another gait, or to moving off, so nothing else can restart its order.
pub spec fn change_with_speed(scene: Scene, spells: [Spell], motion: Motion) -> Bool {
  every i in 1..spells.size {
    speed = motion.speed_at(spells[i].began)
    moves_off = speed > 0 and motion.speed_at(spells[i].began - 1) == 0
    may_change(scene, spells[i - 1].gait, spells[i].gait, speed)
      and (spells[i].gait != spells[i - 1].gait or moves_off)
  }
}

// A number of landings for each hoof.
pub spec data Tally { counts: [Int] = [0, 0, 0, 0] } where counts.size == 4

// Leaving out the landings in `head_start`, no hoof is behind one that's listed after it, or more
// than one landing ahead. While that lasts, the hooves land in the listed order, round and round.
pub spec fn are_in_turn(gait: Gait, hooves: [HoofState], head_start: Tally) -> Bool {
  opaque

  require hooves.size == 4

  every a in Hoof.all {
    every b in Hoof.all {
      if gait.rank(a) < gait.rank(b) { 0 <= lead(a, b, hooves, head_start) <= 1 }
    }
  }
}

pub spec fn lead(a: Hoof, b: Hoof, hooves: [HoofState], head_start: Tally) -> Int {
  require hooves.size == 4

  (hooves[Int(a)].landings - head_start.counts[Int(a)])
    - (hooves[Int(b)].landings - head_start.counts[Int(b)])
}

// README.md's limit: support may cost a halt its order only if two hooves are in the air in the
// last millisecond before it, or if three land within a thousandth of a stride.
pub spec fn may_lose_order(gait: Gait, before_halt: [HoofState]) -> Bool {
  opaque

  require before_halt.size == 4
  claim result or not is_crowded(gait)

  Hoof.all.count(hoof => not before_halt[Int(hoof)].is_down) >= 2 or is_crowded(gait)
}

pub spec fn is_crowded(gait: Gait) -> Bool {
  opaque

  Hoof.all.any(first => {
    Hoof.all.count(hoof => (gait.lands(hoof) - gait.lands(first)).floor_mod(1000) <= 1) >= 3
  })
}

// The gait's `lands` and `down` leave no thousandth of a stride without a hoof on the ground.
pub spec fn never_flies(gait: Gait) -> Bool {
  opaque

  every moment in 0..1000 { has_hoof_down(gait, moment) }
}

pub spec fn has_hoof_down(gait: Gait, moment: Int) -> Bool {
  gait.footfalls.any(it => (moment - it.lands.units).floor_mod(1000) < it.down.units)
}

// Every hoof has landed at least this many times between the two.
pub spec fn have_landed(before: [HoofState], hooves: [HoofState], times: Int) -> Bool {
  opaque

  require before.size == 4 and hooves.size == 4

  every i in 0..4 { hooves[i].landings - before[i].landings >= times }
}

pub spec fn settles(plan: Plan, spell: Spell, landings: Int) -> Bool {
  every time in spell.began..spell.ended {
    has_had_time = have_landed(plan.at(spell.began - 1), plan.at(time), landings)
    if has_had_time and plan.motion.is_moving(spell.began, time + 1) { spell.is_settled(time) }
  }
}

// The hooves are in turn before each settled millisecond and after it, so its landings count. Only
// in two kinds of halt may the order give way, and then only until the horse moves off.
pub spec fn keeps_order(plan: Plan, spell: Spell, scene: Scene) -> Bool {
  gait = scene.gaits.get(spell.gait) else return false
  every time in spell.began..spell.ended {
    before_halt = plan.at(plan.motion.halt_began(time) - 1)
    is_excused = plan.motion.speed_at(time) == 0 and may_lose_order(gait, before_halt)
    if spell.is_settled(time) and not is_excused {
      are_in_turn(gait, plan.at(time - 1), spell.head_start)
        and are_in_turn(gait, plan.at(time), spell.head_start)
    }
  }
}
