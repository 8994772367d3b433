// Why the hooves land in their listed order. Each lands on its beat, and the beats are in order.
part of horse

spec fn Horse.landing(self, hoof: Hoof) -> Int { @legs[Int(hoof)].rhythm.landing }

// Every leg is in this gait, or on its way there, and they all begin its stride on the same beat.
pub spec fn Horse.aims_at(self, gait: Gait) -> Bool {
  opaque

  (@overlap is not none) == rules.never_flies(gait) and every hoof in Hoof.all {
    goal = @legs[Int(hoof)].rhythm.goal
    goal.stance == gait.down(hoof) * (stride / 1000)
      and goal.beat - @legs[0].rhythm.goal.beat
        == (gait.lands(hoof) - gait.lands(:left_hind)) * (stride / 1000)
  }
}

// No lift is so overdue that its hoof could miss its next landing. Only a halt can upset this.
pub spec fn Horse.is_on_time(self) -> Bool {
  opaque

  every leg in @legs {
    if leg.lift_beat() is some(lift) {
      @beat < max(lift, leg.rhythm.landing - hurried_swing) + max_tempo
    }
  }
}

pub spec fn Horse.has_shifted(self) -> Bool {
  every leg in @legs { leg.rhythm.steps_left == 0 }
}

// No leg is a whole stride ahead of another.
pub spec fn Horse.is_in_step(self) -> Bool {
  opaque

  every a in Hoof.all {
    every b in Hoof.all { @landing(a) - @landing(b) < stride }
  }
}

// The landings that each hoof made before the stride that its goal is in, or would have in this
// rhythm. It stays the same once the legs have shifted.
pub spec fn Horse.head_start(self) -> Tally {
  opaque

  claim result.counts.size == 4

  Tally {
    counts: [
      @legs[0].head_start(),
      @legs[1].head_start(),
      @legs[2].head_start(),
      @legs[3].head_start(),
    ],
  }
}

// Hooves whose next landings are within a stride of each other have landed in turn.
proof fn beats_give_turns(horse: Horse, gait: Gait, motion: Motion) {
  require horse.follows(motion) and horse.aims_at(gait) and horse.has_shifted()
  require horse.is_in_step() or horse.squares_in_turn(gait)
  claim rules.are_in_turn(gait, horse.at(horse.time() - 1, motion), horse.head_start())

  scene.lands_as_listed(gait)
}

// On the move, the hooves that land are just those whose beats have come.
proof fn moves_in_step(before: Horse, after: Horse, held: [Hoof], speed: Int) {
  require speed > 0 and before.is_on_time() and after.beat <= before.beat + max_tempo
  require every i in 0..4 {
    before.legs[i].leads_to(after.legs[i], before.beat, speed, held.has(Hoof.all[i]))
  }

  require every hoof in held { before.landing(hoof) - before.beat > hurried_swing }
  claim after.is_on_time() and before.moves_to(after, speed)
  claim if before.has_shifted() and before.is_in_step() { after.is_in_step() }
}

// The beat of a hoof's one landing in this halt, which a square hoof has already made.
spec fn Horse.halt_landing(self, hoof: Hoof) -> Int {
  @landing(hoof) - if @leg(hoof).is_square() { stride } else { 0 }
}

// Whether it's a's turn to square up before b's.
spec fn Horse.goes_before(self, a: Hoof, b: Hoof, gait: Gait) -> Bool {
  @halt_landing(a) < @halt_landing(b)
    or (@halt_landing(a) == @halt_landing(b) and gait.rank(a) < gait.rank(b))
}

// Whether it's this hoof's turn to square up now.
spec fn Horse.is_next(self, hoof: Hoof, gait: Gait) -> Bool {
  not @leg(hoof).is_square() and every other in Hoof.all {
    other == hoof or @leg(other).is_square() or @goes_before(hoof, other, gait)
  }
}

// The hooves that are square went in turn, and the next has the support to go in its own. So two
// are only in the air if one is the next, and then the clock is too slow to overshoot its beat far.
pub spec fn Horse.squares_in_turn(self, gait: Gait) -> Bool {
  opaque

  every a in Hoof.all {
    every b in Hoof.all {
      @halt_landing(a) - @halt_landing(b) < stride
        and (if @leg(a).is_square() and not @leg(b).is_square() { @goes_before(a, b, gait) })
        and (if a != b and not @is_down(a) and not @is_down(b) {
          (@is_next(a, gait) or @is_next(b, gait)) and @beat < @landing(a) + max_resting_tempo
        })
    }
  }
}

// This hoof is let go when it's due, if it has support, and no other hoof takes that away.
spec fn Horse.frees(self, next: Hoof, held: [Hoof]) -> Bool {
  is_due = @leg(next).lift_beat() is some(lift) and @beat >= lift
  is_supported = Hoof.all.count(other => other != next and @is_down(other)) >= 2
  (if is_due and is_supported { not held.has(next) })
    and (Hoof.all.count(other => other != next and held.has(other)) >= 2
      or every hoof in Hoof.all { held.has(hoof) == @is_down(hoof) })
}

spec fn Horse.frees_next(self, held: [Hoof], gait: Gait) -> Bool {
  every hoof in Hoof.all {
    if @is_next(hoof, gait) { @frees(hoof, held) }
  }
}

// No three landings are closer together than a stopped horse's clock can go in a millisecond.
spec fn Horse.is_spread_out(self) -> Bool {
  every a in Hoof.all {
    every b in Hoof.all {
      every c in Hoof.all {
        if a != b and b != c and a != c and @landing(a) <= @landing(b) <= @landing(c) {
          @landing(c) - @landing(a) >= max_resting_tempo
        }
      }
    }
  }
}

proof fn spreads_out(horse: Horse, gait: Gait) {
  require horse.aims_at(gait) and horse.has_shifted() and not rules.is_crowded(gait)
  claim horse.is_spread_out()

  prove every a in Hoof.all {
    every b in Hoof.all {
      if 0 <= horse.landing(b) - horse.landing(a) < max_resting_tempo {
        (gait.lands(b) - gait.lands(a)).floor_mod(1000) <= 1
      }
    }
  }
}

proof fn stops_in_turn(horse: Horse, gait: Gait, motion: Motion) {
  require horse.follows(motion)
    and horse.is_in_step()
    and every leg in horse.legs { not leg.is_square() }
  require not rules.may_lose_order(gait, horse.at(horse.time() - 1, motion))
  claim horse.squares_in_turn(gait) and not rules.is_crowded(gait)
}

// `beat` is where the clock was turned back to, before the legs took their millisecond.
proof fn squares_next(before: Horse, after: Horse, beat: Int, held: [Hoof], gait: Gait) {
  require before.has_shifted() and before.is_spread_out() and before.squares_in_turn(gait)
  require before.frees_next(held, gait)
    and beat <= before.beat
    and after.beat <= beat + max_resting_tempo
  require every hoof in Hoof.all {
    before.leg(hoof).leads_to(after.leg(hoof), beat, 0, held.has(hoof))
      and (if before.leg(hoof).is_square() { held.has(hoof) })
      and (if held.has(hoof) { before.is_down(hoof) })
      and (if before.is_down(hoof) and not held.has(hoof) { beat < before.landing(hoof) })
  }

  claim after.squares_in_turn(gait)

  unfold before.squares_in_turn(gait)
  prove every hoof in Hoof.all { after.halt_landing(hoof) == before.halt_landing(hoof) }
  has_next(before, gait)
  if Hoof.all.first_where(hoof => before.is_next(hoof, gait)) is some(next) {
    prove every hoof in Hoof.all { before.is_next(hoof, gait) == (hoof == next) }
    prove every hoof in Hoof.all { after.is_down(hoof) or not held.has(hoof) }
    prove Hoof.all.count(hoof => hoof != next and held.has(hoof)) >= 2

    // Nothing lands while the next hoof is still down, and no hoof overtakes one that's waiting.
    prove if before.is_down(next) {
      every hoof in Hoof.all { before.is_down(hoof) or beat < before.landing(hoof) }
    }

    prove every a in Hoof.all {
      every b in Hoof.all {
        if after.leg(a).is_square() and not after.leg(b).is_square() {
          before.goes_before(a, b, gait)
        }
      }
    }

    prove every a in Hoof.all {
      every b in Hoof.all {
        if a != b and not after.is_down(a) and not after.is_down(b) { a == next or b == next }
      }
    }

    prove after.leg(next).is_square() or after.is_next(next, gait)
  }
}

proof fn has_next(horse: Horse, gait: Gait) {
  claim every leg in horse.legs { leg.is_square() }
    or any hoof in Hoof.all { horse.is_next(hoof, gait) }
}
