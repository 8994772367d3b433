// How a moving horse keeps its footing, as terms for the claims on a millisecond.
part of horse

// Each hoof that could wait for its turn at 18.75 strides a second has either lifted in its turn,
// or still can. So one that could as the horse moved off never lifts early.
spec fn Horse.awaits_turns(self, before: Horse, motion: Motion) -> Bool {
  opaque

  every i, leg in before.legs {
    if leg.can_await_turn(before.beat, motion) {
      if @legs[i].is_down() {
        @legs[i].can_await_turn(@beat, motion)
      } else {
        leg.lift_beat() is some(lift) and before.beat >= lift
      }
    }
  }
}

// The horse has a hoof down, unless each that it had down could reach no farther, or had only a
// fifth of a stride left to swing. One that's already in the air had none.
spec fn Horse.keeps_footing(self, before: Horse, speed: Int) -> Bool {
  opaque

  @legs.any(leg => leg.is_down()) or every leg in before.legs {
    not leg.is_down()
      or leg.is_at_full_reach(speed)
      or leg.rhythm.landing - before.beat <= stride / 5
  }
}

spec fn Horse.is_quick_enough(self, tempo: Int, motion: Motion) -> Bool {
  every leg in @legs { leg.is_quick_enough(@beat, tempo, motion) }
}

proof fn hurries_enough(before: Horse, after: Horse, tempo: Int, motion: Motion) {
  require before.follows(motion) and before.time() < motion.duration + margin
  require 0 <= tempo <= after.beat - before.beat and before.is_quick_enough(tempo, motion)
  require every i in 0..4 { before.legs[i].holds_on(after.legs[i], before.beat, motion) }
  claim after.awaits_turns(before, motion)
}
