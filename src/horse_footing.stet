// How a moving horse keeps its footing, as terms for the claims on a millisecond.
part of horse

// Each hoof that could wait for its turn at 18.75 strides a second has either lifted in its turn,
// or still can. So one that could as the horse moved off never lifts early.
spec fn Horse.awaits_turns(self, before: Horse, motion: Motion) -> Bool {
  opaque

  every i, leg in before.legs {
    if leg.can_await_turn(before.beat, motion) {
      if @legs[i].is_down() {
        @legs[i].can_await_turn(@beat, motion)
      } else {
        leg.lift_beat() is some(lift) and before.beat >= lift
      }
    }
  }
}

// The legs haven't settled, or one is still in the last step of its shift.
pub spec fn Horse.is_shifting(self) -> Bool {
  not (@has_shifted() and @is_in_step()) or @legs.any(leg => leg.is_off_beat)
}

// The horse has a hoof down, unless each that it had down could reach no farther, or had only a
// fifth of a stride left to swing. One that's already in the air had none.
spec fn Horse.keeps_footing(self, before: Horse, speed: Int) -> Bool {
  opaque

  @legs.any(leg => leg.is_down()) or every leg in before.legs {
    not leg.is_down()
      or leg.is_at_full_reach(speed)
      or leg.rhythm.landing - before.beat <= stride / 5
  }
}

spec fn Horse.is_quick_enough(self, tempo: Int, motion: Motion) -> Bool {
  every leg in @legs { leg.is_quick_enough(@beat, tempo, motion) }
}

proof fn hurries_enough(before: Horse, after: Horse, tempo: Int, motion: Motion) {
  require before.follows(motion) and before.time() < motion.duration + margin
  require 0 <= tempo and before.is_quick_enough(tempo, motion)
  require tempo <= after.beat - before.beat or every leg in after.legs { not leg.is_fixed() }
  require every i in 0..4 { before.legs[i].holds_on(after.legs[i], before.beat, motion) }
  claim after.awaits_turns(before, motion)
}

// Each held hoof has time to swing, and if the horse has to stay down and otherwise wouldn't, every
// such hoof is held.
spec fn Horse.waits_with(self, held: [Hoof], gait: Gait, speed: Int) -> Bool {
  must_wait = rules.never_flies(gait) and @is_shifting() and every leg in @legs {
    if leg.lift_beat() is some(lift) {
      @beat >= lift or leg.is_at_full_reach(speed)
    } else {
      @beat < leg.rhythm.landing
    }
  }

  every hoof in Hoof.all {
    held.has(hoof) == (must_wait and @is_down(hoof) and @landing(hoof) - @beat > hurried_swing)
  }
}

proof fn waits_enough(before: Horse, after: Horse, held: [Hoof], gait: Gait, speed: Int) {
  require before.waits_with(held, gait, speed)
  require every i in 0..4 {
    before.legs[i].leads_to(after.legs[i], before.beat, speed, held.has(Hoof.all[i]))
  }

  claim if rules.never_flies(gait) and before.is_shifting() { after.keeps_footing(before, speed) }
}
