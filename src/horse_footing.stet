// How a moving horse keeps its footing, as terms for the claims on a millisecond.
part of horse

// Each hoof that could wait for its turn at 18.75 strides a second has either lifted in its turn,
// or still can. So one that could as the horse moved off never lifts early.
spec fn Horse.awaits_turns(self, before: Horse, motion: Motion) -> Bool {
  every i, leg in before.legs {
    if leg.can_await_turn(before.beat, motion) {
      if @legs[i].is_down() {
        @legs[i].can_await_turn(@beat, motion)
      } else {
        leg.lift_beat() is some(lift) and before.beat >= lift
      }
    }
  }
}
