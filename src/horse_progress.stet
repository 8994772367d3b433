// Why the horse can't get stuck halfway through squaring up.
part of horse

// The lifts and landings that a stopped horse still has to make.
spec fn Horse.moves_left(self) -> Int {
  @legs[0].moves_left() + @legs[1].moves_left() + @legs[2].moves_left() + @legs[3].moves_left()
}

// It has made one of those moves, or else its clock has run on toward a landing that it was short
// of. Neither can go on forever.
pub spec fn Horse.is_nearer_square(self, before: Horse) -> Bool {
  opaque

  @moves_left() < before.moves_left()
    or (@moves_left() == before.moves_left()
      and @beat > before.beat
      and every hoof in Hoof.all { @landing(hoof) == before.landing(hoof) }
      and any hoof in Hoof.all { before.beat < before.landing(hoof) })
}

// `beat` is where the clock was turned back to, before the legs took their millisecond.
proof fn nears_square(before: Horse, after: Horse, beat: Int, held: [Hoof], gait: Gait) {
  require not before.is_square() and before.frees_next(held, gait) and after.beat > beat
  require every hoof in Hoof.all {
    before.leg(hoof).leads_to(after.leg(hoof), beat, 0, held.has(hoof))
      and (if before.leg(hoof).is_square() { held.has(hoof) })
  }

  require beat == before.beat or before.lifts_one(held, beat)
  claim after.is_nearer_square(before)

  unfold after.is_nearer_square(before)
  has_next(before, gait)
  prove every i in 0..4 { after.legs[i].moves_left() <= before.legs[i].moves_left() }
}

spec fn Horse.lifts_one(self, held: [Hoof], beat: Int) -> Bool {
  any hoof in Hoof.all {
    not held.has(hoof) and @leg(hoof).lift_beat() is some(lift) and beat >= lift
  }
}
