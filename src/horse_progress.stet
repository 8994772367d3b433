// Why the horse can't get stuck halfway through squaring up, or halfway through a transition.
part of horse

// The lifts and landings that a stopped horse still has to make.
spec fn Horse.moves_left(self) -> Int {
  @legs[0].moves_left() + @legs[1].moves_left() + @legs[2].moves_left() + @legs[3].moves_left()
}

// It has made one of those moves, or else its clock has run on toward a landing that it was short
// of. Neither can go on forever.
pub spec fn Horse.is_nearer_square(self, before: Horse) -> Bool {
  opaque

  @moves_left() < before.moves_left()
    or (@moves_left() == before.moves_left()
      and @beat > before.beat
      and every hoof in Hoof.all { @landing(hoof) == before.landing(hoof) }
      and any hoof in Hoof.all { before.beat < before.landing(hoof) })
}

// `beat` is where the clock was turned back to, before the legs took their millisecond.
proof fn nears_square(before: Horse, after: Horse, beat: Int, held: [Hoof], gait: Gait) {
  require not before.is_square() and before.frees_next(held, gait) and after.beat > beat
  require every hoof in Hoof.all {
    before.leg(hoof).leads_to(after.leg(hoof), beat, 0, held.has(hoof))
      and (if before.leg(hoof).is_square() { held.has(hoof) })
  }

  require beat == before.beat or before.lifts_one(held, beat)
  claim after.is_nearer_square(before)

  unfold after.is_nearer_square(before)
  has_next(before, gait)
  prove every i in 0..4 { after.legs[i].moves_left() <= before.legs[i].moves_left() }
}

spec fn Horse.lifts_one(self, held: [Hoof], beat: Int) -> Bool {
  any hoof in Hoof.all {
    not held.has(hoof) and @leg(hoof).lift_beat() is some(lift) and beat >= lift
  }
}

pub spec fn Horse.shifts_within(self, steps: Int) -> Bool {
  every leg in @legs { leg.rhythm.steps_left <= steps }
}

// Each landing since `start` has used up one of its leg's steps, and a leg that has landed once
// more than that isn't a stride ahead of any other.
pub spec fn Horse.has_shifted_since(self, start: [HoofState], steps: Int) -> Bool {
  opaque

  require start.size == 4

  every i in 0..4 {
    taken = @legs[i].landings() - start[i].landings
    @legs[i].rhythm.steps_left <= max(steps - taken, 0)
      and if taken > steps {
        every other in @legs { @legs[i].rhythm.landing - other.rhythm.landing < stride }
      }
  }
}

// What a millisecond on the move does to the legs.
pub spec fn Horse.moves_to(self, after: Horse, speed: Int) -> Bool {
  opaque

  @is_on_time() and every i in 0..4 {
    @legs[i].leads_to(after.legs[i], @beat, speed, false)
      or @legs[i].leads_to(after.legs[i], @beat, speed, true)
  }
}

pub proof fn begins_to_shift(horse: Horse, steps: Int, motion: Motion) {
  require horse.follows(motion) and horse.shifts_within(steps)
  claim horse.has_shifted_since(horse.at(horse.time() - 1, motion), steps)
}

pub proof fn shifts_on(
  before: Horse,
  after: Horse,
  start: [HoofState],
  steps: Int,
  speed: Int,
  motion: Motion,
) {
  require start.size == 4 and speed > 0 and after.follows(motion)
  require before.has_shifted_since(start, steps) and before.moves_to(after, speed)
  claim after.has_shifted_since(start, steps)
  claim if rules.have_landed(start, after.at(after.time() - 1, motion), steps + 1) {
    before.has_shifted() and before.is_in_step()
  }
}
