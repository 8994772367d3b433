// What a millisecond asks of the horse and what it keeps true, as terms for the claims of
// `tick_stopped` and `tick_moving`.
part of horse

// The horse has come this far by the motion, which has this speed next.
pub spec fn Horse.is_ready(self, gait: Gait, speed: Int, motion: Motion) -> Bool {
  @legs.all(leg => leg.is_ready(speed, motion)) and @aims_at(gait)
}

// At any speed, the past stays as it was, and no leg is set back in its shift. Legs that have
// shifted stay so, and have landed in turn if they're in step or squaring up in turn.
pub spec fn Horse.goes_on_from(self, before: Horse, gait: Gait, motion: Motion) -> Bool {
  @time() == before.time() + 1
    and @follows(motion)
    and @keeps_past(before, motion)
    and @is_square() == rules.are_square(@at(@time() - 1, motion))
    and @aims_at(gait)
    and (every i in 0..4 {
      @legs[i].rhythm.steps_left <= before.legs[i].rhythm.steps_left
    })
    and (if before.has_shifted() { @has_shifted() and @head_start() == before.head_start() })
    and (if before.keeps_turns(gait) {
      rules.are_in_turn(gait, @at(@time() - 2, motion), @head_start())
    })
    and (if @keeps_turns(gait) {
      rules.are_in_turn(gait, @at(@time() - 1, motion), @head_start())
    })
}

pub spec fn Horse.keeps_turns(self, gait: Gait) -> Bool {
  @has_shifted() and (@is_in_step() or @squares_in_turn(gait))
}

pub spec fn Horse.can_square_in_turn(self, gait: Gait) -> Bool {
  @has_shifted() and @squares_in_turn(gait) and not rules.is_crowded(gait)
}

// In the latest millisecond, a hoof lifted only if two others stayed down, any that landed is
// square, and a horse that was square still is.
pub spec fn Horse.keeps_halt_rules(self, motion: Motion) -> Bool {
  (before, hooves) = (@at(@time() - 2, motion), @at(@time() - 1, motion))
  rules.is_supported(before, hooves)
    and rules.squares_up(before, hooves)
    and (if rules.are_square(before) { @is_square() })
}

// On the move, the legs keep to their beats, and once they're in step they stay so, ready to stop
// in turn. Only a halt fixes a print, so a hoof that has stepped since doesn't hold a cycle up.
pub spec fn Horse.strides_on_from(
  self,
  before: Horse,
  gait: Gait,
  speed: Int,
  motion: Motion,
) -> Bool {
  before.moves_to(self, speed)
    and @is_on_time()
    and not @is_square()
    and (if before.has_shifted() and before.is_in_step() { @is_in_step() })
    and (if @is_in_step() and not rules.may_lose_order(gait, @at(@time() - 1, motion)) {
      @squares_in_turn(gait)
    })
    and every i in 0..4 {
      if @legs[i].is_fixed() { before.legs[i].is_fixed() }
    }
}

// If each leg keeps its past, so does the horse.
proof fn tick_is_recorded(before: Horse, after: Horse, motion: Motion) {
  require before.follows(motion) and after.follows(motion) and after.time() == before.time() + 1
  require every i in 0..4 {
    every time: Int {
      if time < before.time() {
        after.legs[i].at(time, motion) == before.legs[i].at(time, motion)
      }
    }
  }

  claim after.keeps_past(before, motion)
  claim after.at(after.time() - 2, motion) == before.at(before.time() - 1, motion)
}

// A stopped horse has the support of the hooves that it holds down.
proof fn leans_on(before: Horse, after: Horse, held: [Hoof], motion: Motion) {
  require before.follows(motion) and after.follows(motion)
  require every hoof in held { before.is_down(hoof) and after.is_down(hoof) }
  require Hoof.all.count(hoof => held.has(hoof)) >= 2
    or Hoof.all.all(hoof => held.has(hoof) == before.is_down(hoof))
  claim rules.is_supported(before.at(before.time() - 1, motion), after.at(after.time() - 1, motion))
}
