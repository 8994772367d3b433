// Four legs on one clock, which live through a millisecond together.
part horse_cycle, horse_footing, horse_order, horse_progress, horse_tempo, horse_tick

import ./film { frame_length }
import ./leg { Leg }
import ./motion { Motion, margin }
import ./rhythm { Goal, Rhythm, max_tempo, stride }
import ./rules { Tally }
import ./scene { Body, Cycle, Gait, Hoof, Strides }
import ./support
import ./track { HoofState }

// How far a hoof can stand ahead of its leg, or behind it, in thousandths of the horse's height.
pub const reach = 375

// A hoof that had to wait for support hurries to land on its beat, but its swing is never cut to
// fewer beats than this, or it would seem to snap into place.
const hurried_swing = stride / 5

// The four legs, in Hoof's order, and the clock that they share.
pub type Horse {
  pub readonly legs: List<Leg>,
  beat: Int,
  overlap: Int?,        // of the gait that the legs aim at, or none if that flies
  grounded_until: Int,  // when a later gait that flies will take over
}
  claim @legs.size == 4
  claim every leg in @legs { leg.time == @legs[0].time }

  // A hoof in the air lands in the first millisecond that begins on or after its beat.
  claim every leg in @legs { leg.is_down() or @beat < leg.rhythm.landing + max_tempo }

pub spec fn Horse.time(self) -> Int { @legs[0].time }

// What the hooves did in a millisecond that the horse has lived through.
pub spec fn Horse.at(self, time: Int, motion: Motion) -> [HoofState] {
  opaque

  claim result.size == 4
  claim if time == @time() - 1 and @follows(motion) {
    every i in 0..4 {
      result[i].is_down == @legs[i].is_down()
        and result[i].is_square == @legs[i].is_square()
        and result[i].landings == @legs[i].landings()
    }
  }

  [
    @legs[0].at(time, motion),
    @legs[1].at(time, motion),
    @legs[2].at(time, motion),
    @legs[3].at(time, motion),
  ]
}

pub spec fn Horse.follows(self, motion: Motion) -> Bool { @legs.all(leg => leg.follows(motion)) }

// Whether all that the horse had done by the time of `earlier` is still as it was.
pub spec fn Horse.keeps_past(self, earlier: Horse, motion: Motion) -> Bool {
  every time: Int {
    if time < earlier.time() { @at(time, motion) == earlier.at(time, motion) }
  }
}

pub fn Horse.new(body: Body, gait: Gait, grounded_until: Int, speed: Int) -> Horse {
  claim result.time() == -margin and every motion: Motion { result.follows(motion) }
  claim result.aims_at(gait)
    and result.is_on_time()
    and result.has_shifted()
    and result.is_in_step()

  claim every motion: Motion { rules.may_lose_order(gait, result.at(-margin - 1, motion)) }

  // A ride that starts on the move in a gait with a cycle begins a stride at 0 s.
  claim if gait.cycle is some(cycle) and speed > 0 {
    result.is_free_to_cycle() and result.is_on_cycle(cycle) and result.counts_from_zero(gait, cycle)
  } by {
    if gait.cycle is some(cycle) { starts_on_cycle(result, gait, cycle) }
  }

  legs = Hoof.all.map(hoof => Leg(Goal(gait, hoof, 0), body.height.units * reach))
  beat = if gait.cycle is some(cycle) and speed > 0 {
    // The first stride waits for the cycle to come round, so that a later one begins at 0 s.
    rhythm.cycle_beat(cycle, -margin).floor_mod(stride) - stride
  } else {
    0
  }

  Horse { legs, beat, overlap: support.overlap(gait), grounded_until }
}

fn Horse.leg(self, hoof: Hoof) -> read Leg { @legs[Int(hoof)] }

fn Horse.is_down(self, hoof: Hoof) -> Bool { @leg(hoof).is_down() }

pub fn Horse.is_square(self) -> Bool { @legs.all(leg => leg.is_square()) }

fn Horse.rhythms(self) -> List<Rhythm> { @legs.map(leg => leg.rhythm) }

pub fn Horse.is_settled(self) -> Bool {
  claim result == (@has_shifted() and @is_in_step())

  rhythm.are_settled(@rhythms())
}

pub fn Horse.change_to(edit self, gait: Gait, grounded_until: Int, steps: Strides) {
  claim @aims_at(gait) and @shifts_within(steps) and @is_on_time() == (old self).is_on_time()
  claim @time() == (old self).time()
  claim every motion: Motion {
    @keeps_past(old self, motion) and @follows(motion) == (old self).follows(motion)
  }

  origin = rhythm.gentlest_origin(@rhythms(), gait)
  for hoof in Hoof.all { @legs[Int(hoof)].aim(Goal(gait, hoof, origin), steps) }
  @overlap = support.overlap(gait)
  @grounded_until = grounded_until
}

// The clock runs on while the horse stands, and its lifts fall overdue. Turning it back to the
// first of them lets the legs take up their order where they left it.
pub fn Horse.move_off(edit self) {
  claim @legs == old @legs
  claim @is_on_time()
  claim every motion: Motion { @keeps_past(old self, motion) }

  for leg in @legs {
    if leg.lift_beat() is some(lift) { @beat = min(@beat, lift) }
  }
}

// The hooves that aren't square yet, in the order that they're due to land.
fn Horse.to_land(self, gait: Gait) -> List<Hoof> {
  claim every hoof in Hoof.all { result.has(hoof) == not @leg(hoof).is_square() }
  claim if result.size > 0 { @is_next(result[0], gait) }

  var hooves = gait.footfalls.map(footfall => footfall.hoof)
  hooves.retain(hoof => not @leg(hoof).is_square())
  prove every j in 0..hooves.size {
    every i in 0..j { gait.rank(hooves[i]) < gait.rank(hooves[j]) }
  } by {
    scene.ranks_as_listed(gait)
  }

  hooves.sort_by(hoof => @leg(hoof).rhythm.landing)
  prove every j in 1..hooves.size { @goes_before(hooves[0], hooves[j], gait) }
  hooves
}

// The hooves that a stopped horse keeps down for the next millisecond. It lets the others lift to
// square up, as they fall due, so long as two are left.
fn Horse.supports(self, gait: Gait) -> List<Hoof> {
  claim every hoof in result { @is_down(hoof) }
  claim every hoof in Hoof.all {
    if @leg(hoof).is_square() { result.has(hoof) }
  }

  claim Hoof.all.count(hoof => result.has(hoof)) >= 2
    or Hoof.all.all(hoof => result.has(hoof) == @is_down(hoof))

  claim @frees_next(result, gait)

  var down = Hoof.all.filter(hoof => @is_down(hoof))
  to_land = @to_land(gait)

  for i, hoof in to_land {
    invariant if i == 0 {
      every other in Hoof.all { down.has(other) == @is_down(other) }
    } else {
      @frees(to_land[0], down)
    }

    invariant every other in down { @is_down(other) }
    invariant every other in Hoof.all {
      if @leg(other).is_square() { down.has(other) }
    }

    invariant Hoof.all.count(other => down.has(other)) >= 2
      or Hoof.all.all(other => down.has(other) == @is_down(other))

    // The first to land can't be leaned on, since it has to be free to step in its turn.
    is_supported =
      Hoof.all.count(other => down.has(other) and other != hoof and other != to_land[0]) >= 2
    is_due = @leg(hoof).lift_beat() is some(lift) and @beat >= lift
    if is_due and is_supported { down.retain(other => other != hoof) }
  }

  down
}

// Turns the clock back for a hoof that has been held too long to land on its beat. That puts off
// the other landings as well, so they keep their order.
fn Horse.leave_time_to_swing(edit self, held: [Hoof]) {
  claim @legs == old @legs and @beat <= old @beat
  claim @beat == old @beat or @lifts_one(held, @beat)
  claim every hoof in Hoof.all {
    if @is_down(hoof) and not held.has(hoof) { @beat < @landing(hoof) }
  }

  for hoof in Hoof.all {
    if not held.has(hoof) and @leg(hoof).lift_beat() is some(lift) {
      @beat = min(@beat, max(lift, @leg(hoof).rhythm.landing - hurried_swing))
    }
  }
}

// Whether the horse is on its way into a gait that never leaves the ground. The last steps of a
// shift are still under way when the legs count as settled.
fn Horse.must_stay_down(self) -> Bool {
  claim every gait: Gait {
    if @aims_at(gait) { result == (rules.never_flies(gait) and @is_shifting()) }
  }

  @overlap is not none and (not @is_settled() or @legs.any(leg => leg.is_off_beat))
}

// The hooves that a moving horse keeps down for the next millisecond, so as not to leave the
// ground.
fn Horse.last_supports(self, speed: Int) -> List<Hoof> {
  claim every gait: Gait {
    if @aims_at(gait) { @waits_with(result, gait, speed) }
  }

  is_taking_off = not @legs.any(leg => leg.will_be_down(@beat, speed))
  if not is_taking_off or not @must_stay_down() { return [] }
  Hoof.all.filter(hoof => @is_down(hoof) and @leg(hoof).rhythm.landing - @beat > hurried_swing)
}

// Lives through a millisecond at speed 0, in which the hooves square up as support allows.
pub fn Horse.tick_stopped(edit self, body: Body, gait: Gait, motion: Motion) {
  proved require @is_ready(gait, 0, motion)
  claim @goes_on_from(old self, gait, motion) and @keeps_halt_rules(motion)

  // A halt fixes the print of every hoof that's down.
  claim @legs.all(leg => leg.is_fixed() == leg.is_down())

  // However it was caught, a horse that stays stopped does square up, and in turn if it can.
  claim if not (old self).is_square() { @is_nearer_square(old self) }
  claim if (old self).can_square_in_turn(gait) { @squares_in_turn(gait) }

  held = @supports(gait)
  @leave_time_to_swing(held)
  spec beat = @beat
  tick_legs(edit @legs, @beat, 0, held, motion)
  @beat += @tempo(body, gait, 0)
  proof {
    tick_is_recorded(old self, self, motion)
    leans_on(old self, self, held, motion)
    if not (old self).is_square() { nears_square(old self, self, beat, held, gait) }
    if (old self).can_square_in_turn(gait) {
      spreads_out(old self, gait)
      squares_next(old self, self, beat, held, gait)
    }

    if (old self).keeps_turns(gait) { beats_give_turns(old self, gait, motion) }
    if @keeps_turns(gait) { beats_give_turns(self, gait, motion) }
  }
}

// Lives through a millisecond on the move.
pub fn Horse.tick_moving(edit self, body: Body, gait: Gait, speed: Int, motion: Motion) {
  proved require speed > 0 and @is_ready(gait, speed, motion) and @is_on_time()
  claim @goes_on_from(old self, gait, motion) and @strides_on_from(old self, gait, speed, motion)

  // A hoof that was down in a halt stays down until its turn to lift, unless even the quickest
  // strides would be too slow.
  claim @awaits_turns(old self, motion)

  // A horse that's shifting to a gait that always has a hoof down stays on the ground.
  claim if rules.never_flies(gait) and (old self).is_shifting() { @keeps_footing(old self, speed) }

  // A cycle takes over with no landing overdue, and goes on while the horse moves. Each landing
  // falls due exactly a cycle after the one before, and comes in the first millisecond whose cutoff
  // is later.
  claim if gait.cycle is some(cycle) {
    (if @is_free_to_cycle() { @is_on_cycle(cycle) })
      and (if (old self).is_free_to_cycle() {
        @is_free_to_cycle() and @keeps_cycle(old self, cycle)
      })
  }

  held = @last_supports(speed)
  moving_off = @moving_off_tempo(motion)
  tick_legs(edit @legs, @beat, speed, held, motion)
  @beat += @tempo(body, gait, speed, moving_off)
  proof {
    tick_is_recorded(old self, self, motion)
    waits_enough(old self, self, held, gait, speed)
    moves_in_step(old self, self, held, speed)
    hurries_enough(old self, self, min(moving_off, max_tempo), motion)
    if gait.cycle is some(cycle) and @is_free_to_cycle() {
      comes_round(old self, self, speed, cycle)
    }

    if (old self).keeps_turns(gait) { beats_give_turns(old self, gait, motion) }
    if @keeps_turns(gait) { beats_give_turns(self, gait, motion) }
    if @is_in_step() and not rules.may_lose_order(gait, @at(@time() - 1, motion)) {
      stops_in_turn(self, gait, motion)
    }
  }
}

// Takes each leg through a millisecond that begins with the clock at `beat`.
fn tick_legs(edit legs: List<Leg>, beat: Int, speed: Int, held: [Hoof], motion: Motion) {
  proved require legs.size == 4 and every leg in legs { leg.is_ready(speed, motion) }
  claim legs.size == 4 and every i in 0..4 {
    (old legs)[i].ticks_to(legs[i], beat, speed, held.has(Hoof.all[i]), motion)
  }

  for i, edit leg in legs {
    leg.tick(beat, speed, motion, is_held: held.has(Hoof.all[i]))
  }
}
