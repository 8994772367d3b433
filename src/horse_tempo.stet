// How many beats the clock goes on by in a millisecond. `Horse.tempo` chooses, and the rest of this
// file is what it chooses among.
part of horse

// A stopped horse's clock is slower than this, so it can tell landings apart that are two
// thousandths of a stride from each other.
const max_resting_tempo = 2 * stride / 1000

// A cycle sets the tempo alone, and a hoof that then runs out of reach lifts early. Otherwise all
// four legs follow the quickest tempo that any of them needs, so they keep the gait's pattern.
// That's the natural one, unless it takes more to keep a hoof in reach:
// - `stance_tempo` covers any hoof that has its whole reach, if the speed stays as it is.
// - `support_tempo` makes up what that misses, by rounding or as the speed rises, but only where
//   the gait counts on the hoof for support.
// - `moving_off_tempo` covers a hoof that a halt has fixed, which has less reach left.
//
// This is asked after the legs have ticked, so that even a landing in the first settled millisecond
// is a whole cycle before the next. Only `moving_off` is worked out before they tick.
fn Horse.tempo(self, body: Body, gait: Gait, speed: Int, moving_off: Int = 0) -> Int {
  claim 0 <= result <= max_tempo
  claim if speed == 0 {
    0 < result <= max_resting_tempo
  } else if gait.cycle is some(cycle) and @is_free_to_cycle() {
    result == rhythm.last_due(cycle, @time()) - rhythm.last_due(cycle, @time() - 1)
  } else {
    result >= min(moving_off, max_tempo)
  }

  if speed == 0 { return natural_tempo(body, 0) }
  if gait.cycle is some(cycle) and @can_keep_cycle() {
    return rhythm.cycle_tempo(cycle, @legs[0].time)
  }

  for_reach = max(max(@stance_tempo(speed), @support_tempo()), moving_off)
  min(max(natural_tempo(body, speed), for_reach), max_tempo)
}

// A hoof that a halt has fixed may need the legs to hurry, so a cycle waits until it has lifted.
fn Horse.can_keep_cycle(self) -> Bool {
  claim result == @is_free_to_cycle()

  @is_settled() and not @legs.any(leg => leg.is_fixed())
}

// The beats in a millisecond that come naturally at this speed. Animals of all sizes take strides
// of about 2.1 hip heights times their Froude number to the power 0.3 (after Alexander, 1976). That
// would hang a slow horse's hoof in the air, so below a slow walk it takes shorter strides instead.
fn natural_tempo(body: Body, speed: Int) -> Int {
  claim if speed == 0 { 0 < result <= max_resting_tempo }

  gravity = 9.81
  hip_height = 0.82 * F64(body.height)
  froude = max((F64(speed) / 1000).powi(2) / (gravity * hip_height), 0.06)
  strides_a_second = (gravity / hip_height).sqrt() * froude.pow(0.2) / 2.1
  fastest = if speed == 0 { max_resting_tempo } else { stride }
  (strides_a_second * F64(stride / 1000)).round().to_int(1, fastest)
    else panic("a horse's height limits its tempo")
}

// The tempo at which each leg's latest stance is within its reach, at this speed.
fn Horse.stance_tempo(self, speed: Int) -> Int {
  var tempo = 0
  for leg in @legs { tempo = max(tempo, leg.stance_tempo(speed)) }
  tempo
}

// The tempo at which no hoof will run out of reach while its gait still counts on it for support.
fn Horse.support_tempo(self) -> Int {
  overlap = (@overlap else return 0) * (stride / 1000)
  var tempo = 0
  for leg in @legs {
    if leg.beat_needed(overlap) is some(needed) { tempo = max(tempo, needed - @beat) }
  }

  tempo
}

// The tempo that a horse needs as it moves off, to lift each hoof before it's out of reach.
fn Horse.moving_off_tempo(self, motion: Motion) -> Int {
  proved require @follows(motion)
  claim result >= 0 and @is_quick_enough(min(result, max_tempo), motion)

  var tempo = 0
  for i, leg in @legs {
    invariant every done in 0..i {
      @legs[done].is_quick_enough(@beat, min(tempo, max_tempo), motion)
    }

    wait = @wait_ahead(Hoof.all[i], motion)
    tempo = max(tempo, leg.moving_off_tempo(@beat, wait, motion))
  }

  tempo
}

// The beats past its turn for which a hoof that a halt has fixed will be the horse's last support,
// if its reach may not last that long.
fn Horse.wait_ahead(self, hoof: Hoof, motion: Motion) -> Size {
  leg = @leg(hoof)
  turn = leg.lift_beat() else return 0
  if not leg.runs_out_before(@grounded_until, motion) or not @must_stay_down() { return 0 }

  // A hoof that may fall due in the same millisecond is no relief until it has landed again.
  steps = Hoof.all.filter(other => other != hoof).map(other => @leg(other).step_from(turn))
  var until = leg.rhythm.landing - hurried_swing
  for step in steps {
    until = min(until, if step.lift >= turn + max_tempo { step.down } else { step.next })
  }

  // But it would wait too, and if it has landed since the halt, it has more reach left.
  is_outlasted = steps.any(
    step => not step.is_fixed and step.down == turn and step.next - hurried_swing >= until
  )
  if is_outlasted { 0 } else { max(until - turn, 0) }
}
