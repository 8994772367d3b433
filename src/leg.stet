// Lands and lifts one hoof to its rhythm, a millisecond at a time, and keeps its track.
import ./motion { Motion, margin }
import ./rhythm { Goal, Rhythm, max_tempo }
import ./scene { Strides }
import ./track { Contact, HoofState, Track }

// The hoof is down since this time and place of the body, and is due to lift on the beat `lift`.
// `print` is its contact's place, if a halt has fixed that. Otherwise it's chosen at the lift.
data Planted { time: Int, place: Int, lift: Int, print: Int? = none }

// The beats on which a hoof is first down, is due to lift, and lands again.
pub data Step { down: Int, lift: Int, next: Int, is_fixed: Bool }

pub type Leg {
  pub readonly rhythm: Rhythm,
  track: Track,
  planted: Planted?,
  stance: Int,                     // the beats from the latest landing to its lift
  pub readonly is_off_beat: Bool,  // whether that landing began one of a shift's steps
  reach_ends: Int?,                // when the body has gone the leg's whole reach since then
  pub readonly time: Int,
  place: Int,  // the body's
}
  claim every contact in @track.contacts { contact.lifted < @time }
  claim if @planted is some(since) {
    since.time < @time
      and 0 <= @place - since.place <= 2 * @track.reach
      and every contact in @track.contacts { contact.lifted < since.time }
  }

  claim if @planted is some(since) and since.print is some(print) {
    (print - since.place).abs() <= @track.reach and @place <= print + @track.reach
  }

  claim if @planted is some(since) { since.lift <= @rhythm.landing - rhythm.shortest_swing }

pub spec fn Leg.landings(self) -> Int {
  @track.contacts.size + if @is_down() { 1 } else { 0 }
}

// The lifts and landings that would make the hoof square, in a halt.
pub spec fn Leg.moves_left(self) -> Int {
  if @is_square() { 0 } else if @is_down() { 2 } else { 1 }
}

// The hoof's landings, less the strides from its goal's beat to its next landing.
pub spec fn Leg.head_start(self) -> Int {
  @landings() - (@rhythm.landing - @rhythm.goal.beat).floor_div(rhythm.stride)
}

// What a millisecond does to the leg, if it begins with the clock at `beat`.
pub spec fn Leg.leads_to(self, next: Leg, beat: Int, speed: Int, is_held: Bool) -> Bool {
  lands = not @is_down() and beat >= @rhythm.landing
  next.rhythm.goal == @rhythm.goal
    and next.landings() == @landings() + (if lands { 1 } else { 0 })
    and next.is_square() == (speed == 0 and next.is_down() and (lands or @is_square()))
    and if lands {
      next.lift_beat() is some(lift)
        and lift >= @rhythm.landing + rhythm.shortest_swing
        and next.rhythm.steps_left == max(@rhythm.steps_left - 1, 0)
        and (if @rhythm.steps_left == 0 { next.rhythm.landing == @rhythm.landing + rhythm.stride })
    } else {
      is_let_go = @lift_beat() is some(lift) and beat >= lift and not is_held
      next.rhythm == @rhythm
        and if next.is_down() {
          next.lift_beat() == @lift_beat() and not is_let_go
        } else {
          not @is_down() or is_let_go or (speed > 0 and @is_at_full_reach(speed))
        }
    }
}

// Whether another millisecond at this speed would put the hoof out of reach, wherever it may stand.
pub spec fn Leg.is_at_full_reach(self, speed: Int) -> Bool {
  @planted is some(since) and match since.print {
    some(print) => @place + speed - print > @track.reach
    none => @place + speed - since.place > 2 * @track.reach
  }
}

// Whether the leg can reach its fixed print until its turn to lift, if the clock goes on from
// `beat` at 18.75 strides a second, which is 18,750 beats in a millisecond.
pub spec fn Leg.can_await_turn(self, beat: Int, motion: Motion) -> Bool {
  @planted is some(since) and since.print is some(print) and {
    turn = @time + max(since.lift - beat, 0).ceil_div(18_750)
    motion.place_at(min(turn, motion.duration + margin)) <= print + @track.reach
  }
}

// Whether a millisecond at this tempo, or a quicker one, leaves the hoof its chance to lift in
// turn.
pub spec fn Leg.is_quick_enough(self, beat: Int, tempo: Int, motion: Motion) -> Bool {
  opaque

  if @can_await_turn(beat, motion) and @lift_beat() is some(lift) and beat < lift {
    @can_await_turn(beat + tempo - max_tempo, motion)
  } else {
    true
  }
}

// The hoof keeps its print, if it's fixed, and stays down if it can and isn't due.
pub spec fn Leg.holds_on(self, next: Leg, beat: Int, motion: Motion) -> Bool {
  opaque

  if @planted is some(since) and since.print is some(print) {
    is_in_reach = motion.place_at(@time + 1) <= print + @track.reach
    next.time == @time + 1
      and if next.is_down() {
        next.planted == @planted and next.track.reach == @track.reach and is_in_reach
      } else {
        beat >= since.lift or not is_in_reach
      }
  } else {
    true
  }
}

// Whether the leg has come this far by this motion.
pub spec fn Leg.follows(self, motion: Motion) -> Bool {
  -margin <= @time <= motion.duration + margin
    and @place == motion.place_at(@time)
    and if @planted is some(since) {
      since.time >= -margin and since.place == motion.place_at(since.time) and match since.print {
        some(print) => print <= @place and (print == @place) == (since.place == @place)
        none => motion.is_moving(since.time, @time)
      }
    } else {
      true
    }
}

// The leg has come this far by the motion, which has this speed next.
pub spec fn Leg.is_ready(self, speed: Int, motion: Motion) -> Bool {
  @follows(motion) and @time < motion.duration + margin and speed == motion.speed_at(@time)
}

// All that `tick` does. Only a halt fixes a print, and the past stays as it was.
pub spec fn Leg.ticks_to(
  self,
  next: Leg,
  beat: Int,
  speed: Int,
  is_held: Bool,
  motion: Motion,
) -> Bool {
  next.time == @time + 1
    and next.follows(motion)
    and @leads_to(next, beat, speed, is_held)
    and @holds_on(next, beat, motion)
    and (if speed > 0 and next.is_fixed() { @is_fixed() })
    and (if speed == 0 and is_held and @is_down() { next.is_down() })
    and every time: Int {
      if time < @time { next.at(time, motion) == @at(time, motion) }
    }
}

// What the hoof did in a millisecond that it has lived through. Its final track says the same.
pub spec fn Leg.at(self, time: Int, motion: Motion) -> HoofState {
  opaque

  claim if time == @time - 1 and @follows(motion) {
    result.is_down == @is_down()
      and result.is_square == @is_square()
      and result.landings == @landings()
  }

  if @planted is some(since) and since.time <= time {
    is_below = since.print is some(print) and print == motion.place_at(time)
    HoofState {
      landings: @landings(),
      is_down: true,
      is_square: motion.speed_at(time) == 0 and is_below,
    }
  } else {
    @track.at(time, motion)
  }
}

// The leg starts in the air, where the motion starts.
pub fn Leg.new(goal: Goal, reach: Size) -> Leg {
  Leg {
    rhythm: Rhythm(goal),
    track: Track(reach),
    planted: none,
    stance: goal.stance,
    is_off_beat: false,
    reach_ends: none,
    time: -margin,
    place: 0,
  }
}

pub fn Leg.aim(edit self, goal: Goal, steps: Strides) { @rhythm.aim(goal, steps) }

// The beat on which the hoof is due to lift, if it's down.
pub fn Leg.lift_beat(self) -> Int? { @planted?.lift }

pub fn Leg.is_down(self) -> Bool { @planted is not none }

// Whether the hoof has landed in this halt, which puts it straight below its leg.
pub fn Leg.is_square(self) -> Bool { @planted is some(since) and since.place == @place }

// Whether a halt has fixed where the hoof stands, as it has for one that stood square.
pub fn Leg.is_fixed(self) -> Bool { @planted is some(since) and since.print is not none }

fn Leg.would_slide(self, since: Planted, speed: Int) -> Bool {
  farthest_print = since.print else (since.place + @track.reach)
  @place + speed > farthest_print + @track.reach
}

// Whether the hoof will be down in the next millisecond without being held.
pub fn Leg.will_be_down(self, beat: Int, speed: Int) -> Bool {
  since = @planted else return beat >= @rhythm.landing
  beat < since.lift and not @would_slide(since, speed)
}

// What's left at this beat of the first step that doesn't lift before it.
pub fn Leg.step_from(self, beat: Int) -> Step {
  if @lift_beat() is some(lift) and lift >= beat {
    return Step { down: beat, lift, next: @rhythm.landing, is_fixed: @is_fixed() }
  }

  var ahead = @rhythm
  loop {
    down = max(ahead.landing, beat)
    lift = ahead.step()
    if lift >= beat {
      return Step { down, lift, next: ahead.landing, is_fixed: false }
    }
  }
}

// Whether the hoof has a fixed print, which the body will have left out of reach before this time.
pub fn Leg.runs_out_before(self, time: Int, motion: Motion) -> Bool {
  @planted?.print is some(print) and motion.place(time) > print + @track.reach
}

// The fewest beats in a millisecond that end this leg's stance as the hoof runs out of reach. That
// falls inside a millisecond, so the hoof may still lift one early.
pub fn Leg.stance_tempo(self, speed: Int) -> Int { (speed * @stance).ceil_div(2 * @track.reach) }

// The earliest beat on which the next millisecond can begin, if the quickest strides are still to
// lift the hoof at most `overlap` beats early. That's only asked of a step in the gait's rhythm.
pub fn Leg.beat_needed(self, overlap: Int) -> Int? {
  since = try @planted
  if @is_fixed() or @is_off_beat or @rhythm.steps_left > 0 { return none }

  deadline = try @reach_ends
  since.lift - overlap - (deadline - @time) * max_tempo
}

// A print that a halt has fixed leaves less reach than `stance_tempo` counts on. These are the
// fewest beats in the next millisecond that keep the clock on course to lift the hoof in time, if
// it has to `wait` this many beats past its turn.
pub fn Leg.moving_off_tempo(self, beat: Int, wait: Size, motion: Motion) -> Int {
  proved require @follows(motion)
  claim @is_quick_enough(beat, min(result, max_tempo), motion)

  since = @planted else return 0
  print = since.print else return 0
  deadline = motion.time_passing(print + @track.reach) else return 0
  beats = since.lift + wait - beat
  if beats <= 0 or deadline <= @time { return 0 }

  // There's no hurry yet if the strides are quick enough for the time that's left, or short enough
  // for the distance. The horse may be about to slow down, or to speed up.
  by_time = beats.ceil_div(deadline - @time)
  by_distance = (beats * motion.speed(@time)).ceil_div(motion.place(deadline) - @place)
  cannot_wait = beats - (deadline - @time - 1) * max_tempo
  max(min(by_time, by_distance), cannot_wait)
}

// The hoof goes below where the body is halfway through the stance, or as near as the leg allows.
fn contact(since: Planted, time: Int, place: Int, reach: Size, motion: Motion) -> Contact {
  proved require place - since.place <= 2 * reach

  halfway = motion.place((since.time + time) / 2)
  Contact {
    landed: since.time,
    lifted: time,
    from: since.place,
    to: place,
    place: since.print else halfway.clamp(place - reach, since.place + reach),
  }
}

// Lives through the next millisecond, which begins with the clock at `beat`. A hoof that's held
// stays down past its beat.
pub fn Leg.tick(edit self, beat: Int, speed: Int, motion: Motion, is_held: Bool) {
  proved require @is_ready(speed, motion)
  claim (old self).ticks_to(self, beat, speed, is_held, motion)

  if not 0 <= speed <= 2 * @track.reach { panic("a scene's top speed is limited by its height") }

  if @planted is some(since) {
    if @would_slide(since, speed) or (beat >= since.lift and not is_held) {
      ended = contact(since, @time, @place, @track.reach, motion)
      @track.add(Contact { ..ended, is_cut_short: beat < since.lift })
      @planted = none
    }
  } else if beat >= @rhythm.landing {
    landing = @rhythm.landing
    @is_off_beat = @rhythm.steps_left > 0
    lift = @rhythm.step()
    @stance = lift - landing
    @reach_ends = motion.time_passing(@place + 2 * @track.reach)
    @planted = Planted { time: @time, place: @place, lift }
  }

  // A halt fixes the print from the stance so far. So a hoof that lands in the halt is straight
  // below its leg, and one that landed before it isn't, however the horse moves off.
  if speed == 0 and @planted is some(since) and since.print is none {
    @planted = Planted { ..since, print: contact(since, @time, @place, @track.reach, motion).place }
  }

  @time += 1
  @place += speed
}

// A hoof that's still down counts as lifting now.
pub fn Leg.final_track(self, motion: Motion) -> Track {
  proved require @follows(motion)
  claim every time: Int {
    if time < @time { result.at(time, motion) == @at(time, motion) }
  }

  var track = @track
  if @planted is some(since) {
    track.add(contact(since, @time, @place, track.reach, motion))
  }

  track
}
