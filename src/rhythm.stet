// When each leg lands and lifts, and how its rhythm shifts from one gait to another.
//
// All four legs follow one clock, which counts beats and not time, so the planner can quicken the
// stride without disturbing the order of the footfalls.
import ./film { frame_length }
import ./scene { Cycle, Gait, Hoof, Strides }

pub const stride = 1_000_000  // in beats

// How many beats of a stride a hoof stays down.
pub type Stance = Int where stride / 20 <= it <= stride / 20 * 19

// The longest stance, in the shortest step, leaves this many beats for the swing. No stance is
// shorter either.
pub const shortest_swing = stride / 20 * 3 / 4

// A swing needs two milliseconds, to have a pose in the air. If this is too slow for a leg's
// reach, its hoof lifts early.
pub const max_tempo = shortest_swing / 2

// A leg's part in a gait. It lands on `beat`, give or take whole strides.
pub data Goal { beat: Int, stance: Stance }

pub type Rhythm {
  pub readonly landing: Int,  // the beat of the next landing
  pub readonly stance: Stance,
  pub readonly goal: Goal,
  pub readonly shift: Int,  // the beats by which later landings still have to be put off
  pub readonly steps_left: Size,
}
  claim (@landing + @shift - @goal.beat).floor_mod(stride) == 0
  claim @shift.abs() <= @steps_left * (stride / 4)

  // When its steps run out, the leg is exactly in the new gait.
  claim if @steps_left == 0 { @shift == 0 and @stance == @goal.stance }

fn beats(share: scene.Number) -> Int { share.units * (stride / 1000) }

// What falls due before this exact time has come by the end of this millisecond. If a frame at the
// cycle's rate falls in it, what's due after that frame's moment waits for the next. Exact times
// are counted in microframes, of which a millisecond has `fps.units`.
pub spec fn cutoff(cycle: Cycle, time: Int) -> Int {
  opaque

  end = (time + 1) * cycle.fps.units
  latest_frame = (end - 1).floor_div(frame_length) * frame_length
  if latest_frame >= time * cycle.fps.units { latest_frame + 1 } else { end }
}

// `cycle_beat`, for claims.
pub spec fn last_due(cycle: Cycle, time: Int) -> Int {
  opaque

  cutoff(cycle, time).ceil_div(cycle.frames) - 1
}

pub proof fn falls_due(cycle: Cycle, time: Int, beat: Int) {
  claim (beat <= last_due(cycle, time)) == (beat * cycle.frames < cutoff(cycle, time))
}

// The last beat that comes in this millisecond, on a clock that keeps to the cycle and begins a
// stride at 0 s. Each beat takes `frames` microframes. A frame shows its whole millisecond, so that
// one stops at the frame's exact moment.
pub fn cycle_beat(cycle: Cycle, time: Int) -> Int {
  claim result == last_due(cycle, time)

  next_frame = (time * cycle.fps.units).ceil_div(frame_length) * frame_length
  min(next_frame, (time + 1) * cycle.fps.units - 1).floor_div(cycle.frames)
}

// From any frame at the cycle's rate to the one that's `frames` later, the clock goes on by exactly
// a stride, so the same hooves are down in both.
pub proof fn frames_come_round(cycle: Cycle, number: Int, time: Int, later: Int) {
  require film.shows(cycle.fps, number, time)
    and film.shows(cycle.fps, number + cycle.frames, later)
  claim last_due(cycle, later) == last_due(cycle, time) + stride

  stops_at_frame(cycle, number, time)
  stops_at_frame(cycle, number + cycle.frames, later)
}

proof fn stops_at_frame(cycle: Cycle, number: Int, time: Int) {
  require film.shows(cycle.fps, number, time)
  claim cutoff(cycle, time) == (number - 1) * frame_length + 1
}

// The beats that come in this millisecond. They vary, so that rounding never adds up.
pub fn cycle_tempo(cycle: Cycle, time: Int) -> Int {
  claim result == last_due(cycle, time) - last_due(cycle, time - 1)
  claim 0 <= result <= max_tempo

  cycle_beat(cycle, time) - cycle_beat(cycle, time - 1)
}

// `origin` is a beat on which one of the gait's strides begins.
pub fn Goal.new(gait: Gait, hoof: Hoof, origin: Int) -> Goal {
  footfall = gait.footfall(hoof)
  Goal { beat: origin + beats(footfall.lands), stance: beats(footfall.down) }
}

pub fn Rhythm.new(goal: Goal) -> Rhythm {
  Rhythm { landing: goal.beat, stance: goal.stance, goal, shift: 0, steps_left: 0 }
}

// The shorter way round to the goal: later if it's positive, and earlier if it's negative.
fn Rhythm.shift_to(self, goal: Goal) -> Int {
  claim result.abs() <= stride / 2
  claim (@landing + result - goal.beat).floor_mod(stride) == 0

  (goal.beat - @landing + stride / 2).floor_mod(stride) - stride / 2
}

// The next landing stays where it is, since the hoof may be on its way there already.
pub fn Rhythm.aim(edit self, goal: Goal, steps: Strides) {
  claim @goal == goal and @steps_left == steps and @landing == old @landing

  @shift = @shift_to(goal)
  @goal = goal
  @steps_left = steps
}

// Takes the step that begins at `landing`, and returns the beat on which the hoof lifts.
pub fn Rhythm.step(edit self) -> Int {
  claim old @landing + shortest_swing <= result <= @landing - shortest_swing
  claim @goal == old @goal and @steps_left == max(old @steps_left - 1, 0)

  // No step is so short or so long that the horse would seem to stumble.
  claim (@landing - old @landing - stride).abs() <= stride / 4
  claim if old @steps_left == 0 {
    @landing == old @landing + stride and result == old @landing + @goal.stance
  }

  var period = stride
  if @steps_left > 0 {
    share = @shift / @steps_left
    period += share
    @shift -= share
    @stance += (@goal.stance - @stance) / @steps_left
    @steps_left -= 1
  }

  lift = @landing + period * @stance / stride
  @landing += period
  lift
}

// Whether the legs will land on each of their goals' beats from here on, and on no others. A last
// step that's longer than a stride passes over one of those beats, so the others have to catch up.
pub fn are_settled(rhythms: [Rhythm]) -> Bool {
  rhythms.all(a => a.steps_left == 0 and rhythms.all(b => a.landing - b.landing < stride))
}

// Squaring makes four small shifts better than one large one.
fn disruption(rhythms: [Rhythm], gait: Gait, origin: Int) -> Int {
  Hoof.all.sum(hoof => rhythms[Int(hoof)].shift_to(Goal(gait, hoof, origin)).pow(2))
}

// A new gait may begin its stride anywhere in the old one's. This tries every thousandth of a
// stride, and returns the origin that disturbs the legs least. The rhythms are in Hoof's order.
pub fn gentlest_origin(rhythms: [Rhythm], gait: Gait) -> Int {
  origins = List.filled_by(1000, i => i * (stride / 1000))
  origins.min_by(origin => disruption(rhythms, gait, origin)) else panic("there are origins")
}
