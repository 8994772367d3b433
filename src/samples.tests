// Scenes that the tests share.
import random
import ./film { Rate }
import ./scene {
  Body, Cycle, Down, Footfall, Gait, Hoof, Lands, Number, Scene, Seconds, Speed, Strides, Waypoint,
}

pub const ride_json: Str = embed "../examples/ride.json"
const pony_json: Str = embed "../examples/pony.json"

pub fn ride() -> Scene {
  scene.parse(ride_json) catch e { panic("{e}") }
}

pub fn pony() -> Scene {
  scene.parse(pony_json) catch e { panic("{e}") }
}

// The example's horse and gaits, with another schedule of (seconds, m/s).
pub fn ride_at(points: [(Seconds, Speed)]) -> Scene {
  Scene { ..ride(), speeds: points.map(((time, speed)) => Waypoint { time, speed }) }
}

// The same scene, with a cycle in the gait of this name.
pub fn with_cycle(scene: Scene, name: Str, cycle: Cycle) -> Scene {
  gaits = scene.gaits.map(gait => if gait.name == name { Gait { ..gait, cycle } } else { gait })
  Scene { ..scene, gaits }
}

// The same scene, with each hoof down for this long in the gait of this name.
pub fn with_down(scene: Scene, name: Str, down: Down) -> Scene {
  var gaits: List<Gait> = scene.gaits
  for edit gait in gaits {
    if gait.name == name {
      gait.footfalls = gait.footfalls.map(footfall => Footfall { ..footfall, down })
    }
  }

  Scene { ..scene, gaits }
}

pub fn trot_to_a_stop() -> Scene { ride_at([(0, 3.5), (2, 3.5), (3, 0), (12, 0)]) }

pub fn gallop_to_a_stop() -> Scene { ride_at([(0, 12), (3, 12), (6, 0), (12, 0)]) }

// The horse stands until 1 s, and has reached this speed by this time.
pub fn starting(time: Seconds, speed: Speed) -> Scene {
  ride_at([(0, 0), (1, 0), (time, speed), (8, speed)])
}

// The horse stops too soon to finish shifting, stands until 10 s, and has this speed by this time.
pub fn walking_on(time: Seconds, speed: Speed) -> Scene {
  ride_at([(0, 12), (2.5, 12), (3, 0), (10, 0), (time, speed), (15, speed)])
}

// A pronk lands all four hooves together.
pub fn pronk() -> Gait {
  footfalls = Hoof.all.map(hoof => Footfall { hoof, lands: 0, down: 0.6 })
  Gait { name: "pronk", from_speed: 0, footfalls }
}

pub fn pronk_to_a_stop() -> Scene {
  Scene { ..ride_at([(0, 2), (2, 2), (3, 0), (12, 0)]), gaits: [pronk()] }
}

// The fewest hooves that the gait has down at once.
pub fn least_support(gait: Gait) -> Int {
  counts = List.filled_by(1000, moment => {
    gait.footfalls.count(it => (moment - it.lands.units).floor_mod(1000) < it.down.units)
  })

  counts.min() else panic("a stride has moments")
}

// Generated scenes, from every part of the ranges that a scene allows.
pub type Percent = Int where 0 <= it <= 100
pub type Pause = Int where 1 <= it <= 4000
pub type Leap = Int where 1 <= it <= 4000
pub data Timing { lands: Lands, down: Down }
pub data GaitSketch { above_last: Leap, timings: [Timing; 4] }
pub data Stretch { lasts: Pause, effort: Percent }
pub data CycleSketch { fps: Rate, length: Percent }

pub data Sketch {
  body: Body,
  gaits: [GaitSketch; 3],
  first_effort: Percent,
  stretches: [Stretch; 5],
  wobble: Percent,
  strides: Strides,
  cycles: [CycleSketch; 3],
}

fn GaitSketch.gait(self, from_speed: Int) -> Gait {
  footfalls = Hoof.all.map(hoof => {
    Footfall { hoof, lands: @timings[Int(hoof)].lands, down: @timings[Int(hoof)].down }
  })

  Gait {
    name: "from {from_speed}",
    from_speed: Number.units(from_speed),
    footfalls: footfalls.sorted_by(footfall => footfall.lands),
  }
}

// Its length runs from the fewest frames that its rate allows to the most.
pub fn CycleSketch.cycle(self) -> Cycle {
  (fewest, most) = (@fps.units.ceil_div(5000), @fps.units / 500)
  Cycle { frames: fewest + (most - fewest) * @length / 100, fps: @fps }
}

// The same scene, with a cycle in each of its gaits, of which there are at most three.
pub fn Sketch.cycled(self, scene: Scene) -> Scene {
  var gaits: List<Gait> = scene.gaits
  for i, edit gait in gaits { gait.cycle = @cycles[i].cycle() }
  Scene { ..scene, gaits }
}

// Squaring the effort makes everyday speeds common, and still reaches the top one.
fn Sketch.waypoint(self, time: Int, effort: Percent) -> Waypoint {
  speed = @body.height.units * scene.max_heights_per_second * effort * effort / 10_000
  Waypoint { time: Number.units(time), speed: Number.units(speed) }
}

pub fn Sketch.scene(self) -> Scene {
  var gaits = List<Gait>(), from_speed = 0
  for sketch in @gaits {
    gaits.push(sketch.gait(from_speed))
    from_speed += sketch.above_last
  }

  var speeds: List<Waypoint> = [@waypoint(0, @first_effort)], time = 0
  for stretch in @stretches {
    time += stretch.lasts
    speeds.push(@waypoint(time, stretch.effort))
  }

  wobble = Number.units((@gaits[0].above_last - 1) * @wobble / 100)
  Scene { body: @body, gaits, speeds, wobble, transition_strides: @strides }
}

// The same horse stops, waits, moves off, and stops again. A short wait catches it squaring up.
fn Sketch.halting_scene(self) -> Scene {
  moving = @scene()
  var speeds: List<Waypoint> = moving.speeds
  for i in [1, 2, 4, 5] { speeds[i].speed = 0 }
  Scene { ..moving, speeds }
}

// A settled ride halts in its first gait alone, so that it stops settled.
pub type Kind = as_drawn | halting | settled | cycled | cycled_settled

pub fn Sketch.scene_of(self, kind: Kind) -> Scene {
  match kind {
    :as_drawn => @scene()
    :halting => @halting_scene()
    :settled => Scene { ..@halting_scene(), gaits: [@scene().gaits[0]] }
    :cycled => @cycled(@scene())
    :cycled_settled => @cycled(@scene_of(:settled))
  }
}

pub fn Sketch.scenes(self) -> List<Scene> { Kind.all.map(kind => @scene_of(kind)) }

pub fn Sketch.scenes_without_cycles(self) -> List<Scene> {
  [@scene_of(:as_drawn), @scene_of(:halting), @scene_of(:settled)]
}

fn between(edit rng: random.Rng, low: Int, high: Int) -> Int { low + rng.below(high - low + 1) }

// Hooves often land together, or a thousandth apart, and are often down as briefly as they may be.
fn awkward_gait(edit rng: random.Rng, from_speed: Int) -> Gait {
  var hooves: List<Hoof> = copy Hoof.all[..], footfalls = List<Footfall>()
  rng.shuffle(edit hooves)
  for hoof in hooves {
    lands = [0, 1, between(edit rng, 0, 999), between(edit rng, 0, 999)][between(edit rng, 0, 3)]
    down = [50, 950, between(edit rng, 50, 950)][between(edit rng, 0, 2)]
    footfalls.push(Footfall { hoof, lands: Number.units(lands), down: Number.units(down) })
  }

  footfalls.sort_by(footfall => footfall.lands)
  Gait { name: "from {from_speed}", from_speed: Number.units(from_speed), footfalls }
}

// A small horse that keeps stopping and starting, often in the middle of a transition or of
// squaring up. A sketch has two halts, which is too few to meet the rare ones.
pub fn stop_and_go(seed: u64) -> Scene {
  var rng = random.new(seed), speeds = List<Waypoint>(), time = 0
  gaits: List<Gait> = [awkward_gait(edit rng, 0), awkward_gait(edit rng, 1000)]
  for _ in 0..15 {
    for speed in [[1, 999, 999, 6000][between(edit rng, 0, 3)], 0] {
      lasts = between(edit rng, 1, 900)
      for at in [time, time + lasts] {
        speeds.push(Waypoint { time: Number.units(at), speed: Number.units(speed) })
      }

      time += lasts + 1
    }
  }

  Scene { body: Body { height: 0.3 }, gaits, speeds, wobble: 0, transition_strides: 2 }
}
