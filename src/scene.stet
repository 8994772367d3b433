// What the animator gives: a body, its gaits and a speed schedule.
import json { Json }
import ./film { Rate }

// A thousandth is a millimeter, a millisecond or a millimeter a second, so that `.units` gives the
// whole numbers that the planner counts in.
pub type Number = Decimal(3)

pub type Seconds = Number where 0 <= it <= 3600, "must be 0 to 3600 seconds"
pub type Speed = Number where 0 <= it <= 100, "must be 0 to 100 m/s"
pub type Height = Number where 0.3 <= it <= 5, "must be 0.3 to 5 meters"
pub type Length = Number where 0.7 <= it <= 1.6, "must be 0.7 to 1.6 of the height"
pub type Depth = Number where 0.3 <= it <= 0.6, "must be 0.3 to 0.6 of the height"
pub type Neck = Number where 0.3 <= it <= 0.9, "must be 0.3 to 0.9 of the height"
pub type Head = Number where 0.25 <= it <= 0.55, "must be 0.25 to 0.55 of the height"
pub type Lands = Number where 0 <= it < 1, "must be at least 0 and less than 1 stride"
pub type Down = Number where 0.05 <= it <= 0.95, "must be 0.05 to 0.95 of a stride"
pub type Strides = Int where 2 <= it <= 100

pub type Name = Text
  where not it.is_blank(), "can't be blank",
    not reads_as_standing(it),
    `can't be "standing", which is the caption of a horse at rest`

// Any faster, and a whole step could fall between two milliseconds.
pub const max_heights_per_second = 20

pub table Hoof | label: Str   | is_fore: Bool | is_left: Bool {
  left_hind    | "left hind"  | false         | true
  left_fore    | "left fore"  | true          | true
  right_hind   | "right hind" | false         | false
  right_fore   | "right fore" | true          | false
}

// The height is at the withers. The rest are shares of it.
pub data Body {
  height: Height = 1.6,
  length: Length = 1,
  depth: Depth = 0.44,
  neck: Neck = 0.52,
  head: Head = 0.39,
}

pub data Footfall { hoof: Hoof, lands: Lands, down: Down }

pub type Footfalls = List<Footfall>
  where has_each_hoof_once(it), "must list each of the four hooves once",
    is_in_landing_order(it), "must be listed in the order that they land"

// The most that can come to 2 seconds, at the highest rate.
pub type Frames = Int where 1 <= it <= 240

// A stride takes `frames` / `fps` seconds, at any speed.
pub data Cycle { frames: Frames, fps: Rate = 24 }
  where frames * 500 <= fps.units <= frames * 5000, "frames / fps must come to 0.2 to 2 seconds"

pub data Gait { name: Name, from_speed: Speed, footfalls: Footfalls, cycle: Cycle? = none }

pub Gait is Json { null_is_none = false }

pub type Gaits = List<Gait>
  where it.size > 0 and it[0].from_speed == 0, "must begin with a gait whose from_speed is 0",
    has_rising_speeds(it), "must each have a higher from_speed than the one before"

pub data Waypoint { time: Seconds, speed: Speed }

pub type Schedule = List<Waypoint>
  where it.size >= 2 and it[0].time == 0, "must have at least two points, the first at time 0",
    has_rising_times(it), "must each have a later time than the one before"

pub data Scene {
  body: Body = Body {},
  gaits: Gaits,
  speeds: Schedule,
  wobble: Speed = 0.4,
  transition_strides: Strides = 3,
}
  where is_slow_enough(speeds, body), "no speed may be over 20 times the body's height a second",
    gaits.size < 2 or wobble < gaits[1].from_speed,
    "wobble must be less than the second gait's from_speed, or the horse couldn't return to the first"

pub Scene is Json

// In milliseconds.
pub fn Scene.duration(self) -> Int { @speeds[@speeds.size - 1].time.units }

// A browser doesn't show the spaces around a caption.
fn reads_as_standing(name: Str) -> Bool { name.trim().equals_no_case_ascii("standing") }

fn has_each_hoof_once(footfalls: [Footfall]) -> Bool {
  Hoof.all.all(hoof => footfalls.count(footfall => footfall.hoof == hoof) == 1)
}

fn is_in_landing_order(footfalls: [Footfall]) -> Bool {
  every i in 1..footfalls.size { footfalls[i - 1].lands <= footfalls[i].lands }
}

fn has_rising_speeds(gaits: [Gait]) -> Bool {
  every i in 1..gaits.size { gaits[i - 1].from_speed < gaits[i].from_speed }
}

fn has_rising_times(speeds: [Waypoint]) -> Bool {
  every i in 1..speeds.size { speeds[i - 1].time < speeds[i].time }
}

fn is_slow_enough(speeds: [Waypoint], body: Body) -> Bool {
  speeds.all(point => point.speed.units <= body.height.units * max_heights_per_second)
}

// Where the gait lists this hoof.
pub spec fn Gait.rank(self, hoof: Hoof) -> Int {
  opaque

  claim 0 <= result < @footfalls.size and @footfalls[result].hoof == hoof

  @footfalls.find_where(footfall => footfall.hoof == hoof) else 0
}

// These two are in thousandths of a stride.
pub spec fn Gait.lands(self, hoof: Hoof) -> Int { @footfalls[@rank(hoof)].lands.units }

pub spec fn Gait.down(self, hoof: Hoof) -> Int { @footfalls[@rank(hoof)].down.units }

pub proof fn lands_as_listed(gait: Gait) {
  claim every a in Hoof.all {
    0 <= gait.lands(a) < 1000 and every b in Hoof.all {
      if gait.rank(a) < gait.rank(b) { gait.lands(a) <= gait.lands(b) }
    }
  }
}

pub proof fn ranks_as_listed(gait: Gait) {
  claim every i, footfall in gait.footfalls { gait.rank(footfall.hoof) == i }
}

pub fn Gait.footfall(self, hoof: Hoof) -> Footfall {
  claim result.lands.units == @lands(hoof) and result.down.units == @down(hoof)

  @footfalls.first_where(footfall => footfall.hoof == hoof) else panic("a gait lists every hoof")
}

// Unknown fields are refused, so that a misspelled one doesn't quietly take its default.
pub fn parse(text: [u8]) -> Scene { json.decode_strict<Scene>(text) }
