// Bends a leg between the body and its hoof. The hoof comes first and the bones follow it, so
// nothing that the body does can drag a planted hoof. Lengths and axes are as in carriage.stet.
import math { pi }
import vectors { vec2 }
import ./carriage { Carriage, Vector, heading, heights, pivot_height }
import ./motion { Motion }
import ./scene { Body, Hoof }
import ./svg { Point }
import ./track { Contact, Track }

const pastern = 0.07
const fore_cannon = 0.18
const forearm = 0.27
const hind_cannon = 0.25
const tibia = 0.31
const femur = 0.28

// From the pivot to the fetlock. horse.stet's `reach` keeps a planted hoof within the longest.
const standing_extension = 0.74
const max_extension = 0.82

// The joints are measured from the toe. A foreleg's `lower` and `upper` are its knee and elbow, and
// a hind leg's are its hock and stifle.
pub data Limb {
  toe: Point,  // in the drawing
  roll: F64,   // how far the hoof has tipped forward over its toe, in radians
  coronet: Vector,
  fetlock: Vector,
  lower: Vector,
  upper: Vector,
  pivot: Vector,
}

data Foot {
  toe: Vector,  // from the ground below the body's middle
  roll: F64,
  lean: F64,  // how far the leg slants forward, in radians
  fold: F64,  // from 0 on the ground, where the knee is locked, to 1 where it's free
}

// These two are measured from the toe.
fn Foot.coronet(self) -> Vector { vec2(-0.058, 0.042).rotate(heading(-@roll)) }

fn Foot.fetlock(self) -> Vector {
  @coronet() + heading(pi / 2 + 0.45 + 0.5 * @lean - 0.85 * @roll) * pastern
}

// The drawing counts thousandths of the horse's height, with y downward.
pub fn drawn(position: Vector) -> Point {
  x = (position.x * 1000).round().to_int() else panic("a position is finite")
  y = (position.y * -1000).round().to_int() else panic("a position is finite")
  Point { x, y }
}

fn ease(share: F64) -> F64 { share * share * (3 - 2 * share) }

// Where the toe is when the leg stands straight. The left legs stand a little ahead, to be seen.
fn resting_toe(body: Body, hoof: Hoof) -> F64 {
  carriage.pivot_offset(body, hoof)
    + (if hoof.is_fore { 0.04 } else { 0.015 })
    + (if hoof.is_left { 0.025 } else { 0.0 })
}

// Where a contact puts the toe in the drawing. The time isn't a parameter, so it can't move.
pub fn hoof_print(body: Body, hoof: Hoof, contact: Contact) -> Point {
  drawn(vec2(heights(body, contact.place) + resting_toe(body, hoof), 0.0))
}

// The heel comes up as the leg trails, and the toe stays put.
fn planted_foot(body: Body, hoof: Hoof, contact: Contact, place: Int) -> Foot {
  ahead = heights(body, contact.place - place)
  roll = 0.8 * ease(((-ahead - 0.15) / 0.25).clamp(0, 1))
  Foot {
    toe: vec2(resting_toe(body, hoof) + ahead, 0.0),
    roll,
    lean: ahead.atan2(pivot_height),
    fold: 0,
  }
}

fn swinging_foot(
  body: Body,
  hoof: Hoof,
  left: Contact,
  next: Contact,
  time: Int,
  vigor: F64,
) -> Foot {
  start = planted_foot(body, hoof, left, left.to)
  end = planted_foot(body, hoof, next, next.from)
  done = F64(time - left.lifted) / F64(next.landed - left.lifted)

  // The hoof leaves the ground and meets it at the ground's own speed, so it trails behind and then
  // reaches ahead. In a very long swing, that would fling it out level with the body.
  travel = min(heights(body, next.from - left.to), 2.6)
  x = start.toe.mix(end.toe, ease(done)).x - travel * done * (1 - done) * (1 - 2 * done)

  arc = (pi * done).sin()
  clearance = if hoof.is_fore { 0.035 + 0.19 * vigor } else { 0.03 + 0.14 * vigor }
  curl = (0.9 + 0.65 * vigor) * arc * (1.4 - done)
  Foot {
    toe: vec2(x, clearance * arc),
    roll: start.roll * (1 - ease(done)) + curl,
    lean: (x - resting_toe(body, hoof)).atan2(pivot_height),
    fold: arc.sqrt(),
  }
}

// The joint between two bones that run from `top` down to `bottom`, bent forward.
fn joint(top: Vector, bottom: Vector, upper_bone: F64, lower_bone: F64) -> Vector {
  span = (bottom - top).length()
  if span > upper_bone + lower_bone + 1e-9 or span < (upper_bone - lower_bone).abs() {
    panic("the bones can't reach")
  }

  along = (span * span + upper_bone * upper_bone - lower_bone * lower_bone) / (2 * span)
  out = max(upper_bone * upper_bone - along * along, 0.0).sqrt()  // Rounding can go below 0.
  down = (bottom - top) / span
  top + down * along + down.perpendicular() * out
}

// The knee is locked while the hoof is down. A horse has no collarbone, and its shoulder takes up
// the rest of the length. Returns the knee and the elbow.
fn foreleg(pivot: Vector, fetlock: Vector, fold: F64) -> (Vector, Vector) {
  extension = (pivot - fetlock).length()
  span = forearm + fore_cannon - 0.8 * fold * max(standing_extension - extension, 0.0)
  elbow = fetlock + (pivot - fetlock) * (span / extension)
  (joint(elbow, fetlock, forearm, fore_cannon), elbow)
}

// The hock and the stifle close together as the leg shortens. Returns them in that order.
fn hind_leg(pivot: Vector, fetlock: Vector) -> (Vector, Vector) {
  extension = (pivot - fetlock).length()
  bend = 1.25 * ease(min((max_extension - extension) / 0.45, 1.0))
  hock = fetlock + (pivot - fetlock).rotate(heading(bend)) * (hind_cannon / extension)
  (hock, joint(pivot, hock, femur, tibia))
}

// A hoof in the air is free to be drawn in toward the pivot, if it has swung out too far.
fn within_reach(foot: Foot, pivot: Vector) -> Foot {
  to_pivot = pivot - (foot.toe + foot.fetlock())
  Foot { ..foot, toe: foot.toe + to_pivot * max(1 - max_extension / to_pivot.length(), 0.0) }
}

fn bent(hoof: Hoof, foot: Foot, toe: Point, pivot_on_body: Vector) -> Limb {
  pivot = pivot_on_body - foot.toe
  fetlock = foot.fetlock()
  if (pivot - fetlock).length() > max_extension + 1e-9 { panic("a hoof is out of its leg's reach") }

  (lower, upper) = if hoof.is_fore {
    foreleg(pivot, fetlock, foot.fold)
  } else {
    hind_leg(pivot, fetlock)
  }

  Limb { toe, roll: foot.roll, coronet: foot.coronet(), fetlock, lower, upper, pivot }
}

pub fn Limb.new(
  body: Body,
  hoof: Hoof,
  track: Track,
  motion: Motion,
  carried: Carriage,
  time: Int,
) -> Limb {
  // A planted hoof never slides.
  claim every contact in track.contacts {
    if contact.landed <= time <= contact.lifted { result.toe == hoof_print(body, hoof, contact) }
  }

  place = motion.place(time)
  pivot = carried.pivot(body, hoof)
  match track.footing(time) {
    :planted(contact) => {
      foot = planted_foot(body, hoof, contact, place)
      bent(hoof, foot, hoof_print(body, hoof, contact), pivot)
    }
    :swinging(left, next) => {
      foot = within_reach(swinging_foot(body, hoof, left, next, time, carried.vigor), pivot)
      bent(hoof, foot, drawn(foot.toe + vec2(heights(body, place), 0.0)), pivot)
    }
  }
}
