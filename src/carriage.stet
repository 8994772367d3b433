// How the body rides on its legs. Each end sinks onto the hooves that carry it, so the horse
// pitches nose up over its hind legs, and nose down over its forelegs.
//
// Lengths are in horse heights, with y upward from the ground and x forward from the body's middle.
import math { pi }
import vectors { Vec2, vec2 }
import ./planner { Plan }
import ./scene { Body, Hoof }
import ./track { Track }

pub type Vector = Vec2<F64>

// The legs swing from the hips and the tops of the shoulder blades, which are never above this.
pub const pivot_height = 0.84
pub const max_sink = 0.1

pub data Carriage {
  height: F64,  // of the middle of the line between the pivots
  pitch: F64,   // in radians, nose up
  vigor: F64,
}

pub fn heights(body: Body, micrometers: Int) -> F64 { F64(micrometers) / (F64(body.height) * 1e6) }

// How hard the horse works at a speed in mm/s, from 0 at rest toward 1 at a gallop.
pub fn vigor(body: Body, speed: Int) -> F64 {
  squared = heights(body, speed * 1000).powi(2)
  squared / (squared + 6)
}

// From the body's middle to the pivot of this hoof's leg, when the body is level.
pub fn pivot_offset(body: Body, hoof: Hoof) -> F64 {
  F64(body.length) * if hoof.is_fore { 0.31 } else { -0.31 }
}

// A leg's load swells and fades around the middle of each stance. The body is springy, so that
// reaches a quarter of the way into the swings on either side.
fn load(body: Body, track: Track, time: Int) -> F64 {
  contacts = track.contacts
  next = track.landings_by(time)
  var total = 0.0
  for i in max(next - 1, 0)..min(next + 1, contacts.size) {
    contact = contacts[i]
    stance = contact.lifted - contact.landed
    middle = F64(contact.landed + contact.lifted) / 2
    neighbor = if F64(time) < middle { contacts.get(i - 1) } else { contacts.get(i + 1) }
    swing = match neighbor {
      some(other) => max(other.landed - contact.lifted, contact.landed - other.lifted)
      none => 0
    }

    distance = (F64(time) - middle).abs() / (F64(stance) / 2 + F64(swing) / 4)
    if distance < 1 {
      total += vigor(body, (contact.to - contact.from) / stance) * (distance * pi / 2).cos().powi(2)
    }
  }

  total
}

fn sink(body: Body, plan: Plan, pair: [Hoof], time: Int) -> F64 {
  max_sink * pair.sum(hoof => load(body, plan.track(hoof), time)).tanh()
}

pub fn Carriage.new(body: Body, plan: Plan, time: Int) -> Carriage {
  fore = sink(body, plan, [:left_fore, :right_fore], time)
  hind = sink(body, plan, [:left_hind, :right_hind], time)
  Carriage {
    height: pivot_height - (fore + hind) / 2,
    pitch: ((hind - fore) / (2 * pivot_offset(body, :left_fore))).asin(),
    vigor: vigor(body, plan.motion.eased_speed(time)),
  }
}

// A vector of length 1, at this angle counterclockwise from forward.
pub fn heading(angle: F64) -> Vector { vec2(angle.cos(), angle.sin()) }

pub fn Carriage.pivot(self, body: Body, hoof: Hoof) -> Vector {
  vec2(0.0, @height) + heading(@pitch) * pivot_offset(body, hoof)
}
