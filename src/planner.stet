// Rides through the schedule a millisecond at a time, and finds every footfall.
import ./leg { Leg }
import ./motion { Motion, margin }
import ./rhythm { Goal, Rhythm, stride }
import ./scene { Body, Gait, Hoof, Scene, Strides }
import ./selection { Selector }
import ./track { Track }

// How far a hoof can stand ahead of its leg, or behind it, in thousandths of the horse's height.
pub const reach = 375

// A swing needs two milliseconds, to have a frame in the air. If this is too slow for a leg's
// reach, its hoof lifts early.
const max_tempo = rhythm.shortest_swing / 2

// A time in one gait, which lasts until the next spell begins. The legs are still shifting up to
// and including the time `settled`, which is none if they never finish.
pub data Spell { gait: Size, began: Int, settled: Int? }

// The tracks are in Hoof's order.
pub data Plan { motion: Motion, spells: List<Spell>, tracks: List<Track> }

pub fn Plan.track(self, hoof: Hoof) -> read Track { @tracks[Int(hoof)] }

// The beats in a millisecond that come naturally at this speed. Animals of all sizes take strides
// of about 2.1 hip heights times their Froude number to the power 0.3 (after Alexander, 1976). That
// would hang a slow horse's hoof in the air, so below a slow walk it takes shorter strides instead.
fn natural_tempo(body: Body, speed: Int) -> Int {
  gravity = 9.81
  hip_height = 0.82 * F64(body.height)
  froude = max((F64(speed) / 1000).powi(2) / (gravity * hip_height), 0.06)
  strides_a_second = (gravity / hip_height).sqrt() * froude.pow(0.2) / 2.1
  (strides_a_second * F64(stride / 1000)).round().to_int() else panic("a tempo is a small number")
}

// The four legs, in Hoof's order, and the clock that they share.
type Horse { legs: List<Leg>, beat: Int }

fn Horse.new(body: Body, gait: Gait) -> Horse {
  legs = Hoof.all.map(hoof => Leg(Goal(gait, hoof, 0), body.height.units * reach))
  Horse { legs, beat: 0 }
}

fn Horse.rhythms(self) -> List<Rhythm> { @legs.map(leg => leg.rhythm) }

fn Horse.change_to(edit self, gait: Gait, steps: Strides) {
  origin = rhythm.gentlest_origin(@rhythms(), gait)
  for hoof in Hoof.all { @legs[Int(hoof)].aim(Goal(gait, hoof, origin), steps) }
}

// The clock runs on while the horse stands, and its lifts fall overdue. Turning it back to the
// first of them lets the legs take up their order where they left it.
fn Horse.move_off(edit self) {
  for leg in @legs {
    if leg.lift_beat() is some(lift) { @beat = min(@beat, lift) }
  }
}

// Every leg follows the quickest tempo that any of them needs, so they keep the gait's pattern.
fn Horse.tick(edit self, body: Body, speed: Int, motion: Motion) {
  var tempo = natural_tempo(body, speed)
  for edit leg in @legs {
    leg.tick(@beat, motion)
    tempo = max(tempo, leg.slowest_tempo(speed))
  }

  @beat += min(tempo, max_tempo)
}

pub fn plan(scene: Scene) -> Plan {
  motion = Motion(scene.speeds)
  var last_speed = motion.speed(-margin)
  var selector = Selector(scene, last_speed)
  var horse = Horse(scene.body, scene.gaits[selector.gait])
  var spells = List<Spell>()
  var spell = Spell { gait: selector.gait, began: -margin, settled: -margin }

  for time in -margin..motion.duration + margin {
    speed = motion.speed(time)
    if selector.follow(time, speed) {
      horse.change_to(scene.gaits[selector.gait], scene.transition_strides)
      spells.push(spell)
      spell = Spell { gait: selector.gait, began: time, settled: none }
    }

    if last_speed == 0 and speed > 0 { horse.move_off() }
    horse.tick(scene.body, speed, motion)
    if spell.settled is none and rhythm.are_settled(horse.rhythms()) { spell.settled = time }
    last_speed = speed
  }

  spells.push(spell)
  tracks = horse.legs.map(leg => leg.final_track(motion))
  Plan { motion, spells, tracks }
}
