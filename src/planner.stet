// Rides through the schedule a millisecond at a time, and finds every footfall.
import ./horse { Horse }
import ./motion { Motion, margin }
import ./rhythm
import ./rules
import ./scene { Hoof, Scene }
import ./selection { Selector }
import ./track { HoofState, Track }

// A time in one gait, which lasts until the next spell begins. The legs are still shifting up to
// and including the time `settled`, which is none if they never finish. From the time `stood` to
// the spell's end, the horse is stopped and square.
pub data Spell { gait: Size, began: Int, settled: Int?, stood: Int? = none }

// The tracks are in Hoof's order.
pub data Plan { motion: Motion, spells: List<Spell>, tracks: List<Track> }

pub fn Plan.track(self, hoof: Hoof) -> read Track { @tracks[Int(hoof)] }

pub spec fn Plan.at(self, time: Int) -> [HoofState] {
  opaque

  require @tracks.size == 4
  claim result.size == 4

  [
    @tracks[0].at(time, @motion),
    @tracks[1].at(time, @motion),
    @tracks[2].at(time, @motion),
    @tracks[3].at(time, @motion),
  ]
}

pub fn plan(scene: Scene) -> Plan {
  claim result.tracks.size == 4

  // A stopped horse lifts a hoof only if two others are down, and stay down.
  claim every time in -margin..result.motion.duration + margin {
    if result.motion.speed_at(time) == 0 {
      rules.is_supported(result.at(time - 1), result.at(time))
    }
  }

  // In a halt, a hoof lands straight below its leg, and then stays there until the horse moves off.
  claim every time in -margin..result.motion.duration + margin {
    if result.motion.speed_at(time) == 0 { rules.squares_up(result.at(time - 1), result.at(time)) }
  }

  motion = Motion(scene.speeds)
  var last_speed = motion.speed(-margin)
  var selector = Selector(scene, last_speed)
  var horse = Horse(scene.body, scene.gaits[selector.gait])
  var spells = List<Spell>()
  var spell = Spell { gait: selector.gait, began: -margin, settled: -margin }

  for time in -margin..motion.duration + margin {
    invariant horse.time() == time and horse.follows(motion)
    invariant every past in -margin..time {
      if motion.speed_at(past) == 0 {
        rules.is_supported(horse.at(past - 1, motion), horse.at(past, motion))
          and rules.squares_up(horse.at(past - 1, motion), horse.at(past, motion))
      }
    }

    speed = motion.speed(time)
    if selector.follow(time, speed) {
      horse.change_to(scene.gaits[selector.gait], scene.transition_strides)
      spells.push(spell)
      spell = Spell { gait: selector.gait, began: time, settled: none }
    }

    if last_speed == 0 and speed > 0 {
      horse.move_off()

      // A halt ends the spell if the horse stood, or if waiting for support has left one leg a step
      // behind another.
      has_lost_rhythm = spell.settled is not none and not rhythm.are_settled(horse.rhythms())
      if has_lost_rhythm or spell.stood is not none {
        spells.push(spell)
        spell = Spell { gait: selector.gait, began: time, settled: none }
      }
    }

    horse.tick(scene.body, scene.gaits[selector.gait], speed, motion)

    // A transition can't end in a halt, where a hoof that's square sits out its turn.
    if spell.settled is none and speed > 0 and rhythm.are_settled(horse.rhythms()) {
      spell.settled = time
    }

    if spell.stood is none and horse.legs.all(leg => leg.is_square()) { spell.stood = time }
    last_speed = speed
  }

  spells.push(spell)
  tracks = horse.legs.map(leg => leg.final_track(motion))
  planned = Plan { motion, spells, tracks }
  prove every time: Int {
    if time < horse.time() { planned.at(time) == horse.at(time, planned.motion) }
  } by {
    unfold planned.at(time)
    unfold horse.at(time, planned.motion)
  }

  planned
}
