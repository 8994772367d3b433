import ./samples { ride_at }
import ./scene { Speed }

// A leg that should be down for the first 0.6 s of each second, and reaches 0.5 m each way.
fn track_at(speed: Speed) -> Track {
  motion = Motion(ride_at([(0, speed), (3, speed)]).speeds)
  var leg = Leg(Goal { beat: 0, stance: 600_000 }, 500_000)
  for time in -margin..3000 {
    leg.tick((time + margin) * 1000, speed.units, motion, is_held: speed == 0)
  }

  leg.final_track(motion)
}

fn planted_at(track: Track, time: Int) -> Contact {
  :planted(contact) = track.footing(time) else panic("the hoof is in the air")
  contact
}

test "a hoof lands and lifts on its beats, and stands halfway along its stance" {
  track = track_at(1)
  expect planted_at(track, each(0, 300, 600))
    == Contact { landed: 0, lifted: 600, from: 8_000_000, to: 8_600_000, place: 8_300_000 }
  expect track.footing(each(601, 999)) == :swinging(planted_at(track, 0), planted_at(track, 1000))
}

test "a hoof lifts early rather than slide, and still lands on its beat" {
  track = track_at(4)
  expect planted_at(track, 0).lifted == 250 and planted_at(track, 0).is_cut_short
  expect planted_at(track, 1000).landed == 1000
}

test "a hoof that's held at a halt stays down" {
  expect track_at(0).contacts
    == [Contact { landed: -margin, lifted: 3000, from: 0, to: 0, place: 0 }]
}
