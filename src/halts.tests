// How the horse stops, stands and moves off: its captions, its order and its hurry. How many hooves
// it keeps down meanwhile is in support.tests.
import ./drawing { animation, blocks, captions, landing_order, walking }
import ./motion { margin }
import ./picture { check_hooves, toes }
import ./planner { Plan, check_rules, land_in_order, landings, plan }
import ./samples { Sketch, ride, ride_at, starting }
import ./scene { Body, Footfall, Gait, Hoof, Number, Scene, Speed }

test "in any scene, a stopped horse squares up, and stays so until it moves off" (sketch: Sketch) {
  for scene in sketch.scenes() {
    planned = plan(scene)
    motion = planned.motion
    for track in planned.tracks {
      last = track.contacts[track.contacts.size - 1]
      if motion.speed(motion.duration) == 0 {
        expect last.place == motion.place(motion.duration)
        expect last.lifted == motion.duration + margin
      }

      for contact in track.contacts.filter(it => motion.speed(it.landed) == 0) {
        expect contact.place == motion.place(contact.landed)
        expect contact == last or motion.place(contact.lifted + 1) > motion.place(contact.landed)
      }
    }
  }
}

test "a horse that stops from a trot, a gallop or a pronk is standing once it has squared up" {
  expect captions(animation(samples.trot_to_a_stop()))
    == [(0, "trot"), (2572, "shifting to walk"), (3857, "standing")]
  expect captions(animation(samples.gallop_to_a_stop())).last() == (7060, "standing")
  expect captions(animation(samples.pronk_to_a_stop())) == [(0, "pronk"), (4431, "standing")]
}

test "a horse that stops from a walk keeps its order, and then is standing" {
  picture = animation(ride_at([(0, 1.4), (2, 1.4), (3, 0), (12, 0)]))
  expect captions(picture) == [(0, "walk"), (4063, "standing")]
  expect walking.contains(landing_order(picture, 0))
}

test "a horse at rest throughout is standing on all four hooves" {
  picture = animation(ride_at([(0, 0), (5, 0)]))
  expect captions(picture) == [(0, "standing")]
  expect Hoof.all.all(hoof => blocks(picture, hoof) == [(0, 5000)])
}

test "a halted horse stands on all four hooves, and moves off in order" {
  scene = ride_at([(0, 1.4), (1, 0), (each(1.001, 1.4, 2, 2.5, 6, 6.3), 0), (7, 1.4), (10, 1.4)])
  check_rules(scene)
  if scene.speeds[2].time >= 6 {
    for track in plan(scene).tracks {
      expect track.footing(2500) is :planted(contact) and contact.lifted >= 6000
    }
  }
}

test "each of the example's gaits keeps its order across a halt, wherever that falls in a stride" {
  gait = Gait { ..ride().gaits[each(0..4)], from_speed: 0 }
  stop = Number.units(1000 + 170 * each(0..7))
  start = stop + each(0.001, 0.3, 0.7, 3)
  planned = plan(Scene { ..ride_at([(0, 1.4), (stop, 0), (start, 0), (7, 1.4)]), gaits: [gait] })
  expect land_in_order(planned, gait, 0, 7000)
}

test "a pronk squares up in its listed order, and a hoof that waited still has time to swing" {
  gait = Gait { ..samples.pronk(), footfalls: samples.pronk().footfalls.reversed() }
  planned = plan(Scene { ..samples.pronk_to_a_stop(), gaits: [gait] })
  expect land_in_order(planned, gait, 0, 12_000)
  expect planned.track(:left_hind).footing(4200) is :swinging(left, next)
    and (left.lifted, next.landed) == (4161, 4431)
}

test "a pronk that moves off half squared up isn't settled until the other pair has landed" {
  scene = ride_at([(0, 2), (2, 2), (3, 0), (4.2, 0), (5, 2), (9, 2)])
  planned = plan(Scene { ..scene, gaits: [samples.pronk()] })
  expect planned.spells[1].began == 4201
  expect planned.spells[1].settled == landings(planned, :right_fore, 4200, 9000)[0] + 1
}

// The left fore's last shifting step squares it up, so it sits out the landing that the others
// share.
test "a transition whose last step falls in a halt doesn't settle out of order" {
  scramble: List<Footfall> = [
    Footfall { hoof: :right_hind, lands: 0, down: 0.848 },
    Footfall { hoof: :right_fore, lands: 0, down: 0.05 },
    Footfall { hoof: :left_fore, lands: 0.265, down: 0.05 },
    Footfall { hoof: :left_hind, lands: 0.589, down: 0.05 },
  ]

  pronk = Hoof.all.map(hoof => Footfall { hoof, lands: 0, down: 0.05 })
  gaits: List<Gait> = [
    Gait { name: "pronk", from_speed: 0, footfalls: pronk },
    Gait { name: "scramble", from_speed: 0.42, footfalls: scramble },
  ]

  scene = ride_at([(0, 1.089), (0.812, 0), (0.813, 0), (1.043, 0.001), (1.552, 0), (5, 0)])
  check_rules(Scene {
    ..scene,
    body: Body { height: 0.5 },
    gaits,
    wobble: 0,
    transition_strides: 2,
  })
}

test "a horse at rest stands square, however briskly it then moves off" {
  at_rest = animation(ride_at([(0, 0), (3, 0)]))
  trotting_off = animation(ride_at([(0, 0), (2, 0), (3, 3.5)]))
  for hoof in Hoof.all { expect toes(trotting_off, hoof)[0] == toes(at_rest, hoof)[0] }
}

test "a standing horse that stopped from a trot is shifting to walk as it moves off" {
  picture = animation(ride_at([(0, 3.5), (2, 3.5), (3, 0), (8, 0), (9, 1.4), (20, 1.4)]))
  expect captions(picture)[2..]
    == [(3857, "standing"), (8001, "shifting to walk"), (10_522, "walk")]
  expect walking.contains(landing_order(picture, 10_521))
}

test "a standing horse whose legs are in the walk's rhythm moves straight off in it" {
  picture = animation(ride_at([(0, 0), (1, 0), (2, 1.4), (3, 0), (6, 0), (7, 1.4)]))
  expect captions(picture).map(((_, text)) => text).join(", ") == "standing, walk, standing, walk"
}

test "after a brisk start, the strides are as long as ever" {
  down =
    blocks(animation(starting(1.1, 1.8)), each(Hoof.all)).filter(((landed, _)) => landed >= 3000)
  expect down.size >= 4
  for i in 1..down.size { expect down[i].0 - down[i - 1].0 is 1012 | 1013 }
}

test "a gentle start isn't hurried" {
  picture = animation(starting(3, 1.5))
  expect Hoof.all.map(hoof => copy blocks(picture, hoof)[..4]) == [
    [(0, 1002), (1515, 2345), (2801, 3480), (3894, 4568)],
    [(0, 1339), (1852, 2651), (3077, 3752), (4166, 4840)],
    [(0, 1676), (2188, 2935), (3349, 4024), (4438, 5112)],
    [(0, 2013), (2507, 3208), (3621, 4296), (4710, 5384)],
  ]
}

test "a start that's too sudden for any stride is a gallop, with no slide or stretched leg" {
  scene = ride_at([(0, 0), (1, 0), (1.001, 32), (5, 32)])
  expect captions(animation(scene)).map(((_, text)) => text).join(", ")
    == "standing, shifting to gallop, gallop"
  check_hooves(scene)
}

// When the hooves that stood square first lift, if the horse begins to move off at 0.
fn first_lifts(plan: Plan) -> List<Int> {
  plan.tracks.map(track => {
    :planted(contact) = track.footing(0) else panic("the horse is standing")
    contact.lifted
  })
}

test "a horse that moves off hurries just enough to lift its last hoof as the reach runs out" {
  speed: Speed = each(1.4, 1.8)
  planned = plan(ride_at([(0, 0), (each(0.001, 0.1, 0.5), speed), (3, speed)]))
  last = first_lifts(planned)[3]
  expect planned.motion.place(last) <= 600_000 < planned.motion.place(last + 1)
}

test "a lurch that's over before a leg runs out of reach isn't hurried" {
  planned = plan(ride_at([(0, 0), (0.001, 1.8), (0.1, 1.8), (0.2, 0.2), (3, 0.2)]))
  expect first_lifts(planned) == [1, 295, 632, 969]
}

test "a start that only the quickest strides can keep up with still lifts each hoof in its turn" {
  scene = ride_at([(0, 0), (0.001, 0.001), (0.05, 0.001), (0.051, 32), (1, 32)])
  planned = plan(Scene { ..scene, gaits: [scene.gaits[0]] })

  // The right fore lifts after the left fore has landed again.
  expect first_lifts(planned)[3] > landings(planned, :left_fore, 0, 1000)[0]
}
