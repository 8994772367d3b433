// These read the finished SVG back, as a player would, and use nothing of the planner's.
import ./samples { Sketch, ride }
import ./scene { Footfall, Gait, Hoof, Number }

fn after(text: Str, mark: Str) -> Str {
  from text

  text.cut_text(mark).1 else panic("there's no {mark}")
}

// The first attribute of this name in the text.
fn attribute(text: Str, name: Str) -> Str { after(text, " {name}='").cut('\'').0 }

fn whole(text: Str, scale: Int) -> Int {
  number = text.to_float() else panic("{text} isn't a number")
  (number * F64(scale)).round().to_int() else panic("{text} is too large")
}

// The times from which and until which the footfall bar shows the hoof as down.
fn blocks(picture: Str, hoof: Hoof) -> List<(Int, Int)> {
  row = after(picture, "class='{hoof.name} row'").cut_text("</g>").0
  row.split_text("<rect").list()[1..].map(block => {
    start = whole(attribute(block, "x"), 5)
    (start, start + whole(attribute(block, "width"), 5))
  })
}

data Toe { time: Int, x: Int, y: Int }

fn toes(picture: Str, hoof: Hoof) -> List<Toe> {
  leg = after(picture, "class='{hoof.name} leg'")
  duration = whole(attribute(leg, "dur").trim_suffix("ms"), 1)
  times = attribute(leg, "keyTimes").split(';').list()
  values = attribute(leg, "values").split(';').list()
  expect times.size == values.size
  List.filled_by(times.size, i => Toe {
    time: whole(times[i], duration),
    x: whole(values[i].cut(',').0, 1),
    y: whole(after(values[i], ","), 1),
  })
}

fn check_hooves(scene: Scene) {
  picture = draw(scene)
  for hoof in Hoof.all {
    frames = toes(picture, hoof)
    down = blocks(picture, hoof)
    for i, (start, end) in down {
      planted = frames.filter(toe => start <= toe.time <= end)
      expect planted[0].time == start and planted[planted.size - 1].time == end
      expect planted.all(toe => toe.x == planted[0].x and toe.y == 0)

      (next_start, _) = down.get(i + 1) else continue
      expect end < next_start
      expect frames.any(toe => end < toe.time < next_start and toe.y < 0)
    }
  }
}

test "in the example, a hoof stays put while the bar shows it down, and is lifted between" {
  check_hooves(ride())
}

test "in any scene, a hoof stays put while the bar shows it down, and is lifted between" (
  sketch: Sketch,
) {
  for scene in sketch.scenes() { check_hooves(scene) }
}

// One leg's long step sets a quick tempo, while another takes a short one.
test "the briefest swings, in a large shift at the top speed, still leave the ground" {
  change = Number.units(each(100..140))
  racing = samples.ride_at([(0, 31.9), (change, 31.9), (change + 0.001, 32), (0.4, 32)])
  walk = racing.gaits[0].footfalls.map(footfall => Footfall { ..footfall, down: 0.95 })
  pronk = walk.map(footfall => Footfall { ..footfall, lands: 0 })
  gaits: List<Gait> = [
    Gait { name: "walk", from_speed: 0, footfalls: walk },
    Gait { name: "pronk", from_speed: 32, footfalls: pronk },
  ]

  check_hooves(Scene { ..racing, gaits, transition_strides: 2 })
}

// The scene's speed is 0 from `stop` until it ends, at 12 s.
fn check_stays_grounded(scene: Scene, stop: Int) {
  picture = draw(scene)
  down = Hoof.all.flat_map(hoof => blocks(picture, hoof))
  for time in stop..12_000 { expect down.any(((start, end)) => start <= time < end) }
  for (_, lift) in down {
    if stop <= lift < 12_000 { expect down.count(((start, end)) => start < lift < end) >= 2 }
  }

  expect down.count(((start, end)) => start <= stop + 3000 and end == 12_000) == 4
}

test "a horse that stops from a trot stays on the ground" {
  check_stays_grounded(samples.trot_to_a_stop(), 3000)
}

test "a horse that stops from a gallop stays on the ground" {
  check_stays_grounded(samples.gallop_to_a_stop(), 6000)
}

test "a horse that stops from a pronk squares up two hooves at a time" {
  check_stays_grounded(samples.pronk_to_a_stop(), 3000)
}

test "a horse at rest stands square, however briskly it then moves off" {
  at_rest = draw(samples.ride_at([(0, 0), (3, 0)]))
  trotting_off = draw(samples.ride_at([(0, 0), (2, 0), (3, 3.5)]))
  for hoof in Hoof.all { expect toes(trotting_off, hoof)[0] == toes(at_rest, hoof)[0] }
}
