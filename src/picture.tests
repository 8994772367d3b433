// These read the finished animation back, as a player would, and check that it's drawn truly.
import vectors { vec2 }
import ./drawing { animation, blocks, captions, ground, horn, on_ground, origin }
import ./player { Player, after, attribute, whole }
import ./samples { Sketch, ride }
import ./scene { Footfall, Gait, Hoof, Number }
import ./scenery
import ./svg { Point, Reel }
import ./timeline

pub data Toe { time: Int, x: Int, y: Int }

pub fn toes(picture: Str, hoof: Hoof) -> List<Toe> {
  leg = after(picture, "class='{hoof.name} leg'")
  duration = whole(attribute(leg, "dur").trim_suffix("ms"), 1)
  times = attribute(leg, "keyTimes").split(';').list()
  values = attribute(leg, "values").split(';').list()
  expect times.size == values.size
  List.filled_by(times.size, i => Toe {
    time: whole(times[i], duration),
    x: whole(values[i].cut(',').0, 1),
    y: whole(after(values[i], ","), 1),
  })
}

// The tip of the hoof that's drawn stays on one point of the ground that's drawn, between poses
// too.
fn check_grip(player: Player, hoof: Hoof, down: [(Int, Int)]) {
  pebbles = ground(player)
  toe = horn(player, hoof)
  for (start, end) in down {
    print = on_ground(player, pebbles, toe, start)
    expect print.y.abs() < 1e-6
    for time in reverse start + 1..=end by 37 {
      expect (on_ground(player, pebbles, toe, time) - print).length() < 1e-6
    }
  }
}

// The light is below its own hoof, in its row's color, for exactly the times in that row.
fn check_light(player: Player, hoof: Hoof, down: [(Int, Int)]) {
  light = player.first("class='{hoof.name} leg'", "ellipse")
  toe = horn(player, hoof)
  expect player.showings(light) == down
  expect player.fill(light) == player.fill(player.first("font-size='12'", ">{hoof.label}"))
  for (start, _) in down {
    apart = player.on_screen(light, origin, start) - player.on_screen(toe, origin, start)
    expect apart.length() < 1e-6
  }
}

// A block reaches the playhead as its hoof lands, and leaves it as the hoof lifts. It's on the line
// that has the hoof's name, and in that name's color.
fn check_row(player: Player, hoof: Hoof, down: [(Int, Int)]) {
  line = player.first("font-size='12'", "path d='M480 8V")
  name = player.first("font-size='12'", ">{hoof.label}")
  for i, block in player.all("class='{hoof.name} row'", "rect") {
    (start, end) = down[i]
    playhead = player.on_screen(line, vec2(480.0, 0.0), start).x
    baseline = player.on_screen(name, vec2(0.0, player.measure(name, "y")), start).y
    (top_left, _) = player.corners(block, start)
    (_, bottom_right) = player.corners(block, end)
    expect top_left.x.is_near(playhead, 1e-6) and bottom_right.x.is_near(playhead, 1e-6)
    expect top_left.y < baseline < bottom_right.y
    expect player.fill(block) == player.fill(name)
  }
}

// The top of the leg is on its own end of the trunk, as its hoof lands and lifts and in mid-swing.
// A hind leg's flesh ends a little above its hip.
fn check_joined(scene: Scene, player: Player, hoof: Hoof, down: [(Int, Int)]) {
  trunk = player.first("g stroke='none'>", "path")
  flesh = player.first("class='{hoof.name} leg'", "polygon")
  zoom = (player.on_screen(trunk, vec2(1.0, 0.0), 0) - player.on_screen(trunk, origin, 0)).length()
  pivot = vec2(F64(scene.body.length) * if hoof.is_fore { 310.0 } else { -310.0 }, 0.0)
  rise = vec2(0.0, if hoof.is_fore { 0.0 } else { -60.0 })
  for i, (start, end) in down {
    for time in [start, end, (end + (down.get(i + 1)?.0 else end)) / 2] {
      outline = player.outline(flesh, time)
      top = (outline[outline.size / 2 - 1] + outline[outline.size / 2]) / 2.0

      // The toe, the outline, the trunk and its pitch are each rounded.
      expect ((top - player.on_screen(trunk, pivot, time)) / zoom - rise).length() < 3
    }
  }
}

// The meters that the schedule has covered by this time, as the area under its graph.
fn scheduled_distance(scene: Scene, time: Int) -> F64 {
  var meters = 0.0
  for i in 1..scene.speeds.size {
    (from, to) = (scene.speeds[i - 1], scene.speeds[i])
    lasts = F64(to.time - from.time)
    seconds = (F64(time) / 1000 - F64(from.time)).clamp(0, lasts)
    meters += seconds * (F64(from.speed) + F64(to.speed - from.speed) * seconds / lasts / 2)
  }

  meters
}

// At each of these key poses, the ground fills the picture's width and has passed by as far as the
// schedule says, and the horse is in the middle.
fn check_camera(scene: Scene, player: Player, times: [Int]) {
  pebbles = ground(player)
  trunk = player.first("g stroke='none'>", "path")
  start = on_ground(player, pebbles, trunk, 0)
  height = F64(scene.body.height)
  top_speed = F64(scene.speeds.map(point => point.speed).max() else panic("there are points"))
  for time in times {
    (left, right) = player.path_corners(pebbles, time)
    expect left.x <= 0 and right.x >= 960
    expect player.on_screen(trunk, origin, time).x.is_near(480, 1e-6)

    // Speeds are whole mm/s, that hold for a millisecond, and both places are rounded.
    slack = (F64(time) / 1000 + top_speed / 2 + height) / 1000
    meters = (on_ground(player, pebbles, trunk, time) - start).x * height / 1000
    expect (meters - scheduled_distance(scene, time)).abs() <= slack
  }
}

pub fn check_hooves(scene: Scene) {
  picture = animation(scene)
  player = Player(picture)
  for hoof in Hoof.all {
    posed = toes(picture, hoof)
    down = blocks(picture, hoof)
    check_grip(player, hoof, down)
    check_light(player, hoof, down)
    check_row(player, hoof, down)
    check_joined(scene, player, hoof, down)
    check_camera(scene, player, down.map(((_, end)) => end))
    for i, (start, end) in down {
      planted = posed.filter(toe => start <= toe.time <= end)
      expect planted[0].time == start and planted[planted.size - 1].time == end
      expect planted.all(toe => toe.x == planted[0].x and toe.y == 0)

      (next_start, _) = down.get(i + 1) else continue
      expect end < next_start
      expect posed.any(toe => end < toe.time < next_start and toe.y < 0)
    }
  }
}

test "in the example, a hoof stays put while the bar shows it down, and is lifted between" {
  check_hooves(ride())
}

test "in any scene, a hoof stays put while the bar shows it down, and is lifted between" (
  sketch: Sketch,
) {
  for scene in sketch.scenes() { check_hooves(scene) }
}

test "a horse that keeps stopping and starting is drawn with its hooves staying put" (seed: u64) {
  check_hooves(samples.stop_and_go(seed))
}

// An hour at the top speed, and the margin before it, come to a little under this.
type Heights = Int where 0 <= it <= 72_200
type Thousandths = Int where 0 <= it < 1000

test "however far the camera has gone, the scenery is there, and a hoof is on its print" (
  heights: Heights,
  rest: Thousandths,
) {
  far = each(heights, 72_200 - heights) * 1000 + rest
  reel = Reel([0, 10])
  hoof = reel.moving([Point { x: 0, y: 0 }, Point { x: far + 7, y: -5 }], "<circle r='1'></circle>")
  layers: Html = "{scenery.hills(far)}{scenery.fence(far)}{scenery.ground(far)}{hoof}"
  camera = reel.moving([Point { x: 0, y: 0 }, Point { x: -far, y: 0 }], layers)
  player = Player("<svg>{camera.xml()}</svg>")
  circle = player.first("svg", "circle")
  expect player.on_screen(circle, origin, 5) == vec2(3.5, -2.5)
  expect player.on_screen(circle, origin, 10) == vec2(7.0, -5.0)
  for layer in ["hills", "fence", "ground"] {
    (left, right) = player.path_corners(player.first("url(#{layer})", "path"), 10)
    expect left.x == F64(-far - 3000) and right.x == 3000
  }
}

// One leg's long step sets a quick tempo, while another takes a short one.
test "the briefest swings, in a large shift at the top speed, still leave the ground" {
  change = Number.units(each(100..140))
  racing = samples.ride_at([(0, 31.9), (change, 31.9), (change + 0.001, 32), (0.4, 32)])
  walk = racing.gaits[0].footfalls.map(footfall => Footfall { ..footfall, down: 0.95 })
  pronk = walk.map(footfall => Footfall { ..footfall, lands: 0 })
  gaits: List<Gait> = [
    Gait { name: "walk", from_speed: 0, footfalls: walk },
    Gait { name: "pronk", from_speed: 32, footfalls: pronk },
  ]

  check_hooves(Scene { ..racing, gaits, transition_strides: 2 })
}

// The proofs stop at the plan's tracks and captions, so those have to be just what's drawn.
fn check_shows_plan(scene: Scene) {
  picture = animation(scene)
  plan = planner.plan(scene)
  duration = plan.motion.duration
  for hoof in Hoof.all {
    seen = plan.track(hoof).contacts.filter(it => it.lifted > 0 and it.landed < duration)
    expect blocks(picture, hoof) == seen.map(it => (max(it.landed, 0), min(it.lifted, duration)))
  }

  planned = timeline.captions(scene, plan)
  expect captions(picture) == planned.map(caption => (caption.span.start, caption.text))

  // A caption also goes out on time, so the stage never shows two at once.
  player = Player(picture)
  shown = player.all("font-size='24'", "text").flat_map(line => player.showings(line))
  expect shown.sorted() == planned.map(caption => (caption.span.start, caption.span.end))
}

test "the example shows its plan's footfalls and captions" { check_shows_plan(ride()) }

test "any scene shows its plan's footfalls and captions" (sketch: Sketch) {
  for scene in sketch.scenes() { check_shows_plan(scene) }
}
