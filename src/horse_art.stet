// Draws the horse, which faces right, so its left legs are the far ones.
import markup
import vectors { vec2 }
import ./carriage { Carriage, Vector, heading, heights, max_sink, pivot_height }
import ./leg_art
import ./limb { Limb, drawn }
import ./planner { Plan }
import ./scene { Body, Hoof }
import ./svg { Point, Reel, blob, control_points }

const coat = "#9a5a32"
const far_coat = "#673a20"
const hair = "#2e1f19"

const resting_neck_angle = 0.85

// The top of the ears when the horse stands, in heights, or a little more.
pub fn standing_height(body: Body) -> F64 {
  max(pivot_height + F64(body.neck) * resting_neck_angle.sin() + 0.45 * F64(body.head), 1.2)
}

// The points that a smooth shape goes through, stretched by `x` and `y`.
fn shape(points: [(F64, F64)], x: F64, y: F64) -> List<Point> {
  points.map(point => drawn(vec2(point.0 * x, point.1 * y)))
}

// The origin is halfway between the legs' pivots.
fn trunk(body: Body) -> List<Point> {
  withers = 1 - pivot_height
  belly = withers - F64(body.depth)
  outline = [
    (0.21, withers),
    (0.34, 0.12),
    (0.44, 0.01),
    (0.485, 0.38 * belly),
    (0.45, 0.76 * belly),
    (0.35, 0.97 * belly),
    (0.19, belly),
    (0.02, belly),
    (-0.13, 0.85 * belly),
    (-0.26, 0.62 * belly),
    (-0.41, 0.52 * belly),
    (-0.48, 0.14 * belly),
    (-0.47, 0.06),
    (-0.39, 0.13),
    (-0.26, 0.152),
    (-0.09, 0.115),
    (0.07, 0.112),
  ]

  shape(outline, F64(body.length), 1)
}

// The neck runs along x, from inside the shoulder to the poll.
fn neck(body: Body) -> List<Point> {
  outline = [
    (-0.1, 0.0),
    (-0.02, 0.16),
    (0.25, 0.145),
    (0.55, 0.125),
    (0.85, 0.085),
    (1.04, 0.025),
    (1.02, -0.06),
    (0.82, -0.085),
    (0.55, -0.1),
    (0.25, -0.15),
    (-0.02, -0.19),
  ]

  shape(outline, F64(body.neck), 1)
}

fn mane(body: Body) -> List<Point> {
  outline = [
    (0.06, 0.165),
    (0.1, 0.2),
    (0.24, 0.175),
    (0.27, 0.2),
    (0.42, 0.165),
    (0.45, 0.19),
    (0.6, 0.15),
    (0.63, 0.172),
    (0.76, 0.128),
    (0.8, 0.14),
    (1.02, 0.055),
    (0.98, 0.03),
    (0.8, 0.062),
    (0.55, 0.095),
    (0.28, 0.125),
  ]

  shape(outline, F64(body.neck), 1)
}

data Head {
  skull: List<Point>,
  far_ear: List<Point>,
  near_ear: List<Point>,
  blaze: List<Point>,
  dark: List<List<Point>>,
}

// The head runs along x, from the poll to the muzzle.
fn Head.new(body: Body) -> Head {
  size = F64(body.head)
  skull = [
    (-0.08, 0.02),
    (0.02, 0.13),
    (0.25, 0.15),
    (0.55, 0.105),
    (0.85, 0.06),
    (0.97, 0.0),
    (0.99, -0.1),
    (0.94, -0.155),
    (0.88, -0.2),
    (0.76, -0.185),
    (0.58, -0.22),
    (0.42, -0.32),
    (0.22, -0.34),
    (0.03, -0.22),
  ]
  far_ear = [(0.07, 0.1), (-0.03, 0.24), (-0.16, 0.33), (-0.12, 0.18), (-0.03, 0.07)]
  near_ear = [(0.03, 0.07), (-0.1, 0.2), (-0.25, 0.25), (-0.17, 0.11), (-0.04, 0.01)]
  forelock = [(-0.04, 0.1), (0.08, 0.19), (0.33, 0.15), (0.14, 0.1)]
  blaze = [(0.3, 0.145), (0.55, 0.107), (0.84, 0.064), (0.7, 0.05), (0.45, 0.085)]
  eye = [(0.26, 0.03), (0.31, 0.055), (0.36, 0.02), (0.31, -0.005)]
  nostril = [(0.85, -0.01), (0.91, 0.0), (0.93, -0.05), (0.88, -0.05)]
  mouth = [(0.78, -0.125), (0.88, -0.125), (0.96, -0.135), (0.88, -0.14)]
  Head {
    skull: shape(skull, size, size),
    far_ear: shape(far_ear, size, size),
    near_ear: shape(near_ear, size, size),
    blaze: shape(blaze, size, size),
    dark: [forelock, eye, nostril, mouth].map(part => shape(part, size, size)),
  }
}

fn Head.draw(self) -> Html {
  """
    <g fill='{far_coat}'>{blob(@far_ear)}</g>{blob(@skull)}
    <g fill='#f4ece0'>{blob(@blaze)}</g><g fill='{hair}'>{@dark.map(part => blob(part))}</g>
    {blob(@near_ear)}
    """
}

fn Head.hull(self) -> List<Point> {
  ([@skull, @far_ear, @near_ear, @blaze] + @dark).flat_map(part => control_points(part))
}

// The neck stretches out with speed, and nods as the forelegs take the weight.
fn neck_angle(body: Body, carried: Carriage) -> F64 {
  sunk = (pivot_height - carried.pivot(body, :left_fore).y) / max_sink
  resting_neck_angle - 0.33 * carried.vigor - 0.13 * sunk / (carried.vigor + 0.06)
}

// The head's angle is measured from the neck, and it mostly steadies itself against the nod.
fn head_angle(body: Body, carried: Carriage) -> F64 {
  -0.8 + 0.12 * carried.vigor - neck_angle(body, carried) - 0.5 * carried.pitch
}

fn placed(at: Vector, content: Html) -> Html {
  point = drawn(at)
  "<g transform='translate({point.x} {point.y})'>{content}</g>"
}

// Where the neck turns on the trunk, and the head on the neck.
fn neck_root(body: Body) -> Vector { vec2(0.35 * F64(body.length), 0.01) }

fn poll(body: Body) -> Vector { vec2(F64(body.neck) - 0.015, 0.005) }

fn forehand(body: Body, reel: Reel, carriages: [Carriage]) -> Html {
  nodding = reel.turning(carriages.map(carried => head_angle(body, carried)), Head(body).draw())
  head = placed(poll(body), nodding)
  parts: Html = "{blob(neck(body))}<g fill='{hair}'>{blob(mane(body))}</g>{head}"
  angles = carriages.map(carried => neck_angle(body, carried))
  placed(neck_root(body), reel.turning(angles, parts))
}

// The tail streams out with speed. Each link follows the hips a moment later than the one before,
// which sends a wave down it.
fn tail(body: Body, plan: Plan, time: Int, vigor: F64) -> List<Point> {
  var at = vec2(-0.44 * F64(body.length), 0.085), top = List<Point>(), bottom = List<Point>()
  for link, width in [0.016, 0.024, 0.038, 0.048, 0.052, 0.046, 0.03, 0.004] {
    hips = Carriage(body, plan, time - 45 * link).pivot(body, :left_hind).y
    wave = (pivot_height - hips - 0.04 * vigor) * min(F64(link), 4.0) * 2
    droop = min(0.55 + 0.42 * F64(link), 1.55) * (1 - 0.85 * vigor)
    along = -heading(droop - wave)
    top.push(drawn(at - along.perpendicular() * width))
    bottom.push(drawn(at + along.perpendicular() * width))
    at += along * 0.08
  }

  top + bottom.reversed()
}

// The drawing's x counts from `origin`, which is a place on the ground.
pub fn draw(body: Body, plan: Plan, reel: Reel, origin: Int) -> Html {
  carriages = reel.times.map(time => Carriage(body, plan, time))
  tails = List.filled_by(carriages.size, i => tail(body, plan, reel.times[i], carriages[i].vigor))
  middles = List.filled_by(carriages.size, i => {
    middle = drawn(vec2(heights(body, plan.motion.place(reel.times[i])), carriages[i].height))
    Point { ..middle, x: middle.x - origin }
  })

  parts: Html = """
    <g fill='{hair}' stroke='{hair}'>{reel.polygon(tails)}</g>
    <g stroke='none'>{blob(trunk(body))}{forehand(body, reel, carriages)}</g>
    """

  torso = reel.moving(middles, reel.turning(carriages.map(carried => carried.pitch), parts))
  far = [Hoof.left_hind, :left_fore].map(
    hoof => leg_art.draw(body, plan, hoof, reel, carriages, origin)
  )
  near = [Hoof.right_hind, :right_fore].map(
    hoof => leg_art.draw(body, plan, hoof, reel, carriages, origin)
  )
  """
    <g stroke-width='12' stroke-linejoin='round'>
    <g fill='{far_coat}' stroke='{far_coat}'>{far}</g>
    <g fill='{coat}' stroke='{coat}'>{torso}{near}</g>
    </g>
    """
}

// The points of a part, once it's turned by `angle` and put `at` a place in the part that holds it.
fn attached(points: [Point], angle: F64, at: Vector) -> List<Point> {
  points.map(
    point => drawn((vec2(F64(point.x), F64(-point.y)) / 1000.0).rotate(heading(angle)) + at)
  )
}

// Points whose hull holds the whole horse at this time, but for its strokes and a few units of
// rounding. They're measured from the ground below its middle.
pub fn hull(body: Body, plan: Plan, time: Int) -> List<Point> {
  carried = Carriage(body, plan, time)
  head = attached(Head(body).hull(), head_angle(body, carried), poll(body))
  crest = control_points(neck(body)) + control_points(mane(body))
  front = attached(crest + head, neck_angle(body, carried), neck_root(body))
  torso = control_points(trunk(body)) + front + tail(body, plan, time, carried.vigor)

  middle = drawn(vec2(heights(body, plan.motion.place(time)), 0.0))
  legs = Hoof.all.flat_map(hoof => {
    leg_art.hull(body, hoof, Limb(body, hoof, plan.track(hoof), plan.motion, carried, time))
  })

  attached(torso, carried.pitch, vec2(0.0, carried.height))
    + legs.map(point => Point { ..point, x: point.x - middle.x })
}
