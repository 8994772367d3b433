// The field that the horse runs in, seen by a camera that keeps pace with it.
import markup
import vectors { vec2 }
import ./carriage { heights }
import ./film { Frame }
import ./footfall_bar { width }
import ./poses
import ./horse_art
import ./limb { drawn }
import ./planner { Plan }
import ./scene { Body, Scene }
import ./scenery
import ./svg { Point, Reel }
import ./timeline

pub const height = 420
const ground = 380

pub const sky = "#e3f0f7"
pub const ink = "#33435a"

// How far the camera has moved on at each pose, for a layer that passes `slowness` times slower
// than the ground.
fn pan(body: Body, plan: Plan, reel: Reel, slowness: Int) -> List<Point> {
  reel.times.map(time => drawn(vec2(-heights(body, plan.motion.place(time) / slowness), 0.0)))
}

// `layer` is given the place that its x counts from, and the distance that the camera covers from
// there. A still leaves out the whole periods that have gone by, since a renderer would round a far
// hoof and its ground differently.
fn panned(
  body: Body,
  plan: Plan,
  reel: Reel,
  slowness: Int,
  period: Int,
  layer: fn(Int, Int) -> Html,
) -> Html {
  camera = pan(body, plan, reel, slowness)
  covered = -camera[camera.size - 1].x
  origin = if reel.is_still() { covered - covered % period } else { 0 }
  reel.moving(camera.map(at => Point { ..at, x: at.x + origin }), layer(origin, covered - origin))
}

fn caption_line(text: Str) -> Html { "<text x='24' y='44'>{text}</text>" }

fn captions(scene: Scene, plan: Plan) -> List<Html> {
  var lines = List<Html>()
  for text, alike in timeline.captions(scene, plan).group_by(caption => caption.text) {
    line = caption_line(text)
    lines.push(svg.shown_during(alike.map(caption => caption.span), plan.motion.duration, line))
  }

  lines
}

// The horse and the ground share one movement, so the camera can't slide a hoof either.
pub fn foreground(body: Body, plan: Plan, reel: Reel, pebbles: fn(Int) -> Html) -> Html {
  panned(body, plan, reel, 1, scenery.ground_period, (origin, length) => {
    "{pebbles(length)}{horse_art.draw(body, plan, reel, origin)}"
  })
}

fn field(body: Body, plan: Plan, reel: Reel, labels: [Html]) -> Html {
  hills = panned(body, plan, reel, 12, scenery.hills_period, (_, length) => scenery.hills(length))
  fence = panned(body, plan, reel, 2, scenery.fence_period, (_, length) => scenery.fence(length))
  near = foreground(body, plan, reel, scenery.ground)
  zoom = (F64(ground - 30) / horse_art.standing_height(body) / 1000).to_fixed(4)
  """
    <rect width='{width}' height='{height}' fill='{sky}'/>
    <g transform='translate({width / 2} {ground}) scale({zoom})'>{hills}{fence}{near}</g>
    <g font-size='24' fill='{ink}'>{labels}</g>
    """
}

pub fn draw(scene: Scene, plan: Plan) -> Html {
  field(scene.body, plan, Reel(poses.key_times(plan)), captions(scene, plan))
}

// The number goes below the caption, which may be of any length.
pub fn still(body: Body, plan: Plan, frame: Frame, caption: Str) -> Html {
  number: Html = "<text x='24' y='72' font-size='18'>{frame.number}</text>"
  field(body, plan, Reel.still(frame.time), [caption_line(caption), number])
}
