// The field that the horse runs in, seen by a camera that keeps pace with it.
import markup
import vectors { vec2 }
import ./carriage { heights }
import ./footfall_bar { width }
import ./frames
import ./horse_art
import ./limb { drawn }
import ./planner { Plan }
import ./scene { Body, Scene }
import ./scenery
import ./svg { Point, Reel }
import ./timeline

pub const height = 420
const ground = 380

// How far the camera has moved on at each frame, for a layer that passes `slowness` times slower
// than the ground.
fn pan(body: Body, plan: Plan, reel: Reel, slowness: Int) -> List<Point> {
  reel.times.map(time => drawn(vec2(-heights(body, plan.motion.place(time) / slowness), 0.0)))
}

// `layer` is given the distance that the camera covers.
fn panned(body: Body, plan: Plan, reel: Reel, slowness: Int, layer: fn(Int) -> Html) -> Html {
  camera = pan(body, plan, reel, slowness)
  reel.moving(camera, layer(-camera[camera.size - 1].x))
}

fn captions(scene: Scene, plan: Plan) -> List<Html> {
  var lines = List<Html>()
  for text, alike in timeline.captions(scene, plan).group_by(caption => caption.text) {
    line: Html = "<text x='24' y='44'>{text}</text>"
    lines.push(svg.shown_during(alike.map(caption => caption.span), plan.motion.duration, line))
  }

  lines
}

pub fn draw(scene: Scene, plan: Plan) -> Html {
  body = scene.body
  reel = Reel(frames.key_times(plan))
  hills = panned(body, plan, reel, 12, scenery.hills)
  fence = panned(body, plan, reel, 2, scenery.fence)

  // The horse and the ground share one movement, so the camera can't slide a hoof either.
  horse = horse_art.draw(body, plan, reel)
  foreground = panned(body, plan, reel, 1, length => "{scenery.ground(length)}{horse}")
  zoom = (F64(ground - 30) / horse_art.standing_height(body) / 1000).to_fixed(4)
  """
    <rect width='{width}' height='{height}' fill='#e3f0f7'/>
    <g transform='translate({width / 2} {ground}) scale({zoom})'>{hills}{fence}{foreground}</g>
    <g font-size='24' fill='#33435a'>{captions(scene, plan)}</g>
    """
}
