// The field that the horse runs in, seen by a camera that keeps pace with it.
import markup
import vectors { vec2 }
import ./carriage { heights }
import ./footfall_bar { width }
import ./frames
import ./horse_art
import ./limb { drawn }
import ./planner { Plan }
import ./scene { Scene }
import ./svg { Reel }

pub const height = 420
const ground = 380

pub fn draw(scene: Scene, plan: Plan) -> Html {
  body = scene.body
  reel = Reel(frames.key_times(plan))
  camera = reel.times.map(time => drawn(vec2(-heights(body, plan.motion.place(time)), 0.0)))
  zoom = (F64(ground - 20) / horse_art.standing_height(body) / 1000).to_fixed(4)
  world = reel.moving(camera, horse_art.draw(body, plan, reel))
  """
    <rect width='{width}' height='{height}' fill='#dcecf5'/>
    <g transform='translate({width / 2} {ground}) scale({zoom})'>{world}</g>
    """
}
