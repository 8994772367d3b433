// The whole picture as an SVG file, either animated or still.
import markup
import ./film { Frame }
import ./footfall_bar { Bar, width }
import ./planner { Plan }
import ./scene { Scene }
import ./stage
import ./timeline

fn document(field: Html, bar: Html) -> Text {
  height = stage.height + footfall_bar.height
  picture: Html = """
    <svg xmlns='http://www.w3.org/2000/svg' viewBox='0 0 {width} {height}' font-family='sans-serif'>
    <title>A horse changing gait</title>
    <clipPath id='frame'><rect width='{width}' height='{height}'/></clipPath>
    <g clip-path='url(#frame)'>
    {field}
    <g transform='translate(0 {stage.height})'>{bar}</g>
    </g>
    </svg>
    """

  picture.xml() + "\n"
}

pub fn draw(scene: Scene, plan: Plan) -> Text {
  document(stage.draw(scene, plan), Bar(scene, plan).draw())
}

// Passes `save` each frame and its still, one at a time.
pub fn draw_stills<E>(scene: Scene, plan: Plan, frames: [Frame], save: fn(Frame, Str) fails E) {
  captions = timeline.captions(scene, plan)
  bar = Bar(scene, plan)
  for frame in frames {
    caption = timeline.caption_at(captions, frame.time).text
    save(frame, document(stage.still(scene.body, plan, frame, caption), bar.still(frame.time)))
  }
}
