// A contact sheet: one motionless SVG, with a panel for each frame.
import markup
import ./film { Frame }
import ./horse_art
import ./leg_art
import ./planner { Plan }
import ./scene { Body, Scene }
import ./scenery
import ./stage
import ./svg { Reel }
import ./timeline

const panels_a_row = 6

// These are in pixels. A panel's label is a strip below its picture.
const panel_width = 300
const gap = 8
const label_height = 26
const caption_left = 72
const caption_width = panel_width - caption_left - 8
const font_size = 14

// Room around the horse for its strokes and for rounding, in the drawing's units.
const border = 30

// What every panel shows of the drawing, measured from the ground below the horse's middle.
data Crop { left: Int, top: Int, right: Int, bottom: Int }

fn Crop.around(body: Body, plan: Plan, frames: [Frame]) -> Crop {
  // There's as much ground even if every hoof is in the air.
  var crop = Crop { left: 0, top: 0, right: 0, bottom: leg_art.hoof_radius + border }
  for point in frames.flat_map(frame => horse_art.hull(body, plan, frame.time)) {
    crop = Crop {
      left: min(crop.left, point.x - border),
      top: min(crop.top, point.y - border),
      right: max(crop.right, point.x + border),
      bottom: max(crop.bottom, point.y + border),
    }
  }

  crop
}

// These two are of the picture in a panel.
fn Crop.zoom(self) -> F64 { F64(panel_width) / F64(@right - @left) }

fn Crop.height(self) -> Int { ((@bottom - @top) * panel_width).ceil_div(@right - @left) }

// The font isn't known, so this allows for a wide one.
fn caption_size(caption: Str) -> F64 {
  ems = caption.char_list().sum(letter => {
    if letter is 'a'..='l' | 'n'..='v' | 'x'..='z' | '0'..='9' | ' ' { 0.65 } else { 1.1 }
  })

  min(F64(font_size), F64(caption_width) / ems)
}

fn panel(body: Body, plan: Plan, crop: Crop, frame: Frame, caption: Str) -> Html {
  foreground = stage.foreground(body, plan, Reel.still(frame.time), scenery.ground_strip)
  baseline = crop.height() + 18
  """
    <rect width='{panel_width}' height='{crop.height() + label_height}' fill='{stage.sky}'/>
    <g clip-path='url(#crop)'>
    <g transform='scale({crop.zoom().to_fixed(6)}) translate({-crop.left} {-crop.top})'>{foreground}</g>
    </g>
    <text x='8' y='{baseline}' font-size='{font_size}' font-weight='bold'>{frame.number}</text>
    <text x='{caption_left}' y='{baseline}' font-size='{caption_size(caption).to_fixed(2)}'>{caption}</text>
    """
}

pub fn draw(scene: Scene, plan: Plan, frames: [Frame]) -> Text {
  require frames.size > 0

  captions = timeline.captions(scene, plan)
  crop = Crop.around(scene.body, plan, frames)
  across = panel_width + gap
  down = crop.height() + label_height + gap

  var panels = List<Html>()
  for i, frame in frames {
    content = panel(scene.body, plan, crop, frame, timeline.caption_at(captions, frame.time).text)
    (x, y) = (gap + i % panels_a_row * across, gap + i / panels_a_row * down)
    panels.push(
      "<g class='frame-{frame.number} panel' transform='translate({x} {y})'>{content}</g>\n"
    )
  }

  width = gap + min(frames.size, panels_a_row) * across
  height = gap + frames.size.ceil_div(panels_a_row) * down
  sheet: Html = """
    <svg xmlns='http://www.w3.org/2000/svg' viewBox='0 0 {width} {height}' font-family='sans-serif'>
    <title>A horse changing gait, frame by frame</title>
    <clipPath id='crop'><rect width='{panel_width}' height='{crop.height()}'/></clipPath>
    {scenery.ground_pattern()}
    <rect width='{width}' height='{height}' fill='#fff'/>
    <g fill='{stage.ink}'>{panels}</g>
    </svg>
    """

  sheet.xml() + "\n"
}
