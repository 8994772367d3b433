// The chart that scrolls past a fixed playhead: the gaits, a row for each hoof, and the speed.
import markup
import ./planner { Plan }
import ./scene { Hoof, Scene }
import ./svg { Point, Reel, Span }
import ./timeline

pub const width = 960
pub const height = 220

const playhead = width / 2
const pixels_a_second = 200
const rows_top = 42
const row_height = 23
const speed_floor = 192
const speed_height = 38

type Pixels = Decimal(1)

pub table color(hoof: Hoof) -> Str {
  :left_hind  => "#4cc9b0"
  :left_fore  => "#6cb2ff"
  :right_hind => "#ffc94d"
  :right_fore => "#ff8a7a"
}

fn pixels(time: Int) -> Pixels { Pixels.units(time * pixels_a_second / 100) }

fn row_top(hoof: Hoof) -> Int { rows_top + Int(hoof) * row_height }

fn block(span: Span, top: Int) -> Html {
  length = pixels(span.end - span.start)
  "<rect x='{pixels(span.start).text()}' y='{top}' width='{length.text()}' height='17' rx='3'/>"
}

fn hoof_row(plan: Plan, hoof: Hoof) -> Html {
  blocks = timeline.stances(plan, hoof).map(span => block(span, row_top(hoof)))
  "<g class='{hoof.name} row' fill='{color(hoof)}'>{blocks}</g>\n"
}

// The next block is drawn over a label that's too long for its own.
fn gait_row(scene: Scene, plan: Plan) -> Html {
  labels: List<Html> = timeline.captions(scene, plan).map(caption => {
    fill = if caption.is_shifting { "#6b5490" } else { "#3d4a5c" }
    x = (pixels(caption.span.start) + 6).text()
    "<g fill='{fill}'>{block(caption.span, 14)}</g><text x='{x}' y='27'>{caption.text}</text>"
  })

  "<g fill='#f2f5f9'>{labels}</g>\n"
}

fn speed_graph(scene: Scene, plan: Plan) -> Html {
  top_speed = scene.speeds.map(point => point.speed.units).max() else panic("a schedule has points")
  var outline = "0,{speed_floor}", labels = List<Html>()
  var labeled: Int? = none
  for point in scene.speeds {
    x = pixels(point.time.units).text()
    y = speed_floor - if top_speed == 0 { 0 } else { point.speed.units * speed_height / top_speed }
    outline.add(" {x},{y}")

    // Labels that are any closer would overlap.
    if labeled is some(time) and point.time.units - time < 400 { continue }
    labeled = point.time.units
    speed = point.speed.text().without_trailing_zeros()
    labels.push("<text x='{x}' y='{y - 5}'>{speed} m/s</text>")
  }

  outline.add(" {pixels(plan.motion.duration).text()},{speed_floor}")
  "<polygon points='{outline}' fill='#33435a' stroke='#7d93b2'/><g text-anchor='middle'>{labels}</g>\n"
}

fn time_axis(plan: Plan) -> Html {
  ticks: List<Html> = List.filled_by(plan.motion.duration / 1000 + 1, second => {
    x = second * pixels_a_second
    "<path d='M{x} 36V197' stroke='#fff' opacity='.12'/><text x='{x}' y='210'>{second} s</text>"
  })

  "<g text-anchor='middle'>{ticks}</g>\n"
}

fn legend() -> Html {
  rows: List<Html> = Hoof.all.map(hoof => {
    "<text x='14' y='{row_top(hoof) + 13}' fill='{color(hoof)}'>{hoof.label}</text>"
  })

  """
    <rect width='100' height='{height}' fill='#161c25'/>
    <text x='14' y='27'>gait</text>{rows}<text x='14' y='180'>speed</text>
    """
}

pub fn draw(scene: Scene, plan: Plan) -> Html {
  duration = plan.motion.duration
  rows = Hoof.all.map(hoof => hoof_row(plan, hoof))
  chart: Html = "{speed_graph(scene, plan)}{time_axis(plan)}{gait_row(scene, plan)}{rows}"

  // A movement is in whole units, so it's made in tenths of a pixel.
  ends = [Point { x: 0, y: 0 }, Point { x: -pixels(duration).units, y: 0 }]
  scrolling = Reel([0, duration]).moving(ends, "<g transform='scale(10)'>{chart}</g>")
  """
    <g font-size='12' fill='#aab6c6'>
    <rect width='{width}' height='{height}' fill='#1e2631'/>
    <g transform='translate({playhead}) scale(.1)'>{scrolling}</g>
    <path d='M{playhead} 8V198' stroke='#fff' stroke-width='1.5'/>
    {legend()}
    </g>
    """
}
