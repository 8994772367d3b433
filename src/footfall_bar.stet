// The chart that scrolls past a fixed playhead: the gaits, a row for each hoof, and the speed.
import markup
import ./planner { Plan }
import ./scene { Hoof, Scene, Speed }
import ./svg { Point, Reel, Span }
import ./timeline { Caption }

pub const width = 960
pub const height = 220

const playhead = width / 2
const pixels_a_second = 200
const rows_top = 42
const row_height = 23
const speed_floor = 192
const speed_height = 38
const legend_width = 100

// A centered label reaches less far than this to either side.
const overhang = 40

type Pixels = Decimal(1)

// A label is no wider than this for each of its bytes.
const widest_byte: Pixels = 13

pub table color(hoof: Hoof) -> Str {
  :left_hind  => "#4cc9b0"
  :left_fore  => "#6cb2ff"
  :right_hind => "#ffc94d"
  :right_fore => "#ff8a7a"
}

fn pixels(time: Int) -> Pixels { Pixels.units(time * pixels_a_second / 100) }

fn row_top(hoof: Hoof) -> Int { rows_top + Int(hoof) * row_height }

// A point of the speed graph.
data Mark { time: Int, y: Int, speed: Speed, is_labeled: Bool }

// All that the bar shows of a ride. Each list is in time order, and the stances are in Hoof's.
pub type Bar {
  duration: Int,
  stances: List<List<Span>>,
  captions: List<Caption>,
  marks: List<Mark>,
}

fn marks(scene: Scene) -> List<Mark> {
  top_speed = scene.speeds.map(point => point.speed.units).max() else panic("a schedule has points")
  var found = List<Mark>()
  var labeled: Int? = none
  for point in scene.speeds {
    time = point.time.units
    y = speed_floor - if top_speed == 0 { 0 } else { point.speed.units * speed_height / top_speed }

    // Labels that are any closer would overlap.
    is_labeled = not (labeled is some(earlier) and time - earlier < 400)
    if is_labeled { labeled = time }
    found.push(Mark { time, y, speed: point.speed, is_labeled })
  }

  found
}

pub fn Bar.new(scene: Scene, plan: Plan) -> Bar {
  Bar {
    duration: plan.motion.duration,
    stances: Hoof.all.map(hoof => timeline.stances(plan, hoof)),
    captions: timeline.captions(scene, plan),
    marks: marks(scene),
  }
}

// The part of the ride that's drawn, and the time that's at x = 0.
data View { start: Int, end: Int, origin: Int }

fn View.x(self, time: Int) -> Text { pixels(time - @origin).text() }

fn View.overlapping<T>(self, items: [T], span: fn(T) -> Span) -> [T] {
  from items

  first = items.partition_point(item => span(item).end <= @start)
  items[first..items.partition_point(item => span(item).start < @end)]
}

fn View.block(self, span: Span, top: Int) -> Html {
  start = max(span.start, @start)
  length = pixels(min(span.end, @end) - start)
  "<rect x='{@x(start)}' y='{top}' width='{length.text()}' height='17' rx='3'/>"
}

fn Bar.hoof_row(self, view: View, hoof: Hoof) -> Html {
  stances = view.overlapping(@stances[Int(hoof)], span => span)
  blocks = stances.map(span => view.block(span, row_top(hoof)))
  "<g class='{hoof.name} row' fill='{color(hoof)}'>{blocks}</g>\n"
}

// A label stays at the start of its block, so it can scroll out of view long before the block does.
fn gait_label(view: View, caption: Caption) -> Html {
  x = pixels(caption.span.start - view.origin) + 6
  if x + widest_byte * caption.text.size < pixels(view.start - view.origin) { return "" }
  "<text x='{x.text()}' y='27'>{caption.text}</text>"
}

// The next block is drawn over a label that's too long for its own.
fn Bar.gait_row(self, view: View) -> Html {
  labels: List<Html> = view.overlapping(@captions, caption => caption.span).map(caption => {
    fill = if caption.is_shifting { "#6b5490" } else { "#3d4a5c" }
    "<g fill='{fill}'>{view.block(caption.span, 14)}</g>{gait_label(view, caption)}"
  })

  "<g fill='#f2f5f9'>{labels}</g>\n"
}

// Where the graph is at this time, which is between the two marks.
fn crossing(view: View, from: Mark, to: Mark, time: Int) -> Text {
  y = F64(from.y) + F64((to.y - from.y) * (time - from.time)) / F64(to.time - from.time)
  " {view.x(time)},{y.to_fixed(2)}"
}

fn Bar.speed_graph(self, view: View) -> Html {
  first = @marks.partition_point(mark => mark.time < view.start)
  next = @marks.partition_point(mark => mark.time <= view.end)
  var outline = "{view.x(view.start).without_trailing_zeros()},{speed_floor}", labels = List<Html>()
  if first > 0 {
    outline.add(crossing(view, @marks[first - 1], @marks[first], view.start))
  }

  for mark in @marks[first..next] {
    x = view.x(mark.time)
    outline.add(" {x},{mark.y}")
    speed = mark.speed.text().without_trailing_zeros()
    if mark.is_labeled {
      labels.push("<text x='{x}' y='{mark.y - 5}'>{speed} m/s</text>")
    }
  }

  if next < @marks.size {
    outline.add(crossing(view, @marks[next - 1], @marks[next], view.end))
  }

  outline.add(" {view.x(view.end)},{speed_floor}")
  "<polygon points='{outline}' fill='#33435a' stroke='#7d93b2'/><g text-anchor='middle'>{labels}</g>\n"
}

fn time_axis(view: View) -> Html {
  var seconds = List<Html>()
  for second in view.start.ceil_div(1000)..=view.end / 1000 {
    x = view.x(second * 1000).without_trailing_zeros()
    seconds.push(
      "<path d='M{x} 36V197' stroke='#fff' opacity='.12'/><text x='{x}' y='210'>{second} s</text>"
    )
  }

  "<g text-anchor='middle'>{seconds}</g>\n"
}

fn legend() -> Html {
  rows: List<Html> = Hoof.all.map(hoof => {
    "<text x='14' y='{row_top(hoof) + 13}' fill='{color(hoof)}'>{hoof.label}</text>"
  })

  """
    <rect width='{legend_width}' height='{height}' fill='#161c25'/>
    <text x='14' y='27'>gait</text>{rows}<text x='14' y='180'>speed</text>
    """
}

fn Bar.chart(self, view: View) -> Html {
  rows = Hoof.all.map(hoof => @hoof_row(view, hoof))
  "{@speed_graph(view)}{time_axis(view)}{@gait_row(view)}{rows}"
}

fn framed(chart: Html) -> Html {
  """
    <g font-size='12' fill='#aab6c6'>
    <rect width='{width}' height='{height}' fill='#1e2631'/>
    {chart}
    <path d='M{playhead} 8V198' stroke='#fff' stroke-width='1.5'/>
    {legend()}
    </g>
    """
}

pub fn Bar.draw(self) -> Html {
  chart = @chart(View { start: 0, end: @duration, origin: 0 })

  // A movement is in whole units, so it's made in tenths of a pixel.
  ends = [Point { x: 0, y: 0 }, Point { x: -pixels(@duration).units, y: 0 }]
  scrolling = Reel([0, @duration]).moving(ends, "<g transform='scale(10)'>{chart}</g>")
  framed("<g transform='translate({playhead}) scale(.1)'>{scrolling}</g>")
}

// This has only what's in view, and takes no longer for a longer ride.
pub fn Bar.still(self, time: Int) -> Html {
  before = (playhead - legend_width + overhang) * 1000 / pixels_a_second
  after = (width - playhead + overhang) * 1000 / pixels_a_second
  view = View { start: max(time - before, 0), end: min(time + after, @duration), origin: time }
  framed("<g transform='translate({playhead})'>{@chart(view)}</g>")
}
