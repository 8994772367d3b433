// Animated pieces of SVG, in SMIL, which plays in a browser with no script.
import markup

pub data Point { x: Int, y: Int }

// Chromium cuts a longer translation down to this.
const max_length = 33_554_428

// The moments of an animation's key poses, in milliseconds. A player draws straight lines between
// their values, so what's equal in two poses stays exactly still between them.
pub type Reel { pub readonly times: List<Int>, duration: Int, key_times: Text }

pub fn Reel.new(take times: List<Int>) -> Reel {
  require times.size >= 2 and times[0] == 0

  duration = times[times.size - 1]
  places = "{duration}".size + 2  // enough for a hundredth of a millisecond
  key_times = times.map(time => (F64(time) / F64(duration)).to_fixed(places)).join(";")
  Reel { times, duration, key_times }
}

// A reel of one pose draws the same shapes, but nothing moves.
pub fn Reel.still(time: Int) -> Reel { Reel { times: [time], duration: 0, key_times: "" } }

pub fn Reel.is_still(self) -> Bool { @times.size == 1 }

// Html refuses any data in an animation's attributes, since they could set a link. This module only
// passes numbers and its own literals.
fn Reel.animation(self, element: Str, values: [Text]) -> Html {
  require values.size == @times.size

  if @is_still() { return "" }
  timing = "dur='{@duration}ms' repeatCount='indefinite' keyTimes='{@key_times}'"
  markup.any_html("<{element} {timing} values='{values.join(";")}'/>")
}

fn Point.pair(self) -> Text { "{@x},{@y}" }

// Each of these takes a value for each pose. The first is also drawn where nothing plays.
pub fn Reel.moving(self, points: [Point], content: Html) -> Html {
  // A movement that's too long is made in two halves, one inside the other.
  if points.any(point => point.x.abs() > max_length) {
    half = points.map(point => Point { x: point.x / 2, y: 0 })
    rest = points.map(point => Point { ..point, x: point.x - point.x / 2 })
    return @moving(half, @moving(rest, content))
  }

  values = points.map(point => point.pair())
  animation = @animation("animateTransform attributeName='transform' type='translate'", values)
  "<g transform='translate({values[0]})'>{animation}{content}</g>"
}

// The angles are in radians, counterclockwise.
pub fn Reel.turning(self, angles: [F64], content: Html) -> Html {
  values = angles.map(angle => (-angle.to_degrees()).to_fixed(1))
  animation = @animation("animateTransform attributeName='transform' type='rotate'", values)
  "<g transform='rotate({values[0]})'>{animation}{content}</g>"
}

// A shape that takes its fill and stroke from the group around it.
pub fn Reel.polygon(self, outlines: [List<Point>]) -> Html {
  values = outlines.map(outline => outline.map(point => point.pair()).join(" "))
  animation = @animation("animate attributeName='points'", values)
  "<polygon points='{values[0]}'>{animation}</polygon>"
}

// From `start` until just before `end`, in milliseconds.
pub data Span { start: Int, end: Int }

// Shows the content only during the spans, which are in order and inside the animation.
pub fn shown_during(spans: [Span], duration: Int, content: Html) -> Html {
  var times: List<Int> = [0], values: List<Text> = ["0"]
  for span in spans {
    for (time, value) in [(span.start, "1"), (span.end, "0")] {
      if times.last() == time { _ = values.pop() } else { times.push(time) }
      values.push(value)
    }
  }

  if times.last() != duration {
    times.push(duration)
    values.push("0")
  }

  animation = Reel(times).animation("animate attributeName='opacity' calcMode='discrete'", values)
  "<g opacity='{values[0]}'>{animation}{content}</g>"
}

// A Catmull-Rom spline through the points, as two handles and an end for each Bézier curve. The
// curves never leave the hull of these.
pub fn control_points(points: [Point]) -> List<Point> {
  var controls = List<Point>()
  for i, from in points {
    before = points[(i - 1).floor_mod(points.size)]
    to = points[(i + 1) % points.size]
    after = points[(i + 2) % points.size]
    out = Point { x: from.x + (to.x - before.x) / 6, y: from.y + (to.y - before.y) / 6 }
    back = Point { x: to.x - (after.x - from.x) / 6, y: to.y - (after.y - from.y) / 6 }
    controls.extend([out, back, to])
  }

  controls
}

// A still shape whose outline curves smoothly through the points.
pub fn blob(points: [Point]) -> Html {
  var path = "M{points[0].pair()}"
  for curve in control_points(points).chunks(3) {
    path.add("C{curve.map(point => point.pair()).join(" ")}")
  }

  "<path d='{path}Z'/>"
}

test "a movement loops through its poses" {
  points = [Point { x: 1, y: 2 }, Point { x: 1, y: 2 }, Point { x: -3, y: 4 }]
  expect Reel([0, 10, 30]).moving(points, "<circle r='1'></circle>").xml()
    == "<g transform='translate(1,2)'><animateTransform attributeName='transform' type='translate' "
      + "dur='30ms' repeatCount='indefinite' keyTimes='0.0000;0.3333;1.0000' "
      + "values='1,2;1,2;-3,4'/><circle r='1'></circle></g>"
}

test "spans that touch each other, or the start, leave no flicker" {
  spans = [Span { start: 0, end: 10 }, Span { start: 10, end: 20 }, Span { start: 30, end: 35 }]
  expect shown_during(spans, 40, "")
    .xml()
    .contains("keyTimes='0.0000;0.2500;0.5000;0.7500;0.8750;1.0000' values='1;1;0;1;0;0'")
}
