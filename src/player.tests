// Plays a finished SVG as a browser would, so that tests can ask where a thing is on the screen. It
// uses nothing of the program's, and panics at any kind of movement that it doesn't follow.
import vectors { Vec2, vec2 }

pub type Position = Vec2<F64>

pub fn after(text: Str, mark: Str) -> Str {
  from text

  text.cut_text(mark).1 else panic("there's no {mark}")
}

// The first attribute of this name in the text.
pub fn attribute(text: Str, name: Str) -> Str { after(text, " {name}='").cut('\'').0 }

fn number(text: Str) -> F64 { text.to_float() else panic("{text} isn't a number") }

// Chromium cuts a length or a movement that's any longer, but takes a path's data whole.
fn length(text: Str) -> F64 { number(text).clamp(-33_554_428, 33_554_428) }

fn numbers(text: Str) -> List<F64> { text.replace(",", " ").words().map(length) }

pub fn whole(text: Str, scale: Int) -> Int {
  (number(text) * F64(scale)).round().to_int() else panic("{text} is too large")
}

// Some numbers at each of the times, in milliseconds.
data Keys { times: List<Int>, values: List<List<F64>> }

fn Keys.new(tag: Str, duration: Int) -> Keys {
  expect attribute(tag, "dur") == "{duration}ms" and attribute(tag, "repeatCount") == "indefinite"
  expect tag.contains(" calcMode='discrete'") == tag.contains("'opacity'")
  expect not tag.contains(" begin=") and not tag.contains(" additive=")

  times = attribute(tag, "keyTimes").split(';').map(share => whole(share, duration))
  values = attribute(tag, "values").split(';').map(numbers)
  expect times.size == values.size and times.is_sorted()
  expect times.first() == 0 and times.last() == duration
  Keys { times, values }
}

fn Keys.fixed(value: List<F64>, duration: Int) -> Keys {
  Keys { times: [0, duration], values: [value, value] }
}

fn Keys.at(self, time: Int) -> List<F64> {
  i = @times.partition_point(start => start <= time) - 1
  if @times[i] == time { return @values[i] }
  done = F64(time - @times[i]) / F64(@times[i + 1] - @times[i])
  List.filled_by(@values[i].size, n => {
    @values[i][n] + (@values[i + 1][n] - @values[i][n]) * done
  })
}

// One step of a transform, such as a translation, which may stand still.
data Move { kind: Text, keys: Keys }

fn Move.apply(self, point: Position, time: Int) -> Position {
  match (@kind[..], @keys.at(time)[..]) {
    ("translate", [x]) => point + vec2(x, 0.0)
    ("translate", [x, y]) => point + vec2(x, y)
    ("scale", [factor]) => point * factor
    ("rotate", [angle]) => point.rotate(vec2(angle.to_radians().cos(), angle.to_radians().sin()))
    else => panic("the player doesn't know this {@kind}")
  }
}

fn still_moves(tag: Str, duration: Int) -> List<Move> {
  expect not tag.contains("Transform='") and not tag.contains(" style='")

  if not tag.contains(" transform='") { return [] }
  attribute(tag, "transform").trim_suffix(")").split(')').map(step => {
    Move { kind: step.cut('(').0.trim(), keys: Keys.fixed(numbers(after(step, "(")), duration) }
  })
}

// `source` is its opening tag and the text after that.
data Element {
  source: Text,
  parent: Int?,
  moves: List<Move>,
  opacity: Keys? = none,
  points: Keys? = none,
}

// An element is named by its place in the file.
pub type Player { pub readonly duration: Int, elements: List<Element> }

// A motionless picture is the same at any time.
pub fn Player.new(picture: Str) -> Player {
  is_still = not picture.contains("<animate")
  duration = if is_still {
    3_600_000
  } else {
    whole(attribute(picture, "dur").trim_suffix("ms"), 1)
  }

  var elements = List<Element>(), open = List<Int>()
  for source in picture.split('<').list()[1..] {
    if source.starts_with("/") {
      _ = open.pop()
    } else if source.starts_with("animate") {
      edit parent = elements[open[open.size - 1]]
      match attribute(source, "attributeName") {
        "transform" => {
          parent.moves = [Move { kind: attribute(source, "type"), keys: Keys(source, duration) }]
        }
        "opacity" => parent.opacity = Keys(source, duration)
        "points" => parent.points = Keys(source, duration)
        else => panic("the player doesn't know this animation")
      }
    } else {
      elements.push(Element { source, parent: open.last(), moves: still_moves(source, duration) })
      if not source.contains("/>") { open.push(elements.size - 1) }
    }
  }

  expect open.is_empty()
  Player { duration, elements }
}

// The element, and then each group that it's in.
fn Player.lineage(self, element: Int) -> List<Int> {
  var found: List<Int> = [element]
  while @elements[found[found.size - 1]].parent is some(parent) { found.push(parent) }
  found
}

// The elements whose source has the mark, inside the first group whose source has `group`.
pub fn Player.all(self, group: Str, mark: Str) -> List<Int> {
  top = @elements.find_where(it => it.source.contains(group)) else panic("there's no {group}")
  var found = List<Int>()
  for i in top + 1..@elements.size {
    if not @lineage(i).has(top) { break }
    if @elements[i].source.contains(mark) { found.push(i) }
  }

  found
}

pub fn Player.first(self, group: Str, mark: Str) -> Int {
  @all(group, mark).first() else panic("there's no {mark} in {group}")
}

// The element's own fill, or else that of the nearest group that has one.
pub fn Player.fill(self, element: Int) -> Text {
  sources = @lineage(element).map(i => @elements[i].source)
  attribute(sources.first_where(it => it.contains(" fill=")) else panic("there's no fill"), "fill")
}

// The times from which and until which an element that blinks can be seen.
pub fn Player.showings(self, element: Int) -> List<(Int, Int)> {
  [opacity] = @lineage(element).filter_map(i => @elements[i].opacity) else {
    panic("one group makes an element blink")
  }

  var found = List<(Int, Int)>()
  for i in 1..opacity.times.size {
    if opacity.values[i - 1] != [0.0] { found.push((opacity.times[i - 1], opacity.times[i])) }
  }

  found
}

pub fn Player.text(self, element: Int) -> Text { after(@elements[element].source, ">") }

pub fn Player.measure(self, element: Int, name: Str) -> F64 {
  length(attribute(@elements[element].source, name))
}

// Where a point of the element's own drawing is on the screen.
pub fn Player.on_screen(self, element: Int, point: Position, time: Int) -> Position {
  var moved = point
  for each_element in @lineage(element) {
    for move in reverse @elements[each_element].moves { moved = move.apply(moved, time) }
  }

  moved
}

// A rectangle's top left and bottom right corners on the screen.
pub fn Player.corners(self, rect: Int, time: Int) -> (Position, Position) {
  start = vec2(@measure(rect, "x"), @measure(rect, "y"))
  size = vec2(@measure(rect, "width"), @measure(rect, "height"))
  (@on_screen(rect, start, time), @on_screen(rect, start + size, time))
}

// The same, for a path that goes clockwise round a rectangle from its top left corner.
pub fn Player.path_corners(self, path: Int, time: Int) -> (Position, Position) {
  steps = attribute(@elements[path].source, "d").split_in(ascii_set("M HVZ")).list()
  ["", left, top, right, bottom, back, ""] = steps else panic("the path isn't a rectangle")
  expect back == left
  (
    @on_screen(path, vec2(number(left), number(top)), time),
    @on_screen(path, vec2(number(right), number(bottom)), time),
  )
}

// A polygon's corners on the screen.
pub fn Player.outline(self, polygon: Int, time: Int) -> List<Position> {
  element = @elements[polygon]
  points = element.points else Keys.fixed(numbers(attribute(element.source, "points")), @duration)
  points.at(time).chunks(2).map(pair => @on_screen(polygon, vec2(pair[0], pair[1]), time))
}

// Points along a path on the screen. It's either all Bézier curves or all straight lines.
fn Player.trace(self, path: Int, time: Int) -> List<Position> {
  steps = attribute(@elements[path].source, "d").replace("H", "L").replace("-", " -")
  var values = numbers(steps.split_in(ascii_set("MLCZ")).list().join(" "))
  if steps.contains("L") { values.insert(3, values[1]) }  // The hoof's sole is level.
  points = values.chunks(2).map(pair => @on_screen(path, vec2(pair[0], pair[1]), time))
  if steps.contains("L") { return points }

  var traced = List<Position>()
  for i in 0..points.size - 1 by 3 {
    for eighth in 0..8 {
      (a, b, c, d, t) = (points[i], points[i + 1], points[i + 2], points[i + 3], F64(eighth) / 8)
      traced.push(a.mix(b, t).mix(b.mix(c, t), t).mix(b.mix(c, t).mix(c.mix(d, t), t), t))
    }
  }

  traced
}

// The top left and bottom right corners on the screen of all the shapes in a group, without their
// strokes.
pub fn Player.bounds(self, group: Str, time: Int) -> (Position, Position) {
  lights = @all(group, "ellipse").flat_map(light => {
    middle = vec2(@measure(light, "cx"), @measure(light, "cy"))
    radii = vec2(@measure(light, "rx"), @measure(light, "ry"))
    [@on_screen(light, middle - radii, time), @on_screen(light, middle + radii, time)]
  })

  points = lights
    + @all(group, "polygon").flat_map(polygon => @outline(polygon, time))
    + @all(group, "path d=").flat_map(path => @trace(path, time))
  var low = points[0], high = points[0]
  for point in points {
    low = low.min(point)
    high = high.max(point)
  }

  (low, high)
}

test "a point goes through each group's transform, on straight lines between keys" {
  player = Player(
    "<svg><g transform='translate(100) scale(2)'><g transform='translate(7,7)'>"
      + "<animateTransform attributeName='transform' type='translate' dur='40ms' "
      + "repeatCount='indefinite' keyTimes='0;0.25;1' values='0,0;10,0;10,30'/>"
      + "<path transform='rotate(90)'/></g></g></svg>"
  )

  path = player.first("svg", "path")
  (time, x, y) = each((0, 100.0, 2.0), (5, 110.0, 2.0), (20, 120.0, 22.0), (40, 120.0, 62.0))
  expect (player.on_screen(path, vec2(1.0, 0.0), time) - vec2(x, y)).length() < 1e-9
}
