import csv
import vectors { vec2 }
import ./chart
import ./drawing { ground, horn, lit_hooves, on_ground, origin }
import ./film { Choice, Range, Rate }
import ./picture
import ./player { Player, Position, attribute }
import ./samples { Sketch, ride_at }
import ./scene { Hoof }

// Each panel by itself, in the file's order, and still where it is on the sheet.
fn panels(sheet: Str) -> List<Player> {
  sheet.cut_text("</g>\n</svg>").0
    .split_text("<g class='frame-")
    .list()[1..]
    .map(panel => { Player("<svg><g class='frame-{panel}</svg>") })
}

fn corner(panel: Player) -> Position { panel.on_screen(panel.first("panel", "rect"), origin, 0) }

fn labels(panel: Player) -> List<Text> { panel.all("panel", "text").map(it => panel.text(it)) }

test "fourteen frames of a gallop go in rows of 6, 6 and 2" {
  frames = Choice { rate: 24, range: Range.read("1-14"), spacing: 1 }.frames(1000)
  galloping = ride_at([(0, 12), (1, 12)])
  sheet = draw(galloping, planner.plan(galloping), frames)
  expect not sheet.contains("<animate") and sheet.count("<pattern") == 1

  shown = panels(sheet)
  expect shown.map(panel => labels(panel).join(" ")) == frames.map(it => "{it.number} gallop")
  expect lit_hooves(shown[0]).is_empty() and lit_hooves(shown[3]) == [:left_hind, :right_hind]

  corners = shown.map(corner)
  expect corners.map(it => (it.y, it.x)).is_sorted()
  expect corners.group_by(it => "{it.y}").values().map(row => row.size) == [6, 6, 2]
}

// The horse, its strokes and the line that it stands on are inside every panel, and come close to
// each side in one of them.
fn check_crop(scene: Scene) {
  frames =
    Choice { rate: 120, range: none, spacing: scene.duration() / 150 + 1 }.frames(scene.duration())
  sheet = draw(scene, planner.plan(scene), frames)
  whole = Player(sheet)
  clip = whole.first("id='crop'", "rect")
  size = vec2(whole.measure(clip, "width"), whole.measure(clip, "height"))
  paper = attribute(sheet, "viewBox").words().map(word => F64(player.whole(word, 1)))

  var before = vec2(1e9, 1e9), beyond = vec2(1e9, 1e9), zooms = Set<Text>()
  for panel in panels(sheet) {
    pebbles = ground(panel)
    zoom = (panel.on_screen(pebbles, vec2(1.0, 0.0), 0) - panel.on_screen(pebbles, origin, 0)).x
    zooms.add(zoom.to_fixed(7))

    start = corner(panel)
    end = start + size + vec2(0.0, F64(label_height))
    expect start.x >= 0 and start.y >= 0 and end.x <= paper[2] and end.y <= paper[3]
    (left, right) = panel.path_corners(pebbles, 0)
    expect left.x <= start.x and right.x >= end.x and right.y >= start.y + size.y

    (low, high) = panel.bounds("stroke-linejoin", 0)
    lowest = vec2(high.x, max(high.y, panel.on_screen(pebbles, origin, 0).y))
    before = before.min((low - start) / zoom)
    beyond = beyond.min((start + size - lowest) / zoom)
  }

  expect zooms.size == 1
  for room in [before.x, before.y, beyond.x, beyond.y] { expect 6 < room < 170 }
}

test "the example is cropped close, and never cut off" { check_crop(samples.ride()) }

test "any horse in any gait is cropped close, and never cut off" (sketch: Sketch) {
  for scene in [sketch.scene(), sketch.cycled(sketch.scene())] { check_crop(scene) }
}

test "a panel has pebbles below a horse that's in the air" {
  scene = ride_at([(0, 12), (1, 12)])
  for time in 0..1000 by 10 {
    expect Crop.around(scene.body, planner.plan(scene), [
      Frame { number: 1, time, since: 0 },
    ]).bottom == 155
  }
}

test "a long caption is set smaller, and a name can't add markup" {
  expect caption_size("shifting to gallop") == 14 and caption_size("W".repeat(40)) <= 5.5

  name = "<b>&"
  pronking = Scene { ..ride_at([(0, 2), (1, 2)]), gaits: [scene.Gait { ..samples.pronk(), name }] }
  sheet = draw(pronking, planner.plan(pronking), [Frame { number: 1, time: 0, since: 0 }])
  expect sheet.contains(">&lt;b&gt;&amp;</text>")
}

fn is_showing(animation: Player, element: Int, time: Int) -> Bool {
  animation.showings(element).any(((start, end)) => start <= time < end)
}

// The hooves whose row of the bar has a block at the playhead.
fn hooves_on_bar(still: Player) -> List<Hoof> {
  Hoof.all.filter(hoof => {
    still.all("class='{hoof.name} row'", "rect").any(block => {
      (start, end) = still.corners(block, 0)
      start.x < 480.1 < end.x
    })
  })
}

// Where a hoof is among the pebbles, which repeat every 2,300 units.
fn spot(picture: Player, hoof: Hoof) -> Int {
  toe = on_ground(picture, ground(picture), horn(picture, hoof), 0)
  (toe.x.round().to_int() else panic("it's finite")).floor_mod(2300)
}

fn check_agreement(scene: Scene, frames: [Frame]) {
  plan = planner.plan(scene)
  animation = Player(picture.draw(scene, plan))
  rows = csv.rows(chart.write(scene, plan, frames), ',')
  shown = panels(draw(scene, plan, frames))
  var stills = List<Player>()
  picture.draw_stills(scene, plan, frames, (_, still) => stills.push(Player(still)))

  for i, frame in frames {
    lines = animation.all("font-size='24'", "text")
    [line] =
      lines.filter(it => is_showing(animation, it, frame.time)) else panic("there's one caption")
    caption = animation.text(line)
    expect rows[i + 1][4] == caption and labels(shown[i])[1] == caption
    expect stills[i].text(stills[i].first("font-size='24'", "text")) == caption

    down = Hoof.all.filter(hoof => {
      is_showing(animation, animation.first("class='{hoof.name} leg'", "ellipse"), frame.time)
    })

    expect Hoof.all.filter(hoof => rows[i + 1][5 + Int(hoof)] == "down") == down
    expect lit_hooves(shown[i]) == down and lit_hooves(stills[i]) == down
    expect hooves_on_bar(stills[i]) == down
    for hoof in down { expect spot(shown[i], hoof) == spot(stills[i], hoof) }
  }
}

test "chart, sheet, still and animation agree on any frame" (sketch: Sketch, rate: Rate) {
  scene = sketch.scene_of(each(:as_drawn, :halting, :cycled))
  spacing = Choice { rate, range: none, spacing: 1 }.frames(scene.duration()).size / 12 + 1
  check_agreement(scene, Choice { rate, range: none, spacing }.frames(scene.duration()))
}

test "they agree in the very millisecond of a landing, a lift or a new caption, and the one before" {
  scene = ride_at([(0, 0), (0.5, 0), (1, 3.5), (2, 3.5), (2.5, 0), (5, 0)])
  plan = planner.plan(scene)
  contacts = plan.tracks.flat_map(track => track.contacts)
  changes = contacts.flat_map(contact => [contact.landed, contact.lifted])
    + timeline.captions(scene, plan).map(caption => caption.span.start)
  times = changes.flat_map(time => [time - 1, time]).filter(time => 0 <= time < 5000)
  check_agreement(scene, times.map(time => Frame { number: time + 1, time, since: time }))
}
