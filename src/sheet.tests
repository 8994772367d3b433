import vectors { vec2 }
import ./film { Choice, Range }
import ./player { Player, Position, attribute }
import ./samples { Sketch, ride_at }
import ./scene { Hoof }

const origin: Position = vec2(0.0, 0.0)

// Each panel by itself, in the file's order, and still where it is on the sheet.
fn panels(sheet: Str) -> List<Player> {
  sheet.cut_text("</g>\n</svg>").0
    .split_text("<g class='frame-")
    .list()[1..]
    .map(panel => { Player("<svg><g class='frame-{panel}</svg>") })
}

fn corner(panel: Player) -> Position { panel.on_screen(panel.first("panel", "rect"), origin, 0) }

fn labels(panel: Player) -> List<Text> { panel.all("panel", "text").map(it => panel.text(it)) }

fn lit_hooves(panel: Player) -> List<Hoof> {
  Hoof.all.filter(hoof => not panel.all("class='{hoof.name} leg'", "ellipse").is_empty())
}

test "fourteen frames of a gallop go in rows of 6, 6 and 2" {
  frames = Choice { rate: 24, range: Range.read("1-14"), step: 1 }.frames(1000)
  sheet = draw(ride_at([(0, 12), (1, 12)]), frames)
  expect not sheet.contains("<animate") and sheet.count("<pattern") == 1

  shown = panels(sheet)
  expect shown.map(panel => labels(panel).join(" ")) == frames.map(it => "{it.number} gallop")
  expect lit_hooves(shown[0]).is_empty() and lit_hooves(shown[3]) == [:left_hind, :right_hind]

  corners = shown.map(corner)
  expect corners.map(it => (it.y, it.x)).is_sorted()
  expect corners.group_by(it => "{it.y}").values().map(row => row.size) == [6, 6, 2]
}

// The horse, its strokes and the line that it stands on are inside every panel, and come close to
// each side in one of them.
fn check_crop(scene: Scene) {
  frames =
    Choice { rate: 120, range: none, step: scene.duration() / 150 + 1 }.frames(scene.duration())
  sheet = draw(scene, frames)
  whole = Player(sheet)
  clip = whole.first("id='crop'", "rect")
  size = vec2(whole.measure(clip, "width"), whole.measure(clip, "height"))
  paper = attribute(sheet, "viewBox").words().map(word => F64(player.whole(word, 1)))

  var before = vec2(1e9, 1e9), beyond = vec2(1e9, 1e9), zooms = Set<Text>()
  for panel in panels(sheet) {
    pebbles = panel.first("url(#ground)", "path")
    zoom = (panel.on_screen(pebbles, vec2(1.0, 0.0), 0) - panel.on_screen(pebbles, origin, 0)).x
    zooms.add(zoom.to_fixed(7))

    start = corner(panel)
    end = start + size + vec2(0.0, F64(label_height))
    expect start.x >= 0 and start.y >= 0 and end.x <= paper[2] and end.y <= paper[3]
    (left, right) = panel.path_corners(pebbles, 0)
    expect left.x <= start.x and right.x >= end.x and right.y >= start.y + size.y

    (low, high) = panel.bounds("stroke-linejoin", 0)
    lowest = vec2(high.x, max(high.y, panel.on_screen(pebbles, origin, 0).y))
    before = before.min((low - start) / zoom)
    beyond = beyond.min((start + size - lowest) / zoom)
  }

  expect zooms.size == 1
  for room in [before.x, before.y, beyond.x, beyond.y] { expect 6 < room < 170 }
}

test "the example is cropped close, and never cut off" { check_crop(samples.ride()) }

test "any horse in any gait is cropped close, and never cut off" (sketch: Sketch) {
  check_crop(sketch.scene())
}

test "a panel has pebbles below a horse that's in the air" {
  scene = ride_at([(0, 12), (1, 12)])
  for time in 0..1000 by 10 {
    expect Crop.around(scene.body, planner.plan(scene), [
      Frame { number: 1, time, since: 0 },
    ]).bottom == 155
  }
}

test "a long caption is set smaller, and a name can't add markup" {
  expect caption_size("shifting to gallop") == 14 and caption_size("W".repeat(40)) <= 5.5

  name = "<b>&"
  pronking = Scene { ..ride_at([(0, 2), (1, 2)]), gaits: [scene.Gait { ..samples.pronk(), name }] }
  expect draw(pronking, [Frame { number: 1, time: 0, since: 0 }]).contains(">&lt;b&gt;&amp;</text>")
}
