// Reads a finished animation, still or panel: its hooves, its ground, its footfalls and its
// captions.
import vectors { vec2 }
import ./picture
import ./planner
import ./player { Player, Position, after, attribute, whole }
import ./scene { Hoof, Scene }

pub const origin: Position = vec2(0.0, 0.0)

// These two are elements. A hoof's origin is its toe.
pub fn ground(player: Player) -> Int { player.first("url(#ground)", "path") }

pub fn horn(player: Player, hoof: Hoof) -> Int {
  player.first("class='{hoof.name} leg'", "path d='M0 0H")
}

// Where an element's origin is among the ground's pebbles, in thousandths of the horse's height.
pub fn on_ground(player: Player, ground: Int, element: Int, time: Int) -> Position {
  corner = player.on_screen(ground, origin, time)
  zoom = (player.on_screen(ground, vec2(1e6, 0.0), time) - corner).x / 1e6
  (player.on_screen(element, origin, time) - corner) / zoom
}

// In a still or a panel, which draws only the lights that are on.
pub fn lit_hooves(player: Player) -> List<Hoof> {
  Hoof.all.filter(hoof => not player.all("class='{hoof.name} leg'", "ellipse").is_empty())
}

pub fn animation(scene: Scene) -> Text { picture.draw(scene, planner.plan(scene)) }

// The times from which and until which the footfall bar shows the hoof as down.
pub fn blocks(picture: Str, hoof: Hoof) -> List<(Int, Int)> {
  row = after(picture, "class='{hoof.name} row'").cut_text("</g>").0
  row.split_text("<rect").list()[1..].map(block => {
    start = whole(attribute(block, "x"), 5)
    (start, start + whole(attribute(block, "width"), 5))
  })
}

// Each of the bar's captions, with the time from which it's shown. The stage has to agree.
pub fn captions(picture: Str) -> List<(Int, Text)> {
  row = after(picture, "<g fill='#f2f5f9'>").cut('\n').0
  on_bar: List<(Int, Text)> = row.split_text("<rect").list()[1..].map(block => {
    (whole(attribute(block, "x"), 5), after(block, "y='27'>").cut('<').0)
  })

  var on_stage = List<(Int, Text)>()
  for line in after(picture, "<g font-size='24'").cut('\n').0.split_text("<animate").list()[1..] {
    duration = whole(attribute(line, "dur").trim_suffix("ms"), 1)
    times = attribute(line, "keyTimes").split(';').list()
    text = after(line, "y='44'>").cut('<').0
    for i, opacity in attribute(line, "values").split(';').list() {
      if opacity == "1" { on_stage.push((whole(times[i], duration), text)) }
    }
  }

  expect on_stage.sorted() == on_bar
  on_bar
}

pub fn landing_order(picture: Str, from: Int) -> Text {
  landings =
    Hoof.all.flat_map(hoof => blocks(picture, hoof).map(((start, _)) => (start, hoof.label)))
  landings.filter(((time, _)) => time > from).sorted().map(((_, label)) => label).join(", ")
}

pub const walking = "left hind, left fore, right hind, right fore, ".repeat(10)

// The fewest hooves that the bar shows as down at once, from `from` until just before `to`.
pub fn fewest_on_bar(picture: Str, from: Int, to: Int) -> Int {
  down = Hoof.all.flat_map(hoof => blocks(picture, hoof))
  var fewest = 4
  for time in from..to {
    fewest = min(fewest, down.count(((start, end)) => start <= time < end))
  }

  fewest
}
