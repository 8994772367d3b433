// Finds the horse's hooves and its ground in a finished animation, still or panel.
import vectors { vec2 }
import ./player { Player, Position }
import ./scene { Hoof }

pub const origin: Position = vec2(0.0, 0.0)

// These two are elements. A hoof's origin is its toe.
pub fn ground(player: Player) -> Int { player.first("url(#ground)", "path") }

pub fn horn(player: Player, hoof: Hoof) -> Int {
  player.first("class='{hoof.name} leg'", "path d='M0 0H")
}

// Where an element's origin is among the ground's pebbles, in thousandths of the horse's height.
pub fn on_ground(player: Player, ground: Int, element: Int, time: Int) -> Position {
  corner = player.on_screen(ground, origin, time)
  zoom = (player.on_screen(ground, vec2(1e6, 0.0), time) - corner).x / 1e6
  (player.on_screen(element, origin, time) - corner) / zoom
}

// In a still or a panel, which draws only the lights that are on.
pub fn lit_hooves(player: Player) -> List<Hoof> {
  Hoof.all.filter(hoof => not player.all("class='{hoof.name} leg'", "ellipse").is_empty())
}
