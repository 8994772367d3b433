// Scenes that the tests share.
import ./scene { Scene, Waypoint, Seconds, Speed }

pub const ride_json: Str = embed "../examples/ride.json"

pub fn ride() -> Scene {
  scene.parse(ride_json) catch e { panic("{e}") }
}

// The example's horse and gaits, with another schedule of (seconds, m/s).
pub fn ride_at(points: [(Seconds, Speed)]) -> Scene {
  Scene { ..ride(), speeds: points.map(((time, speed)) => Waypoint { time, speed }) }
}
