// These compare stills with the animation, by playing both.
import ./drawing { horn, lit_hooves, on_ground, origin }
import ./player { Player }
import ./samples { Sketch, ride, ride_at }
import ./scene { Hoof }

fn posed(scene: Scene, plan: Plan, time: Int) -> Player {
  picture = still(scene.body, plan, Frame { number: 1, time, since: 0 }, "walk").xml()
  expect not picture.contains("<animate")
  Player("<svg>{picture}</svg>")
}

// The top left corner of the layer's first tile, and the width of a tile, on the screen.
fn tile(player: Player, layer: Str, time: Int) -> (F64, F64) {
  strip = player.first("url(#{layer})", "path")
  period = player.measure(player.first("svg", "pattern id='{layer}'"), "width")
  corner = player.on_screen(strip, origin, time).x
  (corner, player.on_screen(strip, vec2(period, 0.0), time).x - corner)
}

fn is_whole(tiles: F64) -> Bool { tiles.is_near(tiles.round(), 1e-6) }

// At a key pose, the animation has nothing to guess, so the two have to be just the same.
fn check_matches_animation(scene: Scene) {
  plan = planner.plan(scene)
  moving = Player("<svg>{draw(scene, plan).xml()}</svg>")
  times = poses.key_times(plan)
  for i in 0..times.size - 1 by times.size / 8 + 1 {
    time = times[i]
    fixed = posed(scene, plan, time)
    for mark in ["polygon", "path"] {
      shapes = fixed.all("stroke-linejoin", mark)
      expect shapes.size == moving.all("stroke-linejoin", mark).size
      for n, shape in moving.all("stroke-linejoin", mark) {
        corner = vec2(100.0, 100.0)
        apart = moving.on_screen(shape, corner, time) - fixed.on_screen(shapes[n], corner, time)
        expect apart.length() < 1e-6
        if mark == "path" { continue }
        outline = fixed.outline(shapes[n], time)
        for k, point in moving.outline(shape, time) { expect (point - outline[k]).length() < 1e-6 }
      }
    }

    for layer in ["hills", "fence", "ground"] {
      (corner, period) = tile(fixed, layer, time)
      expect is_whole((corner - tile(moving, layer, time).0) / period)
      (left, right) = fixed.path_corners(fixed.first("url(#{layer})", "path"), time)
      expect left.x <= 0 and right.x >= 960
    }
  }
}

test "a still of the example has the animation's pose and scenery" {
  check_matches_animation(ride())
}

test "a still of any scene has the animation's pose and scenery" (sketch: Sketch) {
  check_matches_animation(sketch.scene())
}

// At every millisecond from `start` to `end`, a hoof that's lit is on the same spot among the
// pebbles as when it was last lit, if it hasn't lifted since.
fn check_grip(scene: Scene, start: Int, end: Int) {
  plan = planner.plan(scene)
  var prints: [F64?; 4] = [none; 4]
  for time in start..end {
    player = posed(scene, plan, time)
    pebbles = drawing.ground(player)
    period = player.measure(player.first("svg", "pattern id='ground'"), "width")
    lit = lit_hooves(player)
    for hoof in Hoof.all {
      is_lit = lit.has(hoof)
      expect is_lit == plan.track(hoof).contacts.any(it => it.landed <= time < it.lifted)

      toe = horn(player, hoof)
      spot = on_ground(player, pebbles, toe, time).x / period
      if is_lit {
        expect player.on_screen(toe, origin, time).y == 380
        expect is_whole(spot - (prints[Int(hoof)] else spot))
      }

      prints[Int(hoof)] = if is_lit { spot } else { none }
    }
  }
}

test "from still to still, a planted hoof stays on its spot, however far the ride has gone" {
  end = each(600, 3_600_000)
  check_grip(ride_at([(0, 12), (scene.Number.units(end), 12)]), end - 600, end)
}

test "from still to still in any scene, a planted hoof stays on its spot" (sketch: Sketch) {
  scene = sketch.scene_of(each(:as_drawn, :halting))
  check_grip(scene, max(scene.duration() - 100, 0), scene.duration())
}
