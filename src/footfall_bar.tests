import vectors { vec2 }
import ./player { Player }
import ./samples { Sketch, ride, ride_at }

fn drawn(scene: Scene) -> Text { Bar(scene, planner.plan(scene)).draw().xml() }

test "a hoof's row has a block for each contact, cut off at the ends of the schedule" {
  scene = ride_at([(0, 0), (2, 0)])
  expect Bar(scene, planner.plan(scene))
      .hoof_row(View { start: 0, end: 2000, origin: 0 }, :left_fore)
      .xml()
    == "<g class='left_fore row' fill='#6cb2ff'>"
      + "<rect x='0.0' y='65' width='400.0' height='17' rx='3'/></g>\n"
}

test "the bar names each transition, and scrolls by its whole length" {
  bar = drawn(ride())
  expect bar.count(">shifting to ") == 6
  expect bar.count(">gallop<") == 1
  expect bar.contains("values='0,0;-100000,0'")
}

test "a gait's name can't add markup" {
  scene = scene.parse(samples.ride_json.replace("trot", "<b>&"))
  expect drawn(scene).contains(">&lt;b&gt;&amp;</text>")
}

fn still_at(scene: Scene, time: Int) -> Text { Bar(scene, planner.plan(scene)).still(time).xml() }

test "a still cuts the rows and the speed graph off just outside the picture" {
  bar = still_at(ride_at([(0, 0), (10, 0), (29, 1.9), (30, 1.9)]), 9000)
  expect bar.contains("fill='#6cb2ff'><rect x='-420.0' y='65' ")
  expect bar.contains("points='-420,192 -420.0,192.00 200.0,192 520.0,188.80 520.0,192'")
}

// Where each label is, from the playhead, if it's within `reach` pixels of the middle of the view.
fn labels(bar: Str, time: Int, reach: F64) -> List<(Int, Text)> {
  player = Player("<svg>{bar}</svg>")
  player.all("translate(480)", "text x=").filter_map(label => {
    x = player.on_screen(label, vec2(player.measure(label, "x"), 0.0), time).x
    tenths = (x * 10).round().to_int() else panic("it's finite")
    if (x - 530).abs() <= reach { (tenths, player.text(label)) } else { none }
  })
}

// The left and right ends of what can be seen of each block, and its top.
fn blocks(bar: Str, time: Int) -> List<List<Text>> {
  player = Player("<svg>{bar}</svg>")
  player.all("translate(480)", "rect").filter_map(block => {
    (from, to) = player.corners(block, time)
    seen = [max(from.x, 90.0), min(to.x, 970.0), from.y]
    if seen[1] - seen[0] > 0.1 { seen.map(it => it.to_fixed(1)) } else { none }
  })
}

test "a still has the blocks and labels that the animation has in view" (sketch: Sketch) {
  for scene in sketch.scenes() {
    bar = Bar(scene, planner.plan(scene))
    moving = bar.draw().xml()
    for time in reverse 0..scene.duration() by 997 {
      fixed = bar.still(time).xml()
      expect blocks(fixed, time) == blocks(moving, time)
      expect labels(fixed, time, 465.1) == labels(moving, time, 465.1)
    }
  }
}

test "a gait's label is left out only once all of it has scrolled away" {
  name = "W".repeat(60)
  pronking = Scene { ..ride_at([(0, 2), (20, 2)]), gaits: [scene.Gait { ..samples.pronk(), name }] }
  expect still_at(pronking, 5000).contains("<text x='-994.0' y='27'>{name}</text>")
  expect not still_at(pronking, 7000).contains(name)
}
