import ./samples { ride, ride_at }

fn drawn(scene: Scene) -> Text { draw(scene, planner.plan(scene)).xml() }

test "a hoof's row has a block for each contact, cut off at the ends of the schedule" {
  plan = planner.plan(ride_at([(0, 0), (2, 0)]))
  expect hoof_row(plan, :left_fore).xml()
    == "<g class='left_fore row' fill='#6cb2ff'>"
      + "<rect x='0.0' y='65' width='400.0' height='17' rx='3'/></g>\n"
}

test "the bar names each transition, and scrolls by its whole length" {
  bar = drawn(ride())
  expect bar.count(">shifting to ") == 6
  expect bar.count(">gallop<") == 1
  expect bar.contains("values='0,0;-100000,0'")
}

test "a gait's name can't add markup" {
  scene = scene.parse(samples.ride_json.replace("trot", "<b>&"))
  expect drawn(scene).contains(">&lt;b&gt;&amp;</text>")
}
