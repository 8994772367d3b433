import csv
import ./film { Choice, Range, Rate, Step }
import ./samples { Sketch, ride_at }

// The rows, without the header or the last line break.
fn rows(scene: Scene, rate: Rate = 24, range: Str = "", step: Step = 1) -> Text {
  frames = Choice { rate, range: Range.read(range), step }.frames(scene.duration())
  header = "frame,time,distance,speed,caption,left_hind,left_fore,right_hind,right_fore,events\n"
  chart = write(scene, frames)
  expect chart.starts_with(header) and chart.ends_with("\n")
  chart[header.size..chart.size - 1]
}

fn trotting(name: Str) -> Scene {
  steady = ride_at([(0, 3.5), (3, 3.5)])
  var gaits: List<scene.Gait> = steady.gaits
  gaits[1].name = name
  Scene { ..steady, gaits }
}

test "a horse moves off from standing" {
  expect rows(ride_at([(0, 0), (1, 0), (1.5, 1.4), (2, 1.4)]), range: "24-36") == """
    24,0.958,0.000,0.000,standing,down,down,down,down,
    25,1.000,0.000,0.000,standing,down,down,down,down,
    26,1.041,0.002,0.114,walk,up,down,down,down,left_hind lifts
    27,1.083,0.009,0.232,walk,up,down,down,down,
    28,1.125,0.021,0.350,walk,up,down,down,down,
    29,1.166,0.038,0.464,walk,up,down,down,down,
    30,1.208,0.060,0.582,walk,up,down,down,down,
    31,1.250,0.087,0.700,walk,up,down,down,down,
    32,1.291,0.118,0.814,walk,up,down,down,down,
    33,1.333,0.154,0.932,walk,up,up,down,down,left_fore lifts
    34,1.375,0.196,1.050,walk,up,up,down,down,
    35,1.416,0.241,1.164,walk,up,up,down,down,
    36,1.458,0.292,1.282,walk,down,up,down,down,left_hind lands
    """
}

test "a whole step between two rows is listed" {
  expect rows(ride_at([(0, 12), (1, 12)]), rate: 4) == """
    1,0.000,0.000,12.000,gallop,up,up,up,up,
    2,0.250,3.000,12.000,gallop,up,down,up,up,left_hind lands; right_hind lands; left_hind lifts; left_fore lands; right_hind lifts
    3,0.500,6.000,12.000,gallop,up,up,up,up,right_fore lands; left_fore lifts; right_fore lifts
    4,0.750,9.000,12.000,gallop,up,down,up,up,left_hind lands; right_hind lands; left_hind lifts; left_fore lands; right_hind lifts
    """
}

test "every other frame of a trot, at a rate that isn't whole" {
  expect rows(trotting(`trot, "working"`), rate: 29.97, range: "31-52", step: 2) == """
    31,1.001,3.503,3.500,\"trot, \"\"working\"\"\",up,down,down,up,
    33,1.067,3.734,3.500,\"trot, \"\"working\"\"\",up,down,down,up,
    35,1.134,3.969,3.500,\"trot, \"\"working\"\"\",up,down,down,up,
    37,1.201,4.203,3.500,\"trot, \"\"working\"\"\",up,down,down,up,
    39,1.267,4.434,3.500,\"trot, \"\"working\"\"\",up,up,up,up,left_fore lifts; right_hind lifts
    41,1.334,4.669,3.500,\"trot, \"\"working\"\"\",down,up,up,down,left_hind lands; right_fore lands
    43,1.401,4.903,3.500,\"trot, \"\"working\"\"\",down,up,up,down,
    45,1.468,5.138,3.500,\"trot, \"\"working\"\"\",down,up,up,down,
    47,1.534,5.369,3.500,\"trot, \"\"working\"\"\",down,up,up,down,
    49,1.601,5.603,3.500,\"trot, \"\"working\"\"\",down,up,up,down,
    51,1.668,5.838,3.500,\"trot, \"\"working\"\"\",up,up,up,up,left_hind lifts; right_fore lifts
    """
}

test "a trot stops, and the last frame is just before the end" {
  expect rows(ride_at([(0, 3.5), (2, 3.5), (3, 0), (4.501, 0)]), step: 12) == """
    1,0.000,0.000,3.500,trot,down,up,up,down,
    13,0.500,1.750,3.500,trot,up,up,up,up,left_hind lifts; right_fore lifts; left_fore lands; right_hind lands; left_fore lifts; right_hind lifts
    25,1.000,3.500,3.500,trot,up,down,down,up,left_hind lands; right_fore lands; left_hind lifts; right_fore lifts; left_fore lands; right_hind lands
    37,1.500,5.250,3.500,trot,down,up,up,down,left_fore lifts; right_hind lifts; left_hind lands; right_fore lands
    49,2.000,7.000,3.500,trot,up,down,down,up,left_hind lifts; right_fore lifts; left_fore lands; right_hind lands
    61,2.500,8.313,1.750,trot,up,up,up,up,left_fore lifts; right_hind lifts; left_hind lands; right_fore lands; left_hind lifts; right_fore lifts
    73,3.000,8.752,0.000,shifting to walk,up,down,down,up,left_fore lands; right_hind lands
    85,3.500,8.752,0.000,shifting to walk,down,up,up,down,left_hind lands; right_fore lands; left_fore lifts; right_hind lifts
    97,4.000,8.752,0.000,standing,down,down,down,down,left_fore lands; right_hind lands
    109,4.500,8.752,0.000,standing,down,down,down,down,
    """
}

test "a caption is quoted only if it has a comma, a quote or a line break" {
  (name, cell) = each(
    ("a,b", `"a,b"`),
    (`a"b`, `"a""b"`),
    ("a\nb", "\"a\nb\""),
    ("a\rb", "\"a\rb\""),
    (" =a;\tb ", " =a;\tb "),
    ("\u{feff}#tölt", "\u{feff}#tölt"),
  )

  expect rows(trotting(name), range: "1") == "1,0.000,0.000,3.500,{cell},down,up,up,down,"
}

// The plan's landings and lifts after `since` and up to `until`, as the chart should word them.
fn footfalls(plan: Plan, since: Int, until: Int) -> Text {
  var all = List<(Int, Int, Int, Text)>()
  for column, hoof in Hoof.all {
    for contact in plan.track(hoof).contacts {
      all.push((contact.landed, 0, column, "{hoof.name} lands"))
      all.push((contact.lifted, 1, column, "{hoof.name} lifts"))
    }
  }

  all.filter(it => since < it.0 <= until).sorted().map(it => it.3).join("; ")
}

type Few = Int where 1 <= it <= 30

test "any chart lists each footfall that it spans once, in order" (
  sketch: Sketch,
  rate: Rate,
  step: Few,
) {
  scene = sketch.scenes()[each(0..3)]
  cells = csv.rows(rows(scene, rate, step: step), ',')
  until = (Number.read(cells[cells.size - 1][1]) else panic("it's a time")).units
  listed = cells.map(row => row[9]).filter(events => not events.is_empty())
  expect listed.join("; ") == footfalls(planner.plan(scene), 0, until)
}

test "a row is the same whichever other frames are chosen" (sketch: Sketch, rate: Rate, step: Few) {
  all = rows(sketch.scene(), rate, step: step)
  last = all.lines().last() else panic("a ride has a frame")
  expect rows(sketch.scene(), rate, range: last.cut(',').0, step: step) == last
}
