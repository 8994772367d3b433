import csv
import ./film { Choice, Range, Rate, Spacing }
import ./samples { Sketch, ride_at, with_cycle }
import ./scene { Cycle }

// The rows, without the header or the last line break.
fn rows(scene: Scene, rate: Rate = 24, range: Str = "", spacing: Spacing = 1) -> Text {
  frames = Choice { rate, range: Range.read(range), spacing }.frames(scene.duration())
  header = "frame,time,distance,speed,caption,left_hind,left_fore,right_hind,right_fore,events\n"
  chart = write(scene, planner.plan(scene), frames)
  expect chart.starts_with(header) and chart.ends_with("\n")
  chart[header.size..chart.size - 1]
}

fn trotting(name: Str) -> Scene {
  steady = ride_at([(0, 3.5), (3, 3.5)])
  var gaits: List<scene.Gait> = steady.gaits
  gaits[1].name = name
  Scene { ..steady, gaits }
}

test "a horse moves off from standing" {
  expect rows(ride_at([(0, 0), (1, 0), (1.5, 1.4), (2, 1.4)]), range: "24-36") == """
    24,0.958,0.000,0.000,standing,down,down,down,down,
    25,1.000,0.000,0.000,standing,down,down,down,down,
    26,1.041,0.002,0.114,walk,up,down,down,down,left_hind lifts
    27,1.083,0.009,0.232,walk,up,down,down,down,
    28,1.125,0.021,0.350,walk,up,down,down,down,
    29,1.166,0.038,0.464,walk,up,down,down,down,
    30,1.208,0.060,0.582,walk,up,down,down,down,
    31,1.250,0.087,0.700,walk,up,down,down,down,
    32,1.291,0.118,0.814,walk,up,down,down,down,
    33,1.333,0.154,0.932,walk,up,up,down,down,left_fore lifts
    34,1.375,0.196,1.050,walk,up,up,down,down,
    35,1.416,0.241,1.164,walk,up,up,down,down,
    36,1.458,0.292,1.282,walk,down,up,down,down,left_hind lands
    """
}

test "a whole step between two rows is listed" {
  expect rows(ride_at([(0, 12), (1, 12)]), rate: 4) == """
    1,0.000,0.000,12.000,gallop,up,up,up,up,
    2,0.250,3.000,12.000,gallop,up,down,up,up,left_hind lands; right_hind lands; left_hind lifts; left_fore lands; right_hind lifts
    3,0.500,6.000,12.000,gallop,up,up,up,up,right_fore lands; left_fore lifts; right_fore lifts
    4,0.750,9.000,12.000,gallop,up,down,up,up,left_hind lands; right_hind lands; left_hind lifts; left_fore lands; right_hind lifts
    """
}

test "every other frame of a trot, at a rate that isn't whole" {
  expect rows(trotting(`trot, "working"`), rate: 29.97, range: "31-52", spacing: 2) == """
    31,1.001,3.503,3.500,\"trot, \"\"working\"\"\",up,down,down,up,
    33,1.067,3.734,3.500,\"trot, \"\"working\"\"\",up,down,down,up,
    35,1.134,3.969,3.500,\"trot, \"\"working\"\"\",up,down,down,up,
    37,1.201,4.203,3.500,\"trot, \"\"working\"\"\",up,down,down,up,
    39,1.267,4.434,3.500,\"trot, \"\"working\"\"\",up,up,up,up,left_fore lifts; right_hind lifts
    41,1.334,4.669,3.500,\"trot, \"\"working\"\"\",down,up,up,down,left_hind lands; right_fore lands
    43,1.401,4.903,3.500,\"trot, \"\"working\"\"\",down,up,up,down,
    45,1.468,5.138,3.500,\"trot, \"\"working\"\"\",down,up,up,down,
    47,1.534,5.369,3.500,\"trot, \"\"working\"\"\",down,up,up,down,
    49,1.601,5.603,3.500,\"trot, \"\"working\"\"\",down,up,up,down,
    51,1.668,5.838,3.500,\"trot, \"\"working\"\"\",up,up,up,up,left_hind lifts; right_fore lifts
    """
}

test "a trot stops, and the last frame is just before the end" {
  expect rows(ride_at([(0, 3.5), (2, 3.5), (3, 0), (4.501, 0)]), spacing: 12) == """
    1,0.000,0.000,3.500,trot,down,up,up,down,
    13,0.500,1.750,3.500,trot,up,up,up,up,left_hind lifts; right_fore lifts; left_fore lands; right_hind lands; left_fore lifts; right_hind lifts
    25,1.000,3.500,3.500,trot,up,down,down,up,left_hind lands; right_fore lands; left_hind lifts; right_fore lifts; left_fore lands; right_hind lands
    37,1.500,5.250,3.500,trot,down,up,up,down,left_fore lifts; right_hind lifts; left_hind lands; right_fore lands
    49,2.000,7.000,3.500,trot,up,down,down,up,left_hind lifts; right_fore lifts; left_fore lands; right_hind lands
    61,2.500,8.313,1.750,trot,up,up,up,up,left_fore lifts; right_hind lifts; left_hind lands; right_fore lands; left_hind lifts; right_fore lifts
    73,3.000,8.752,0.000,shifting to walk,up,down,down,up,left_fore lands; right_hind lands
    85,3.500,8.752,0.000,shifting to walk,down,up,up,down,left_hind lands; right_fore lands; left_fore lifts; right_hind lifts
    97,4.000,8.752,0.000,standing,down,down,down,down,left_fore lands; right_hind lands
    109,4.500,8.752,0.000,standing,down,down,down,down,
    """
}

test "wobbles across a boundary show as one shift, and a slowing horse's speed is rounded up" {
  wobbling = ride_at([
    (0, 1.7),
    (1, 2.1),
    (2, 1.5),
    (3, 2.1),
    (4, 1.5),
    (5, 2.1),
    (6, 1.5),
    (7, 1.5),
    (8, 1.4),
    (9, 1.4),
  ])

  expect rows(wobbling, rate: 1) == """
    1,0.000,0.000,1.700,walk,up,down,down,up,
    2,1.000,1.899,2.100,shifting to trot,up,down,down,up,right_fore lands; left_fore lifts; left_hind lands; right_hind lifts; left_fore lands; right_fore lifts; right_hind lands; left_hind lifts
    3,2.000,3.700,1.500,shifting to trot,up,down,down,up,right_fore lands; left_fore lifts; left_hind lands; right_hind lifts; left_fore lands; right_fore lifts; right_hind lands; left_hind lifts
    4,3.000,5.499,2.100,shifting to trot,up,down,down,up,left_fore lifts; right_fore lands; right_hind lifts; left_hind lands; right_fore lifts; left_fore lands; left_hind lifts; right_hind lands
    5,4.000,7.300,1.500,trot,up,down,down,up,left_fore lifts; right_hind lifts; right_fore lands; left_hind lands; right_fore lifts; left_hind lifts; left_fore lands; right_hind lands
    6,5.000,9.099,2.100,trot,up,down,down,up,left_fore lifts; right_hind lifts; left_hind lands; right_fore lands; left_hind lifts; right_fore lifts; left_fore lands; right_hind lands
    7,6.000,10.900,1.500,trot,up,down,down,up,left_fore lifts; right_hind lifts; left_hind lands; right_fore lands; left_hind lifts; right_fore lifts; left_fore lands; right_hind lands
    8,7.000,12.400,1.500,trot,up,down,down,up,left_fore lifts; right_hind lifts; left_hind lands; right_fore lands; left_hind lifts; right_fore lifts; left_fore lands; right_hind lands
    9,8.000,13.850,1.400,shifting to walk,up,down,down,up,left_hind lands; right_fore lands; left_fore lifts; right_hind lifts; right_fore lifts; left_fore lands; right_hind lands; left_hind lifts
    """
}

test "the pony starts settled in its tölt" {
  tolting = Scene { ..samples.pony(), speeds: ride_at([(0, 4), (1, 4)]).speeds }
  expect rows(tolting, range: "1-12") == """
    1,0.000,0.000,4.000,tölt,down,up,up,up,
    2,0.041,0.164,4.000,tölt,down,up,up,up,
    3,0.083,0.332,4.000,tölt,down,down,up,up,left_fore lands
    4,0.125,0.500,4.000,tölt,down,down,up,up,
    5,0.166,0.664,4.000,tölt,up,down,up,up,left_hind lifts
    6,0.208,0.832,4.000,tölt,up,down,up,up,
    7,0.250,1.000,4.000,tölt,up,down,down,up,right_hind lands
    8,0.291,1.164,4.000,tölt,up,down,down,up,
    9,0.333,1.332,4.000,tölt,up,up,down,up,left_fore lifts
    10,0.375,1.500,4.000,tölt,up,up,down,down,right_fore lands
    11,0.416,1.664,4.000,tölt,up,up,down,down,
    12,0.458,1.832,4.000,tölt,up,up,down,down,
    """
}

test "a jump in speed goes straight from a walk to a gallop" {
  jumping = Scene { ..ride_at([(0, 1.4), (1, 1.4), (1.001, 9), (4, 9)]), transition_strides: 2 }
  expect rows(jumping, rate: 2) == """
    1,0.000,0.000,1.400,walk,down,up,up,down,
    2,0.500,0.700,1.400,walk,down,down,down,up,left_fore lands; right_fore lifts; right_hind lands
    3,1.000,1.400,1.400,walk,down,up,down,down,left_hind lifts; right_fore lands; left_fore lifts; left_hind lands
    4,1.500,5.892,9.000,shifting to gallop,up,up,up,up,right_hind lifts; left_fore lands; right_fore lifts; right_hind lands; left_hind lifts; left_fore lifts; right_fore lands; right_hind lifts; left_hind lands; right_fore lifts; left_fore lands; right_hind lands; left_hind lifts; right_hind lifts; left_fore lifts; right_fore lands; right_fore lifts
    5,2.000,10.392,9.000,gallop,up,up,up,up,left_hind lands; right_hind lands; left_hind lifts; left_fore lands; right_hind lifts; right_fore lands; left_fore lifts; right_fore lifts
    6,2.500,14.892,9.000,gallop,up,up,up,up,left_hind lands; right_hind lands; left_hind lifts; left_fore lands; right_hind lifts; right_fore lands; left_fore lifts; right_fore lifts
    7,3.000,19.392,9.000,gallop,up,up,up,up,left_hind lands; right_hind lands; left_hind lifts; left_fore lands; right_hind lifts; right_fore lands; left_fore lifts; right_fore lifts
    8,3.500,23.892,9.000,gallop,up,up,up,down,left_hind lands; right_hind lands; left_hind lifts; left_fore lands; right_hind lifts; right_fore lands; left_fore lifts
    """
}

test "a trot with a cycle of 16 frames lands on frames 1 and 17" {
  scene = with_cycle(ride_at([(0, 3), (3, 3)]), "trot", Cycle { frames: 16 })
  expect rows(scene, range: "1-18") == """
    1,0.000,0.000,3.000,trot,down,up,up,down,
    2,0.041,0.123,3.000,trot,down,up,up,down,
    3,0.083,0.249,3.000,trot,down,up,up,down,
    4,0.125,0.375,3.000,trot,down,up,up,down,
    5,0.166,0.498,3.000,trot,down,up,up,down,
    6,0.208,0.624,3.000,trot,down,up,up,down,
    7,0.250,0.750,3.000,trot,down,up,up,down,
    8,0.291,0.873,3.000,trot,up,up,up,up,left_hind lifts; right_fore lifts
    9,0.333,0.999,3.000,trot,up,down,down,up,left_fore lands; right_hind lands
    10,0.375,1.125,3.000,trot,up,down,down,up,
    11,0.416,1.248,3.000,trot,up,down,down,up,
    12,0.458,1.374,3.000,trot,up,down,down,up,
    13,0.500,1.500,3.000,trot,up,down,down,up,
    14,0.541,1.623,3.000,trot,up,down,down,up,
    15,0.583,1.749,3.000,trot,up,down,down,up,
    16,0.625,1.875,3.000,trot,up,up,up,up,left_fore lifts; right_hind lifts
    17,0.666,1.998,3.000,trot,down,up,up,down,left_hind lands; right_fore lands
    18,0.708,2.124,3.000,trot,down,up,up,down,
    """
}

test "a gallop's cycle is still on its frames after an hour" {
  scene = with_cycle(ride_at([(0, 10), (3600, 10)]), "gallop", Cycle { frames: 11, fps: 24 })
  expect rows(scene, range: "86384-86395") == """
    86384,3599.291,35992.910,10.000,gallop,down,up,up,up,left_hind lands
    86385,3599.333,35993.330,10.000,gallop,down,up,up,up,
    86386,3599.375,35993.750,10.000,gallop,down,up,down,up,right_hind lands
    86387,3599.416,35994.160,10.000,gallop,up,up,down,up,left_hind lifts
    86388,3599.458,35994.580,10.000,gallop,up,down,up,up,left_fore lands; right_hind lifts
    86389,3599.500,35995.000,10.000,gallop,up,down,up,up,
    86390,3599.541,35995.410,10.000,gallop,up,up,up,down,right_fore lands; left_fore lifts
    86391,3599.583,35995.830,10.000,gallop,up,up,up,down,
    86392,3599.625,35996.250,10.000,gallop,up,up,up,up,right_fore lifts
    86393,3599.666,35996.660,10.000,gallop,up,up,up,up,
    86394,3599.708,35997.080,10.000,gallop,up,up,up,up,
    86395,3599.750,35997.500,10.000,gallop,down,up,up,up,left_hind lands
    """
}

test "a walk keeps its cycle as the speed changes, whatever rate the chart has" {
  varying = ride_at([(0, 0.5), (2, 1.3), (4, 0.8)])
  scene = with_cycle(varying, "walk", Cycle { frames: 30, fps: 25 })
  expect rows(scene, rate: 4) == """
    1,0.000,0.000,0.500,walk,down,up,down,down,
    2,0.250,0.137,0.600,walk,down,up,up,down,right_hind lifts
    3,0.500,0.299,0.700,walk,down,down,up,up,left_fore lands; right_fore lifts
    4,0.750,0.487,0.800,walk,up,down,down,up,right_hind lands; left_hind lifts
    5,1.000,0.699,0.900,walk,up,down,down,down,right_fore lands
    6,1.250,0.936,1.000,walk,down,up,down,down,left_fore lifts; left_hind lands
    7,1.500,1.199,1.100,walk,down,down,up,down,right_hind lifts; left_fore lands
    8,1.750,1.486,1.200,walk,down,down,up,up,right_fore lifts
    9,2.000,1.798,1.300,walk,up,down,down,up,right_hind lands; left_hind lifts
    10,2.250,2.116,1.238,walk,up,up,down,down,right_fore lands; left_fore lifts
    11,2.500,2.417,1.175,walk,down,up,down,down,left_hind lands
    12,2.750,2.703,1.113,walk,down,down,up,down,right_hind lifts; left_fore lands
    13,3.000,2.974,1.050,walk,down,down,down,up,right_fore lifts; right_hind lands
    14,3.250,3.229,0.988,walk,up,down,down,up,left_hind lifts
    15,3.500,3.468,0.925,walk,up,up,down,down,right_fore lands; left_fore lifts
    16,3.750,3.691,0.863,walk,down,up,up,down,left_hind lands; right_hind lifts
    """
}

test "a canter's cycle comes round at a rate that isn't whole" {
  scene = with_cycle(ride_at([(0, 5), (8, 6.2)]), "canter", Cycle { frames: 16, fps: 29.97 })
  expect rows(scene, rate: 29.97, range: "1-161", spacing: 16) == """
    1,0.000,0.000,5.000,canter,down,up,up,up,
    17,0.533,2.686,5.079,canter,down,up,up,up,left_fore lands; right_hind lands; left_hind lifts; right_fore lands; left_fore lifts; right_hind lifts; right_fore lifts; left_hind lands
    33,1.067,5.419,5.160,canter,down,up,up,up,left_fore lands; right_hind lands; left_hind lifts; right_fore lands; left_fore lifts; right_hind lifts; right_fore lifts; left_hind lands
    49,1.601,8.196,5.240,canter,down,up,up,up,left_fore lands; right_hind lands; left_hind lifts; right_fore lands; left_fore lifts; right_hind lifts; right_fore lifts; left_hind lands
    65,2.135,11.015,5.320,canter,down,up,up,up,left_fore lands; right_hind lands; left_hind lifts; right_fore lands; left_fore lifts; right_hind lifts; right_fore lifts; left_hind lands
    81,2.669,13.877,5.400,canter,down,up,up,up,left_fore lands; right_hind lands; left_hind lifts; right_fore lands; left_fore lifts; right_hind lifts; right_fore lifts; left_hind lands
    97,3.203,16.782,5.480,canter,down,up,up,up,left_fore lands; right_hind lands; left_hind lifts; right_fore lands; left_fore lifts; right_hind lifts; right_fore lifts; left_hind lands
    113,3.737,19.730,5.560,canter,down,up,up,up,left_fore lands; right_hind lands; left_hind lifts; right_fore lands; left_fore lifts; right_hind lifts; right_fore lifts; left_hind lands
    129,4.270,22.715,5.640,canter,down,up,up,up,left_fore lands; right_hind lands; left_hind lifts; right_fore lands; left_fore lifts; right_hind lifts; right_fore lifts; left_hind lands
    145,4.804,25.748,5.720,canter,down,up,up,up,left_fore lands; right_hind lands; left_hind lifts; right_fore lands; left_fore lifts; right_hind lifts; right_fore lifts; left_hind lands
    161,5.338,28.824,5.800,canter,down,up,up,up,left_fore lands; right_hind lands; left_hind lifts; right_fore lands; left_fore lifts; right_hind lifts; right_fore lifts; left_hind lands
    """
}

test "a walk has the longest cycle, beside a gallop with the shortest" {
  slow = with_cycle(ride_at([(0, 0.4), (3, 0.4)]), "walk", Cycle { frames: 2, fps: 1 })
  scene = with_cycle(slow, "gallop", Cycle { frames: 5, fps: 25 })
  expect rows(scene, rate: 2) == """
    1,0.000,0.000,0.400,walk,down,up,down,down,
    2,0.500,0.200,0.400,walk,down,down,up,down,right_hind lifts; left_fore lands
    3,1.000,0.400,0.400,walk,down,down,down,up,right_fore lifts; right_hind lands
    4,1.500,0.600,0.400,walk,up,down,down,down,left_hind lifts; right_fore lands
    5,2.000,0.800,0.400,walk,down,up,down,down,left_fore lifts; left_hind lands
    6,2.500,1.000,0.400,walk,down,down,up,down,right_hind lifts; left_fore lands
    """
}

test "a lift that falls due just after a frame's exact moment is never in that frame" {
  scene = with_cycle(ride_at([(0, 1.2), (4, 1.2)]), "walk", Cycle { frames: 23 })
  expect rows(scene, range: "20-68") == """
    20,0.791,0.949,1.200,walk,up,down,down,down,
    21,0.833,0.999,1.200,walk,up,down,down,down,
    22,0.875,1.050,1.200,walk,up,up,down,down,left_fore lifts
    23,0.916,1.099,1.200,walk,up,up,down,down,
    24,0.958,1.149,1.200,walk,down,up,down,down,left_hind lands
    25,1.000,1.200,1.200,walk,down,up,down,down,
    26,1.041,1.249,1.200,walk,down,up,down,down,
    27,1.083,1.299,1.200,walk,down,up,up,down,right_hind lifts
    28,1.125,1.350,1.200,walk,down,up,up,down,
    29,1.166,1.399,1.200,walk,down,up,up,down,
    30,1.208,1.449,1.200,walk,down,down,up,down,left_fore lands
    31,1.250,1.500,1.200,walk,down,down,up,down,
    32,1.291,1.549,1.200,walk,down,down,up,down,
    33,1.333,1.599,1.200,walk,down,down,up,up,right_fore lifts
    34,1.375,1.650,1.200,walk,down,down,up,up,
    35,1.416,1.699,1.200,walk,down,down,up,up,
    36,1.458,1.749,1.200,walk,down,down,down,up,right_hind lands
    37,1.500,1.800,1.200,walk,down,down,down,up,
    38,1.541,1.849,1.200,walk,down,down,down,up,
    39,1.583,1.899,1.200,walk,up,down,down,up,left_hind lifts
    40,1.625,1.950,1.200,walk,up,down,down,up,
    41,1.666,1.999,1.200,walk,up,down,down,up,
    42,1.708,2.049,1.200,walk,up,down,down,down,right_fore lands
    43,1.750,2.100,1.200,walk,up,down,down,down,
    44,1.791,2.149,1.200,walk,up,down,down,down,
    45,1.833,2.199,1.200,walk,up,up,down,down,left_fore lifts
    46,1.875,2.250,1.200,walk,up,up,down,down,
    47,1.916,2.299,1.200,walk,down,up,down,down,left_hind lands
    48,1.958,2.349,1.200,walk,down,up,down,down,
    49,2.000,2.400,1.200,walk,down,up,down,down,
    50,2.041,2.449,1.200,walk,down,up,up,down,right_hind lifts
    51,2.083,2.499,1.200,walk,down,up,up,down,
    52,2.125,2.550,1.200,walk,down,up,up,down,
    53,2.166,2.599,1.200,walk,down,down,up,down,left_fore lands
    54,2.208,2.649,1.200,walk,down,down,up,down,
    55,2.250,2.700,1.200,walk,down,down,up,down,
    56,2.291,2.749,1.200,walk,down,down,up,up,right_fore lifts
    57,2.333,2.799,1.200,walk,down,down,up,up,
    58,2.375,2.850,1.200,walk,down,down,up,up,
    59,2.416,2.899,1.200,walk,down,down,down,up,right_hind lands
    60,2.458,2.949,1.200,walk,down,down,down,up,
    61,2.500,3.000,1.200,walk,down,down,down,up,
    62,2.541,3.049,1.200,walk,up,down,down,up,left_hind lifts
    63,2.583,3.099,1.200,walk,up,down,down,up,
    64,2.625,3.150,1.200,walk,up,down,down,up,
    65,2.666,3.199,1.200,walk,up,down,down,down,right_fore lands
    66,2.708,3.249,1.200,walk,up,down,down,down,
    67,2.750,3.300,1.200,walk,up,down,down,down,
    68,2.791,3.349,1.200,walk,up,up,down,down,left_fore lifts
    """
}

test "after a shift, a cycle's rows come round with the same hooves and events" {
  quickening = ride_at([(0, 1.4), (2, 1.4), (4.62, 3), (20, 3)])
  chart = rows(with_cycle(quickening, "trot", Cycle { frames: 16 }), range: "200-480")
  cells = csv.rows(chart, ',')
  for i in 16..cells.size { expect cells[i][5..] == cells[i - 16][5..] }
}

test "a caption is quoted only if it has a comma, a quote or a line break" {
  (name, cell) = each(
    ("a,b", `"a,b"`),
    (`a"b`, `"a""b"`),
    ("a\nb", "\"a\nb\""),
    ("a\rb", "\"a\rb\""),
    (" =a;\tb ", " =a;\tb "),
    ("\u{feff}#tölt", "\u{feff}#tölt"),
  )

  expect rows(trotting(name), range: "1") == "1,0.000,0.000,3.500,{cell},down,up,up,down,"
}

// The plan's landings and lifts after `since` and up to `until`, as the chart should word them.
fn footfalls(plan: Plan, since: Int, until: Int) -> Text {
  var all = List<(Int, Int, Int, Text)>()
  for column, hoof in Hoof.all {
    for contact in plan.track(hoof).contacts {
      all.push((contact.landed, 0, column, "{hoof.name} lands"))
      all.push((contact.lifted, 1, column, "{hoof.name} lifts"))
    }
  }

  all.filter(it => since < it.0 <= until).sorted().map(it => it.3).join("; ")
}

type Few = Int where 1 <= it <= 30

test "any chart lists each footfall that it spans once, in order" (
  sketch: Sketch,
  rate: Rate,
  spacing: Few,
) {
  scene = sketch.scene_of(each(:as_drawn, :halting, :settled, :cycled))
  cells = csv.rows(rows(scene, rate, spacing: spacing), ',')
  until = (Number.read(cells[cells.size - 1][1]) else panic("it's a time")).units
  listed = cells.map(row => row[9]).filter(events => not events.is_empty())
  expect listed.join("; ") == footfalls(planner.plan(scene), 0, until)
}

test "a row is the same whichever other frames are chosen" (
  sketch: Sketch,
  rate: Rate,
  spacing: Few,
) {
  all = rows(sketch.scene(), rate, spacing: spacing)
  last = all.lines().last() else panic("a ride has a frame")
  expect rows(sketch.scene(), rate, range: last.cut(',').0, spacing: spacing) == last
}
