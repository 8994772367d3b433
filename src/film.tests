fn choice(rate: Rate, range: Str, spacing: Spacing) -> Choice {
  Choice { rate, range: Range.read(range), spacing }
}

test "a range is one frame or two, in order" {
  expect Range.read("7") == Range { first: 7, last: 7 }
  expect Range.read("24-36") == Range { first: 24, last: 36 }
  expect Range.read(each("", "0", "0-3", "5-4", "-3", "3-", "1-2-3", "1.5", "+1", "1 - 2")) is none
}

test "a frame shows the millisecond that it falls in" {
  expect choice(24, "1-4", 1).frames(1000).map(frame => frame.time) == [0, 41, 83, 125]
  expect choice(29.97, "31", 1).frames(3000) == [Frame { number: 31, time: 1001, since: 967 }]
}

test "the ride has every frame that comes before its end" {
  (rate, duration, last) =
    each((24_000, 2000, 48), (24_000, 2001, 49), (1000, 1, 1), (120_000, 3_600_000, 432_000))
  expect choice(Number.units(rate), "", 1).frames(duration).size == last
  expect choice(Number.units(rate), "{last}", 1).frames(duration).size == 1
  expect choice(Number.units(rate), "1-{last + 1}", 1000).frames(duration) fails PastEnd { last }
}

test "frames keep their numbers, and look back by their spacing, or else to the start" {
  expect choice(10, "3-12", 4).frames(2000) == [
    Frame { number: 3, time: 200, since: 0 },
    Frame { number: 7, time: 600, since: 200 },
    Frame { number: 11, time: 1000, since: 600 },
  ]

  expect choice(10, "6", 4).frames(2000) == [Frame { number: 6, time: 500, since: 100 }]
}

test "a spacing may be longer than the ride" {
  expect choice(10, "3-12", Int.max_value()).frames(2000)
    == [Frame { number: 3, time: 200, since: 0 }]
}
