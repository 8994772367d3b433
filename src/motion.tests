import ./samples { ride_at }

test "speed runs straight from point to point, and holds outside the schedule" {
  motion = Motion(ride_at([(0, 1), (2, 5), (3, 2)]).speeds)
  expect motion.duration == 3000
  speeds = [-margin, 0, 1000, 2000, 2500, 3000, 3000 + margin - 1].map(time => motion.speed(time))
  expect speeds == [1000, 1000, 3000, 5000, 3500, 2000, 2000]
  expect motion.eased_speed(1000) == 2999
}

test "two seconds at 3 m/s cover six meters" {
  motion = Motion(ride_at([(0, 3), (2, 3)]).speeds)
  expect motion.place(2000) - motion.place(0) == 6_000_000
}
