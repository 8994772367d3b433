// How fast the horse goes and how far it has gone, at every millisecond.
//
// Times are milliseconds, speeds are millimeters a second, and places are micrometers, so a place
// is just a sum of speeds, and nothing is rounded.
import ./scene { Schedule }

// The motion goes on this long before and after the schedule, at its first and last speeds, so
// that the horse is already in its stride at both ends. It's over two of the slowest strides.
pub const margin = 8000

pub type Motion { pub readonly duration: Int, places: List<Int> }
  claim @duration >= 0 and @places.size == @duration + 2 * margin + 1 and @places[0] == 0

  // The horse never backs up.
  claim every j in 0..@places.size {
    every i in 0..j { @places[i] <= @places[j] }
  }

  // Its speed doesn't change until the schedule has begun.
  claim every time in -margin..=0 { @speed_at(time) == @speed_at(-margin) }

// `place` and `speed`, for claims, which need a value at any time.
pub spec fn Motion.place_at(self, time: Int) -> Int {
  if 0 <= time + margin < @places.size { @places[time + margin] } else { 0 }
}

pub spec fn Motion.speed_at(self, time: Int) -> Int { @place_at(time + 1) - @place_at(time) }

// Whether the horse is on the move from `start` until just before `end`.
pub spec fn Motion.is_moving(self, start: Int, end: Int) -> Bool {
  every time in start..end { @speed_at(time) > 0 }
}

// When the halt began, if the horse is stopped at this time.
pub spec fn Motion.halt_began(self, time: Int) -> Int {
  opaque

  decreases time + margin
  claim min(time, -margin) <= result <= time

  if time > -margin and @speed_at(time - 1) == 0 { @halt_began(time - 1) } else { time }
}

fn scheduled_speed(schedule: Schedule, time: Int) -> Size {
  claim if time <= 0 { result == schedule[0].speed.units }

  next = schedule.partition_point(point => point.time.units <= time)
  if next == 0 { return schedule[0].speed.units }
  from = schedule[next - 1]
  to = schedule.get(next) else return from.speed.units
  gain = to.speed.units - from.speed.units
  from.speed.units + gain * (time - from.time.units) / (to.time.units - from.time.units)
}

pub fn Motion.new(schedule: Schedule) -> Motion {
  duration = schedule[schedule.size - 1].time.units
  var places: List<Int> = [0], place = 0
  for time in -margin..duration + margin {
    invariant places.size == time + margin + 1 and places[0] == 0 and places.last() == place

    invariant every i in 1..min(places.size, margin + 2) {
      places[i] - places[i - 1] == schedule[0].speed.units
    }

    place += scheduled_speed(schedule, time)
    places.push(place)
  }

  Motion { duration, places }
}

pub fn Motion.place(self, time: Int) -> Int { @places[time + margin] }

// The speed in the millisecond that begins at this time.
pub fn Motion.speed(self, time: Int) -> Int { @place(time + 1) - @place(time) }

// The millisecond in which the body goes past this place, if it ever does.
pub fn Motion.time_passing(self, place: Int) -> Int? {
  claim every time in -margin..=@duration + margin {
    (@place_at(time) > place) == (result is some(passing) and passing < time)
  }

  next = @places.partition_point(reached => reached <= place)
  if next < @places.size { next - 1 - margin } else { none }
}

// The mean speed over the second around this time, which has no sudden jumps.
pub fn Motion.eased_speed(self, time: Int) -> Int {
  (@place(time + 500) - @place(time - 500)) / 1000
}
