// How fast the horse goes and how far it has gone, at every millisecond.
//
// Times are milliseconds, speeds are millimeters a second, and places are micrometers, so a place
// is just a sum of speeds, and nothing is rounded.
import ./scene { Schedule }

// The motion goes on this long before and after the schedule, at its first and last speeds, so
// that the horse is already in its stride at both ends. It's over two of the slowest strides.
pub const margin = 8000

pub type Motion { pub readonly duration: Int, places: List<Int> }

fn scheduled_speed(schedule: Schedule, time: Int) -> Int {
  next = schedule.partition_point(point => point.time.units <= time)
  if next == 0 { return schedule[0].speed.units }
  from = schedule[next - 1]
  to = schedule.get(next) else return from.speed.units
  gain = to.speed.units - from.speed.units
  from.speed.units + gain * (time - from.time.units) / (to.time.units - from.time.units)
}

pub fn Motion.new(schedule: Schedule) -> Motion {
  duration = schedule[schedule.size - 1].time.units
  var places: List<Int> = [0], place = 0
  for time in -margin..duration + margin {
    place += scheduled_speed(schedule, time)
    places.push(place)
  }

  Motion { duration, places }
}

pub fn Motion.place(self, time: Int) -> Int { @places[time + margin] }

// The speed in the millisecond that begins at this time.
pub fn Motion.speed(self, time: Int) -> Int { @place(time + 1) - @place(time) }

// The mean speed over the second around this time, which has no sudden jumps.
pub fn Motion.eased_speed(self, time: Int) -> Int {
  (@place(time + 500) - @place(time - 500)) / 1000
}
