// Chooses the numbered frames that an animator draws from. Times are in milliseconds.
import ./scene { Number }

pub type Rate = Number where 1 <= it <= 120, "must be 1 to 120 frames a second"

// From each chosen frame's number to the next, as --every gives it.
pub type Spacing = Int where it >= 1, "must be at least 1"

// Both ends are included.
pub data Range { first: Int, last: Int } where 1 <= first <= last

pub Range is Shown {
  fn text(self) -> Text { "{@first}-{@last}" }
}

pub Range is FromText {
  misfit = "must be A or A-B, where frames count from 1 and B isn't before A"

  fn read(text: Str) -> Range? {
    (from, to) = text.cut('-')
    first = try from.parse_digits(10)
    last = try (to else from).parse_digits(10)
    if 1 <= first <= last { Range { first, last } } else { none }
  }
}

// With no range, it runs through the whole ride.
pub data Choice { rate: Rate, range: Range?, spacing: Spacing }

// `since` is the time of the frame that's `spacing` earlier, chosen or not, or 0 if there's none.
pub data Frame { number: Int, time: Int, since: Int }

pub data PastEnd { last: Int }

// Exact times are counted in microframes, which are millionths of a frame. A millisecond has a
// rate's `units` of them.
pub const frame_length = 1_000_000

// Frame n shows the millisecond in which (n - 1) / rate seconds falls. These two have their own
// million, so that they check `frame_length`.
pub spec fn shows(rate: Rate, number: Int, time: Int) -> Bool {
  time * rate.units <= (number - 1) * 1_000_000 < (time + 1) * rate.units
}

spec fn is_in_ride(rate: Rate, number: Int, duration: Int) -> Bool {
  (number - 1) * 1_000_000 < duration * rate.units
}

fn time_of(rate: Rate, number: Int) -> Int {
  require number >= 1
  claim shows(rate, number, result)

  (number - 1) * frame_length / rate.units
}

pub fn Choice.frames(self, duration: Int) -> List<Frame> {
  require duration > 0

  // Only a range that goes past the ride's end is refused.
  claim fails == (@range is some(range) and not is_in_ride(@rate, range.last, duration))

  // It takes frames `spacing` apart from the first on, and stops only at the range's end or the
  // ride's.
  claim if succeeds {
    first = @range?.first else 1
    next = first + result.size * @spacing
    (every i, frame in result { frame.number == first + i * @spacing }) and match @range {
      some(range) => next - @spacing <= range.last < next
      none => not is_in_ride(@rate, next, duration)
    }
  }

  claim if succeeds {
    every frame in result {
      shows(@rate, frame.number, frame.time)
        and 0 <= frame.time < duration
        and if frame.number > @spacing {
          shows(@rate, frame.number - @spacing, frame.since)
        } else {
          frame.since == 0
        }
    }
  }

  // Each frame takes up just where the one before left off.
  claim if succeeds {
    every i in 1..result.size { result[i].since == result[i - 1].time }
  }

  last = (duration * @rate.units).ceil_div(frame_length)
  range = @range else Range { first: 1, last }
  if range.last > last { fail PastEnd { last } }

  List.filled_by((range.last - range.first) / @spacing + 1, i => {
    number = range.first + i * @spacing
    since = if number > @spacing { time_of(@rate, number - @spacing) } else { 0 }
    Frame { number, time: time_of(@rate, number), since }
  })
}
