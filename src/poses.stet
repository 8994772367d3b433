// Chooses the moments of the animation's key poses, between which a player draws straight lines.
import ./planner { Plan }

const max_gap = 25  // milliseconds

// Every landing and lift is a key pose, or a player would start to move a hoof while it's down.
// So is the middle of every swing, or a quick one would skim along the ground.
pub fn key_times(plan: Plan) -> List<Int> {
  duration = plan.motion.duration
  var marks: List<Int> = [0, duration]
  for track in plan.tracks {
    for i, contact in track.contacts {
      marks.extend([contact.landed, contact.lifted])
      if track.contacts.get(i + 1) is some(next) { marks.push((contact.lifted + next.landed) / 2) }
    }
  }

  marks.retain(time => 0 <= time <= duration)
  marks.sort()

  var times: List<Int> = [0]
  for i in 1..marks.size {
    gap = marks[i] - marks[i - 1]
    pieces = gap.ceil_div(max_gap)
    for piece in 1..=pieces { times.push(marks[i - 1] + gap * piece / pieces) }
  }

  times
}
