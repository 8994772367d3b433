// The ride as CSV, with a row for each frame.
import arrays
import ./film { Frame }
import ./planner { Plan }
import ./scene { Hoof, Number, Scene }
import ./timeline { Caption }

type Action = lands | lifts
data Event { time: Int, action: Action, hoof: Hoof }

spec fn happens(plan: Plan, event: Event) -> Bool {
  any contact in plan.tracks[Int(event.hoof)].contacts {
    event.time == if event.action == :lands { contact.landed } else { contact.lifted }
  }
}

// By time, then landings before lifts, and then by column.
spec fn rank(event: Event) -> Int { event.time * 8 + Int(event.action) * 4 + Int(event.hoof) }

fn hooves_down(plan: Plan, time: Int) -> [Bool; 4] {
  arrays.map(Hoof.all, hoof => timeline.is_down(plan, hoof, time))
}

// A stance or a swing lasts at least a millisecond, so looking at each one misses no step.
fn events(plan: Plan, since: Int, until: Int) -> List<Event> {
  // It has just the landings and lifts after `since` and up to `until`, each once and in order.
  claim every event: Event {
    result.has(event) == (since < event.time <= until and happens(plan, event))
  }

  claim every i in 1..result.size { rank(result[i - 1]) < rank(result[i]) }

  var found = List<Event>(), before = hooves_down(plan, since)
  for time in since + 1..until + 1 {
    down = hooves_down(plan, time)
    for action in Action.all {
      for hoof in Hoof.all {
        if down[Int(hoof)] != before[Int(hoof)] and down[Int(hoof)] == (action == :lands) {
          found.push(Event { time, action, hoof })
        }
      }
    }

    before = down
  }

  found
}

fn thousandths(count: Int) -> Text { Number.units(count).text() }

// csv.Writer would also quote a caption that begins with a byte-order mark.
fn cell(text: Str) -> Text {
  is_plain = text.find_in(ascii_set(",\"\r\n")) is none
  if is_plain { text } else { `"` + text.replace(`"`, `""`) + `"` }
}

fn row(plan: Plan, captions: [Caption], frame: Frame) -> Text {
  time = frame.time
  micrometers = plan.motion.place(time) - plan.motion.place(0)
  measures = [time, micrometers / 1000, plan.motion.speed(time)].map(thousandths).join(",")
  caption = cell(timeline.caption_at(captions, time).text)
  hooves = hooves_down(plan, time).map(is_down => if is_down { "down" } else { "up" }).join(",")
  steps = events(plan, frame.since, time).map(event => "{event.hoof.name} {event.action.name}")
  "{frame.number},{measures},{caption},{hooves},{steps.join("; ")}\n"
}

pub fn write(scene: Scene, frames: [Frame]) -> Text {
  plan = planner.plan(scene)
  captions = timeline.captions(scene, plan)
  var chart =
    "frame,time,distance,speed,caption,{Hoof.all.map(hoof => hoof.name).join(",")},events\n"
  for frame in frames { chart.add(row(plan, captions, frame)) }
  chart
}
