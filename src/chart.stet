// The ride as CSV, with a row for each frame.
import ./film { Frame }
import ./planner { Plan }
import ./scene { Hoof, Number, Scene }
import ./timeline { Caption }

type Action = lands | lifts
data Event { time: Int, action: Action, hoof: Hoof }

spec fn happens(plan: Plan, event: Event) -> Bool {
  any contact in plan.tracks[Int(event.hoof)].contacts {
    event.time == if event.action == :lands { contact.landed } else { contact.lifted }
  }
}

// By time, then landings before lifts, and then by column.
spec fn rank(event: Event) -> Int { event.time * 8 + Int(event.action) * 4 + Int(event.hoof) }

spec fn is_down(plan: Plan, hoof: Hoof, time: Int) -> Bool {
  plan.tracks[Int(hoof)].at(time, plan.motion).is_down
}

// A stance or a swing lasts at least a millisecond, so every landing and lift shows as a change
// from one to the next.
proof fn shows_as_change(plan: Plan, event: Event) {
  claim happens(plan, event)
    == (is_down(plan, event.hoof, event.time) == (event.action == :lands)
      and is_down(plan, event.hoof, event.time - 1) == (event.action == :lifts))
}

fn hooves_down(plan: Plan, time: Int) -> List<Bool> {
  claim result.size == 4
  claim every hoof in Hoof.all { result[Int(hoof)] == is_down(plan, hoof, time) }

  Hoof.all.map(hoof => timeline.is_down(plan, hoof, time))
}

// It has just the landings and lifts that rank from `first` to just before `next`, each once and in
// order.
spec fn lists(plan: Plan, events: [Event], first: Int, next: Int) -> Bool {
  (every i in 1..events.size { rank(events[i - 1]) < rank(events[i]) }) and every event: Event {
    events.has(event) == (first <= rank(event) < next and happens(plan, event))
  }
}

fn events(plan: Plan, since: Int, until: Int) -> List<Event> {
  require since <= until

  // It has just the landings and lifts after `since` and up to `until`, each once and in order.
  claim every event: Event {
    result.has(event) == (since < event.time <= until and happens(plan, event))
  }

  claim every i in 1..result.size { rank(result[i - 1]) < rank(result[i]) }

  var found = List<Event>(), before = hooves_down(plan, since)
  for time in since + 1..until + 1 {
    invariant every hoof in Hoof.all { before[Int(hoof)] == is_down(plan, hoof, time - 1) }

    down = hooves_down(plan, time)
    for i, action in Action.all {
      for column, hoof in Hoof.all {
        invariant lists(plan, found, (since + 1) * 8, time * 8 + i * 4 + column)

        event = Event { time, action, hoof }
        proof shows_as_change(plan, event)
        if down[column] != before[column] and down[column] == (action == :lands) {
          found.push(event)
        }
      }
    }

    before = down
  }

  found
}

fn thousandths(count: Int) -> Text { Number.units(count).text() }

// csv.Writer would also quote a caption that begins with a byte-order mark.
fn cell(text: Str) -> Text {
  is_plain = text.find_in(ascii_set(",\"\r\n")) is none
  if is_plain { text } else { `"` + text.replace(`"`, `""`) + `"` }
}

fn row(plan: Plan, captions: [Caption], frame: Frame) -> Text {
  time = frame.time
  micrometers = plan.motion.place(time) - plan.motion.place(0)
  measures = [time, micrometers / 1000, plan.motion.speed(time)].map(thousandths).join(",")
  caption = cell(timeline.caption_at(captions, time).text)
  hooves = hooves_down(plan, time).map(down => if down { "down" } else { "up" }).join(",")
  steps = events(plan, frame.since, time).map(event => "{event.hoof.name} {event.action.name}")
  "{frame.number},{measures},{caption},{hooves},{steps.join("; ")}\n"
}

pub fn write(scene: Scene, plan: Plan, frames: [Frame]) -> Text {
  captions = timeline.captions(scene, plan)
  var chart =
    "frame,time,distance,speed,caption,{Hoof.all.map(hoof => hoof.name).join(",")},events\n"
  for frame in frames { chart.add(row(plan, captions, frame)) }
  chart
}
