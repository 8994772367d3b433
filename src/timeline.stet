// What the plan shows during the schedule, without the margins before and after it. Every output
// draws from this, so they agree.
import ./planner { Plan }
import ./rules
import ./scene { Hoof, Scene }
import ./svg { Span }

pub data Caption { span: Span, text: Text, is_shifting: Bool }

fn visible(plan: Plan, from: Int, to: Int) -> Span? {
  span = Span { start: max(from, 0), end: min(to, plan.motion.duration) }
  if span.start < span.end { span } else { none }
}

pub fn stances(plan: Plan, hoof: Hoof) -> List<Span> {
  // At each moment of the schedule, the hoof is shown as down exactly when it is.
  claim every time in 0..plan.motion.duration {
    result.any(span => span.start <= time < span.end)
      == plan.tracks[Int(hoof)].at(time, plan.motion).is_down
  }

  plan.track(hoof).contacts.filter_map(contact => visible(plan, contact.landed, contact.lifted))
}

// Whether the hoof is down for this whole millisecond, which it isn't in the one that it lifts in.
// `Track.footing` is about the millisecond's first instant, when the toe is still on its print.
pub fn is_down(plan: Plan, hoof: Hoof, time: Int) -> Bool {
  // This is what `stances` claims too, so a frame agrees with the animation.
  claim result == plan.tracks[Int(hoof)].at(time, plan.motion).is_down

  track = plan.track(hoof)
  landings = track.landings_by(time)
  landings > 0 and time < track.contacts[landings - 1].lifted
}

// The captions follow each other from 0 to this time, with no gap or overlap.
spec fn cover(captions: [Caption], end: Int) -> Bool {
  (captions.last()?.span.end else 0) == end and every i, caption in captions {
    caption.span.start < caption.span.end
      and caption.span.start == if i == 0 { 0 } else { captions[i - 1].span.end }
  }
}

// It says "standing" exactly when the horse is stopped and square.
spec fn tells_standing(caption: Caption, plan: Plan) -> Bool {
  every time in caption.span.start..caption.span.end {
    (caption.text == "standing") == rules.are_square(plan.at(time))
  }
}

// Unless the horse is standing, it names the spell's gait, with "shifting to" until that has
// settled.
spec fn tells_gait(caption: Caption, scene: Scene, plan: Plan) -> Bool {
  any spell in plan.spells {
    spell.began <= caption.span.start
      and caption.span.end <= spell.ended
      and spell.gait < scene.gaits.size
      and every time in caption.span.start..caption.span.end {
        name = scene.gaits[spell.gait].name
        if spell.is_standing(time) {
          not caption.is_shifting
        } else if spell.is_settled(time) {
          caption.text == name and not caption.is_shifting
        } else {
          caption.text == "shifting to " + name and caption.is_shifting
        }
      }
  }
}

pub fn captions(scene: Scene, plan: Plan) -> List<Caption> {
  // There's one caption at every moment of the schedule.
  claim cover(result, plan.motion.duration)

  claim every caption in result {
    tells_standing(caption, plan) and tells_gait(caption, scene, plan)
  }

  var found = List<Caption>()
  for i, spell in plan.spells {
    invariant cover(
      found,
      (plan.spells.get(i)?.began else plan.motion.duration).clamp(0, plan.motion.duration),
    )

    name = scene.gaits[spell.gait].name
    stood = spell.stood else spell.ended
    settled = spell.settled else stood
    if visible(plan, spell.began, settled) is some(span) {
      found.push(Caption { span, text: "shifting to {name}", is_shifting: true })
    }

    if visible(plan, settled, stood) is some(span) {
      found.push(Caption { span, text: name, is_shifting: false })
    }

    if visible(plan, stood, spell.ended) is some(span) {
      found.push(Caption { span, text: "standing", is_shifting: false })
    }
  }

  found
}

// The captions are all of a ride's.
pub fn caption_at(captions: [Caption], time: Int) -> read Caption {
  require 0 <= time < (captions.last()?.span.end else 0)
  claim if cover(captions, captions.last()?.span.end else 0) {
    captions.has(result) and result.span.start <= time < result.span.end
  }

  captions[captions.partition_point(caption => caption.span.start <= time) - 1]
}
