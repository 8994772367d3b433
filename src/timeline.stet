// What the plan shows during the schedule, without the margins before and after it. The stage and
// the footfall bar both draw from this, so they agree.
import ./planner { Plan }
import ./scene { Hoof, Scene }
import ./svg { Span }

pub data Caption { span: Span, text: Text, is_shifting: Bool }

fn visible(plan: Plan, from: Int, to: Int) -> Span? {
  span = Span { start: max(from, 0), end: min(to, plan.motion.duration) }
  if span.start < span.end { span } else { none }
}

pub fn stances(plan: Plan, hoof: Hoof) -> List<Span> {
  plan.track(hoof).contacts.filter_map(contact => visible(plan, contact.landed, contact.lifted))
}

pub fn captions(scene: Scene, plan: Plan) -> List<Caption> {
  var found = List<Caption>()
  for i, spell in plan.spells {
    name = scene.gaits[spell.gait].name
    end = plan.spells.get(i + 1)?.began else plan.motion.duration
    stood = spell.stood else end
    settled = spell.settled else stood
    if visible(plan, spell.began, settled) is some(span) {
      found.push(Caption { span, text: "shifting to {name}", is_shifting: true })
    }

    if visible(plan, settled, stood) is some(span) {
      found.push(Caption { span, text: name, is_shifting: false })
    }

    if visible(plan, stood, end) is some(span) {
      found.push(Caption { span, text: "standing", is_shifting: false })
    }
  }

  found
}
