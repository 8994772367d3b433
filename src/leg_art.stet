// Puts flesh on a leg's bones. A whole leg is drawn from its toe, so the hoof moves only if that
// one point does.
import markup
import vectors { vec2 }
import ./carriage { Carriage, Vector }
import ./footfall_bar
import ./limb { Limb, drawn }
import ./planner { Plan }
import ./scene { Body, Hoof }
import ./svg { Point, Reel }
import ./timeline

// Neither the hoof nor its light goes any farther from the toe, in the drawing.
pub const hoof_radius = 125

// A cut across the leg, from its front edge to its back edge.
data Section { front: Vector, back: Vector }

// The cut is square to the line that runs up the leg from `below` to `above`.
fn section(middle: Vector, below: Vector, above: Vector, front: F64, back: F64) -> Section {
  backward = (above - below).normalize_or_zero().perpendicular()
  Section { front: middle - backward * front, back: middle + backward * back }
}

fn on_bone(below: Vector, above: Vector, share: F64, front: F64, back: F64) -> Section {
  section(below.mix(above, share), below, above, front, back)
}

fn at_joint(below: Vector, joint: Vector, above: Vector, front: F64, back: F64) -> Section {
  section(
    joint,
    (below - joint).normalize_or_zero(),
    (above - joint).normalize_or_zero(),
    front,
    back,
  )
}

fn outline(sections: [Section]) -> List<Point> {
  sections.map(cut => drawn(cut.front)) + sections.reversed().map(cut => drawn(cut.back))
}

fn foreleg(body: Body, limb: Limb) -> List<Section> {
  shoulder = 0.1 * F64(body.length)
  [
    at_joint(limb.fetlock, limb.lower, limb.upper, 0.026, 0.02),
    on_bone(limb.lower, limb.upper, 0.22, 0.02, 0.02),
    on_bone(limb.lower, limb.upper, 0.7, 0.044, 0.036),
    at_joint(limb.lower, limb.upper, limb.pivot, 0.052, 0.052),
    on_bone(limb.upper, limb.pivot, 0.45, shoulder, 0.07),
    on_bone(limb.upper, limb.pivot, 1, 0.05, 0.05),
  ]
}

fn hind_leg(body: Body, limb: Limb) -> List<Section> {
  gaskin = on_bone(limb.lower, limb.upper, 0.62, 0.046, 0.066)
  buttock = limb.pivot + vec2(-0.15 * F64(body.length), -0.04)
  [
    at_joint(limb.fetlock, limb.lower, limb.upper, 0.024, 0.04),
    on_bone(limb.lower, limb.upper, 0.25, 0.022, 0.032),
    gaskin,
    Section {
      front: at_joint(limb.lower, limb.upper, limb.pivot, 0.035, 0).front,
      back: gaskin.back.mix(buttock, 0.5).mix(limb.upper, 0.06),
    },
    Section { front: limb.pivot + vec2(0.14, -0.02), back: buttock },
    Section { front: limb.pivot + vec2(0.06, 0.06), back: limb.pivot + vec2(-0.06, 0.06) },
  ]
}

fn flesh(body: Body, hoof: Hoof, limb: Limb) -> List<Point> {
  foot: List<Section> = [
    on_bone(limb.coronet, limb.fetlock, 0, 0.02, 0.02),
    on_bone(limb.coronet, limb.fetlock, 0.5, 0.015, 0.015),
    at_joint(limb.coronet, limb.fetlock, limb.lower, 0.019, 0.026),
    on_bone(limb.fetlock, limb.lower, 0.25, 0.013, 0.014),
    on_bone(limb.fetlock, limb.lower, 0.78, 0.013, 0.016),
  ]

  outline(foot + if hoof.is_fore { foreleg(body, limb) } else { hind_leg(body, limb) })
}

// A bandage on the cannon, in the color of the hoof's row in the footfall bar.
fn bandage(limb: Limb) -> List<Point> {
  outline([0.2, 0.72].map(share => on_bone(limb.fetlock, limb.lower, share, 0.016, 0.018)))
}

// Points in the drawing whose hull holds the leg, its hoof and its light.
pub fn hull(body: Body, hoof: Hoof, limb: Limb) -> List<Point> {
  ends = [-hoof_radius, hoof_radius]
  foot = ends.flat_map(x => ends.map(y => Point { x, y }))
  (flesh(body, hoof, limb) + bandage(limb) + foot).map(point => {
    Point { x: limb.toe.x + point.x, y: limb.toe.y + point.y }
  })
}

// The ground lights up below the hoof while it's planted.
fn light(plan: Plan, hoof: Hoof, reel: Reel) -> Html {
  color = footfall_bar.color(hoof)
  spot: Html = "<ellipse cx='-40' cy='4' rx='85' ry='17' fill='{color}' stroke='none'/>"
  if reel.is_still() {
    return if timeline.is_down(plan, hoof, reel.times[0]) { spot } else { "" }
  }

  svg.shown_during(timeline.stances(plan, hoof), plan.motion.duration, spot)
}

// `carriages` has one for each of the reel's poses. The drawing's x counts from `origin`.
pub fn draw(
  body: Body,
  plan: Plan,
  hoof: Hoof,
  reel: Reel,
  carriages: [Carriage],
  origin: Int,
) -> Html {
  limbs = List.filled_by(carriages.size, i => {
    Limb(body, hoof, plan.track(hoof), plan.motion, carriages[i], reel.times[i])
  })

  leg = reel.polygon(limbs.map(limb => flesh(body, hoof, limb)))
  wrap = reel.polygon(limbs.map(bandage))
  horn = reel.turning(limbs.map(limb => -limb.roll), "<path d='M0 0H-88L-86-32L-34-56Z'/>")
  color = footfall_bar.color(hoof)
  parts: Html =
    "{leg}<g fill='{color}' stroke='{color}'>{wrap}</g><g fill='#2b2523' stroke='none'>{horn}</g>"

  toes = limbs.map(limb => Point { ..limb.toe, x: limb.toe.x - origin })
  whole: Html = "{light(plan, hoof, reel)}{parts}"
  "<g class='{hoof.name} leg'>{reel.moving(toes, whole)}</g>\n"
}
