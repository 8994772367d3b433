import ./horse
import ./planner { Plan }
import ./samples { Sketch, ride }
import ./scene { Scene }

fn limb_at(body: Body, plan: Plan, hoof: Hoof, time: Int) -> Limb {
  Limb(body, hoof, plan.track(hoof), plan.motion, Carriage(body, plan, time), time)
}

fn has_length(from: Vector, to: Vector, length: F64) -> Bool {
  (to - from).length().is_near(length, 1e-6)
}

fn is_whole(limb: Limb, hoof: Hoof) -> Bool {
  has_length(limb.coronet, limb.fetlock, pastern)
    and if hoof.is_fore {
      has_length(limb.fetlock, limb.lower, fore_cannon)
        and has_length(limb.lower, limb.upper, forearm)
        and 0.15 < (limb.pivot - limb.upper).length() < 0.38
    } else {
      has_length(limb.fetlock, limb.lower, hind_cannon)
        and has_length(limb.lower, limb.upper, tibia)
        and has_length(limb.upper, limb.pivot, femur)
    }
}

fn check_limbs(scene: Scene) {
  plan = planner.plan(scene)
  for time in 0..plan.motion.duration by 11 {
    carried = Carriage(scene.body, plan, time)
    middle = vec2(heights(scene.body, plan.motion.place(time)), 0.0)
    for hoof in Hoof.all {
      limb = Limb(scene.body, hoof, plan.track(hoof), plan.motion, carried, time)
      expect is_whole(limb, hoof)
      expect limb.toe.y <= 0

      // The top of the leg is on the body, give or take the rounding of each.
      on_body = drawn(middle + carried.pivot(scene.body, hoof))
      top = drawn(limb.pivot)
      expect (limb.toe.x + top.x - on_body.x).abs() <= 1
      expect (limb.toe.y + top.y - on_body.y).abs() <= 1
    }
  }
}

test "in the example, bones keep their lengths, and join the hoof to the body" {
  check_limbs(ride())
}

test "in any scene, bones keep their lengths, and join the hoof to the body" (sketch: Sketch) {
  for scene in sketch.scenes() { check_limbs(scene) }
}

test "a leg reaches all that the planner may ask, however the body rides" {
  body = Body { length: each(0.7, 1.6) }
  hoof = each(Hoof.all)
  sinks = [0.0, carriage.max_sink / 2, carriage.max_sink]
  for ahead in -horse.reach..=horse.reach {
    contact = Contact { landed: 0, lifted: 1, from: 0, to: 0, place: ahead * body.height.units }
    foot = planted_foot(body, hoof, contact, 0)
    for fore in sinks {
      for hind in sinks {
        pitch = ((hind - fore) / (2 * carriage.pivot_offset(body, :left_fore))).asin()
        carried = Carriage { height: pivot_height - (fore + hind) / 2, pitch, vigor: 0 }
        expect is_whole(bent(hoof, foot, Point { x: 0, y: 0 }, carried.pivot(body, hoof)), hoof)
      }
    }
  }
}

test "a hoof leaves its print and reaches the next one without a jump" {
  scene = ride()
  plan = planner.plan(scene)
  hoof = each(Hoof.all)
  for contact in plan.track(hoof).contacts {
    for time in [contact.landed - 1, contact.lifted + 1] {
      if not 0 <= time <= plan.motion.duration { continue }
      toe = limb_at(scene.body, plan, hoof, time).toe
      expect (toe.x - hoof_print(scene.body, hoof, contact).x).abs() <= 2 and -3 <= toe.y <= 0
    }
  }
}
