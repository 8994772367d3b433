// Which gait suits the speed. The horse takes up a gait at its from_speed, and keeps it until the
// speed is more than a wobble below that. Gaits are named by their place in the scene's list.
import ./motion { Motion, margin }
import ./rules
import ./scene { Scene }
import ./support

// The horse keeps one gait from `began` until just before `ended`. After that, it first takes up a
// gait that flies at `grounded_until`, which is the motion's end if it never does.
pub data Stint { gait: Size, began: Int, ended: Int, grounded_until: Int }

// The fastest gait whose from_speed has been reached.
fn first_gait(scene: Scene, speed: Size) -> Size {
  claim rules.suits(scene, result, speed)

  scene.gaits.find_last_where(gait => gait.from_speed.units <= speed)
    else panic("the first gait is from 0")
}

fn next_gait(scene: Scene, gait: Size, speed: Size) -> Size {
  proved require gait < scene.gaits.size
  claim rules.suits(scene, result, speed) and rules.may_change(scene, gait, result, speed)
  claim (result == gait) == rules.suits(scene, gait, speed)

  var next = gait
  while next + 1 < scene.gaits.size and speed >= scene.gaits[next + 1].from_speed.units {
    next += 1
  }

  while next > 0 and speed < scene.gaits[next].from_speed.units - scene.wobble.units { next -= 1 }
  next
}

// The stints follow each other from the start of the motion to this time. Each has a gait that
// suits its speeds, and that the speed called for as it began.
pub spec fn follow_speed(stints: [Stint], end: Int, scene: Scene, motion: Motion) -> Bool {
  stints.size > 0
    and stints[0].began == -margin
    and stints[stints.size - 1].ended == end
    and (every stint in stints {
      stint.began < stint.ended
        and stint.gait < scene.gaits.size
        and every time in stint.began..stint.ended {
          rules.suits(scene, stint.gait, motion.speed_at(time))
        }
    })
    and every i in 1..stints.size {
      (before, stint) = (stints[i - 1], stints[i])
      stint.began == before.ended
        and stint.gait != before.gait
        and rules.may_change(scene, before.gait, stint.gait, motion.speed_at(stint.began))
    }
}

// The gaits of the whole ride, in order.
pub fn stints(scene: Scene, motion: Motion) -> List<Stint> {
  claim follow_speed(result, motion.duration + margin, scene, motion)

  end = motion.duration + margin
  var found = List<Stint>(), gait = first_gait(scene, motion.speed(-margin)), began = -margin
  for time in -margin + 1..end {
    invariant follow_speed(
      found + [Stint { gait, began, ended: time, grounded_until: end }],
      time,
      scene,
      motion,
    )

    next = next_gait(scene, gait, motion.speed(time))
    if next != gait {
      found.push(Stint { gait, began, ended: time, grounded_until: end })
      gait = next
      began = time
    }
  }

  found.push(Stint { gait, began, ended: end, grounded_until: end })
  for i in reverse 1..found.size {
    later = found[i]
    is_flying = support.flies(scene.gaits[later.gait])
    found[i - 1].grounded_until = if is_flying { later.began } else { later.grounded_until }
  }

  found
}
