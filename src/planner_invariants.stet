// What the planner knows between one millisecond and the next.
part of planner

// The plan's rules for a halt hold so far.
spec fn halts_well(horse: Horse, motion: Motion) -> Bool {
  every time in -margin..horse.time() {
    if motion.speed_at(time) == 0 {
      rules.is_supported(horse.at(time - 1, motion), horse.at(time, motion))
        and rules.squares_up(horse.at(time - 1, motion), horse.at(time, motion))
    }
  }
}

// The plan's rules for a spell hold of what the horse did in this one.
spec fn Spell.is_borne_out(self, horse: Horse, scene: Scene, motion: Motion) -> Bool {
  @gait < scene.gaits.size and every time in @began..@ended {
    hooves = horse.at(time, motion)
    rules.suits(scene, @gait, motion.speed_at(time))
      and @is_standing(time) == rules.are_square(hooves)
      and if @is_settled(time) and motion.speed_at(time) > 0 {
        rules.are_in_turn(scene.gaits[@gait], hooves, @head_start)
      }
  }
}

// The horse is doing what this spell says, so it can go on with it.
spec fn Spell.is_under_way(
  self,
  horse: Horse,
  gait: Gait,
  motion: Motion,
  last_speed: Int,
) -> Bool {
  @ended == horse.time()
    and @is_in_order()
    and horse.aims_at(gait)
    and (last_speed == 0 or horse.is_on_time())
    and (if @stood is not none {
      last_speed == 0 and rules.are_square(horse.at(@ended - 1, motion))
    })
    and (if @settled is not none {
      horse.has_shifted()
        and horse.head_start() == @head_start
        and (last_speed == 0 or horse.is_in_step())
    })
}
