// Why the hooves land in their listed order. Each lands on its beat, and the beats are in order.
part of horse

spec fn Horse.landing(self, hoof: Hoof) -> Int { @legs[Int(hoof)].rhythm.landing }

// Every leg is in this gait, or on its way there, and they all begin its stride on the same beat.
pub spec fn Horse.aims_at(self, gait: Gait) -> Bool {
  opaque

  every hoof in Hoof.all {
    goal = @legs[Int(hoof)].rhythm.goal
    goal.stance == gait.down(hoof) * (stride / 1000)
      and goal.beat - @legs[0].rhythm.goal.beat
        == (gait.lands(hoof) - gait.lands(:left_hind)) * (stride / 1000)
  }
}

// No lift is so overdue that its hoof could miss its next landing. Only a halt can upset this.
pub spec fn Horse.is_on_time(self) -> Bool {
  opaque

  every leg in @legs {
    if leg.lift_beat() is some(lift) { @beat < lift + max_tempo }
  }
}

pub spec fn Horse.has_shifted(self) -> Bool {
  every leg in @legs { leg.rhythm.steps_left == 0 }
}

// No leg is a whole stride ahead of another.
pub spec fn Horse.is_in_step(self) -> Bool {
  opaque

  every a in Hoof.all {
    every b in Hoof.all { @landing(a) - @landing(b) < stride }
  }
}

// The landings that each hoof made before the stride that its goal is in, or would have in this
// rhythm. It stays the same once the legs have shifted.
pub spec fn Horse.head_start(self) -> Tally {
  opaque

  claim result.counts.size == 4

  Tally {
    counts: [
      @legs[0].head_start(),
      @legs[1].head_start(),
      @legs[2].head_start(),
      @legs[3].head_start(),
    ],
  }
}

// Hooves whose next landings are within a stride of each other have landed in turn.
proof fn beats_give_turns(horse: Horse, gait: Gait, motion: Motion) {
  require horse.follows(motion) and horse.aims_at(gait) and horse.has_shifted()
  require horse.is_in_step()
  claim rules.are_in_turn(gait, horse.at(horse.time() - 1, motion), horse.head_start())

  scene.lands_as_listed(gait)
}

// On the move, the hooves that land are just those whose beats have come.
proof fn moves_in_step(before: Horse, after: Horse, speed: Int) {
  require speed > 0 and before.is_on_time() and after.beat <= before.beat + max_tempo
  require every i in 0..4 {
    before.legs[i].leads_to(after.legs[i], before.beat, speed, false)
  }

  claim after.is_on_time()
  claim if before.has_shifted() and before.is_in_step() { after.is_in_step() }
}
