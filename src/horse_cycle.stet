// Why a cycle's landings never drift. Exact times are in microframes, as in `rhythm.cutoff`.
part of horse

// The legs have settled, and no hoof is still down from a halt.
spec fn Horse.is_free_to_cycle(self) -> Bool {
  @has_shifted() and @is_in_step() and every leg in @legs { not leg.is_fixed() }
}

// The exact time at which this hoof's next landing falls due.
spec fn Horse.due(self, hoof: Hoof, cycle: Cycle) -> Int {
  opaque

  (@landing(hoof) - @beat + rhythm.last_due(cycle, @time())) * cycle.frames
}

// No landing should have come before the next millisecond.
spec fn Horse.is_on_cycle(self, cycle: Cycle) -> Bool {
  opaque

  every hoof in Hoof.all { @due(hoof, cycle) >= rhythm.cutoff(cycle, @time() - 1) }
}

// Each hoof has landed just if it fell due by the millisecond's cutoff, and is then due exactly one
// cycle later.
spec fn Horse.keeps_cycle(self, before: Horse, cycle: Cycle) -> Bool {
  opaque

  every hoof in Hoof.all {
    due = before.due(hoof, cycle)
    landings = if due < rhythm.cutoff(cycle, before.time()) { 1 } else { 0 }
    @leg(hoof).landings() == before.leg(hoof).landings() + landings
      and @due(hoof, cycle) == due + landings * cycle.frames * frame_length
  }
}

// Each hoof is due at its `lands`, in a stride that begins a whole number of cycles from 0 s.
spec fn Horse.counts_from_zero(self, gait: Gait, cycle: Cycle) -> Bool {
  opaque

  strides = (rhythm.last_due(cycle, @time()) - @beat) / stride
  every hoof in Hoof.all {
    @due(hoof, cycle) == (strides * 1000 + gait.lands(hoof)) * cycle.frames * 1000
  }
}

proof fn starts_on_cycle(horse: Horse, gait: Gait, cycle: Cycle) {
  require every hoof in Hoof.all { horse.landing(hoof) == gait.lands(hoof) * 1000 }
  require horse.beat == rhythm.last_due(cycle, horse.time()).floor_mod(stride) - stride
  claim horse.is_on_cycle(cycle) and horse.counts_from_zero(gait, cycle)
}

// The clock has taken just the beats that the cycle gives the next millisecond.
proof fn comes_round(before: Horse, after: Horse, speed: Int, cycle: Cycle) {
  require before.moves_to(after, speed) and after.time() == before.time() + 1
  require after.beat - before.beat
    == rhythm.last_due(cycle, after.time()) - rhythm.last_due(cycle, before.time())
  claim after.is_on_cycle(cycle)
  claim if before.has_shifted() { after.keeps_cycle(before, cycle) }

  ahead = rhythm.last_due(cycle, before.time()) - before.beat
  prove every hoof in Hoof.all {
    (before.due(hoof, cycle) < rhythm.cutoff(cycle, before.time()))
      == (before.landing(hoof) <= before.beat)
  } by {
    rhythm.falls_due(cycle, before.time(), before.landing(hoof) + ahead)
  }

  prove every hoof in Hoof.all { after.landing(hoof) > before.beat }
  prove every hoof in Hoof.all {
    after.due(hoof, cycle) >= rhythm.cutoff(cycle, before.time())
  } by {
    rhythm.falls_due(cycle, before.time(), after.landing(hoof) + ahead)
  }
}
