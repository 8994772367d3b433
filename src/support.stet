// How many hooves a gait keeps on the ground. Moments are in thousandths of a stride.
import ./rules
import ./scene { Footfall, Gait }

// Whether there's a moment with no hoof down.
pub fn flies(gait: Gait) -> Bool {
  claim result == not rules.never_flies(gait) by { lifts_decide(gait) }

  fewest_down(gait, 0) == 0
}

// The thousandths of a stride by which every hoof could lift early, and still leave as many down as
// the gait has at its fewest. It's none if the gait leaves the ground anyway.
pub fn overlap(gait: Gait) -> Int? {
  claim (result is not none) == rules.never_flies(gait)

  if flies(gait) { return none }

  fewest = fewest_down(gait, 0)
  var early = 0
  while fewest_down(gait, early + 1) == fewest { early += 1 }
  early
}

// If every hoof lifts this much early. The fewest are down just as one lifts, so those are the only
// moments to look at.
fn fewest_down(gait: Gait, early: Int) -> Int {
  claim if early == 0 {
    (result != 0) == every footfall in gait.footfalls { rules.has_hoof_down(gait, lifts(footfall)) }
  }

  counts = gait.footfalls.map(lifting => {
    moment = lifts(lifting) - early
    gait.footfalls.count(it => (moment - it.lands.units).floor_mod(1000) < it.down.units - early)
  })

  counts.min() else panic("a gait lists every hoof")
}

fn lifts(footfall: Footfall) -> Int { (footfall.lands.units + footfall.down.units) % 1000 }

proof fn lifts_decide(gait: Gait) {
  claim rules.never_flies(gait)
    == every footfall in gait.footfalls { rules.has_hoof_down(gait, lifts(footfall)) }

  if every footfall in gait.footfalls { rules.has_hoof_down(gait, lifts(footfall)) } {
    prove every moment in 0..1000 { rules.has_hoof_down(gait, moment) } by {
      hands_over(gait, moment, (moment - gait.footfalls[0].lands.units).floor_mod(1000))
    }
  }
}

// If a hoof is down whenever another lifts, one is down however long it is `since` the first
// landed.
proof fn hands_over(gait: Gait, moment: Int, since: Int) {
  require every footfall in gait.footfalls { rules.has_hoof_down(gait, lifts(footfall)) }
  require since >= 0 and moment == (gait.footfalls[0].lands.units + since) % 1000
  decreases since
  claim rules.has_hoof_down(gait, moment)

  if since > 0 {
    before = (moment - 1).floor_mod(1000)
    hands_over(gait, before, since - 1)
  }
}
