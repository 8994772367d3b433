// The rules that a finished plan keeps, as terms for its claims. They read only what's drawn from:
// the motion, the tracks and the spells. Each `hooves` is in Hoof's order.
import ./motion { margin }
import ./planner { Spell }
import ./scene { Hoof }
import ./track { HoofState }

// If any hoof lifts between these two milliseconds, two others are down in both.
pub spec fn is_supported(before: [HoofState], hooves: [HoofState]) -> Bool {
  opaque

  require before.size == 4 and hooves.size == 4

  if Hoof.all.any(hoof => before[Int(hoof)].is_down and not hooves[Int(hoof)].is_down) {
    Hoof.all.count(hoof => before[Int(hoof)].is_down and hooves[Int(hoof)].is_down) >= 2
  } else {
    true
  }
}

// A hoof that lands is square, and one that's square stays so.
pub spec fn squares_up(before: [HoofState], hooves: [HoofState]) -> Bool {
  opaque

  require before.size == 4 and hooves.size == 4

  every i in 0..4 {
    if before[i].is_square or (hooves[i].is_down and not before[i].is_down) { hooves[i].is_square }
  }
}

pub spec fn are_square(hooves: [HoofState]) -> Bool {
  opaque

  hooves.all(hoof => hoof.is_square)
}

// The spells follow each other from the start of the motion to this time, with no gap or overlap.
pub spec fn cover(spells: [Spell], end: Int) -> Bool {
  (spells.last()?.ended else -margin) == end and every i, spell in spells {
    spell.is_in_order()
      and spell.ended <= end
      and spell.began == if i == 0 { -margin } else { spells[i - 1].ended }
  }
}
