import ./samples { ride }

fn settled_in(gait: Gait) -> List<Rhythm> { Hoof.all.map(hoof => Rhythm(Goal(gait, hoof, 0))) }

// In thousandths of a stride, for the left hind, left fore, right hind and right fore.
fn gentlest_shifts(from: Gait, to: Gait) -> List<Int> {
  rhythms = settled_in(from)
  origin = gentlest_origin(rhythms, to)
  Hoof.all.map(hoof => rhythms[Int(hoof)].shift_to(Goal(to, hoof, origin)) / 1000)
}

test "a shift is spread evenly over its steps" {
  var rhythm = Rhythm(Goal { beat: 0, stance: 600_000 })
  rhythm.aim(Goal { beat: 700_000, stance: 300_000 }, 3)
  var steps = List<(Int, Int)>()
  for _ in 0..4 {
    landing = rhythm.landing
    steps.push((landing / 1000, rhythm.step() / 1000))
  }

  expect steps == [(0, 450), (900, 1260), (1800, 2070), (2700, 3000)]
}

test "after a long last step, the legs aren't settled until they pass the beat that it misses" {
  var late = Rhythm(Goal { beat: 0, stance: 500_000 })
  var other = Rhythm(Goal { beat: 1_200_000, stance: 500_000 })
  late.aim(Goal { beat: 200_000, stance: 500_000 }, 2)
  for _ in 0..2 { _ = late.step() }
  expect late.landing == 2_200_000
  expect not are_settled([late, other, other, other])
  _ = other.step()
  expect are_settled([late, other, other, other])
}

test "from a walk to a trot, the hind legs and forelegs meet halfway" {
  gaits = ride().gaits
  expect gentlest_shifts(gaits[0], gaits[1]) == [-125, 125, -125, 125]
}

test "no leg shifts to reach the gait that it's in" {
  gait = ride().gaits[each(0..4)]
  expect gentlest_shifts(gait, gait) == [0, 0, 0, 0]
}
