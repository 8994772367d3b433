// Which gait suits the speed. The horse takes up a gait at its from_speed, and keeps it until the
// speed is more than a wobble below that. Gaits are named by their place in the scene's list.
import ./rules
import ./scene { Scene }

pub data Change { time: Int, speed: Int, from: Size, to: Size }

pub type Selector {
  pub readonly from_speeds: List<Size>,
  pub readonly wobble: Size,
  pub readonly gait: Size,
  pub readonly changes: List<Change>,
}
  claim @gait < @from_speeds.size
  claim every i in 1..@changes.size { @changes[i].from == @changes[i - 1].to }

  // The gait never turns back unless the speed has turned back by more than a wobble.
  claim every i in 1..@changes.size { is_no_flip(@changes[i - 1], @changes[i], @wobble) }

  claim if @changes.last() is some(last) {
    last.to == @gait
      and (if last.to > last.from { last.speed >= @from_speeds[@gait] })
      and (if last.to < last.from {
        @gait + 1 < @from_speeds.size and last.speed < @from_speeds[@gait + 1] - @wobble
      })
  }

spec fn is_no_flip(first: Change, second: Change, wobble: Int) -> Bool {
  (if first.to > first.from and second.to < second.from { first.speed - second.speed > wobble })
    and (if first.to < first.from and second.to > second.from {
      second.speed - first.speed > wobble
    })
}

// Whether the horse may stay in this gait at this speed.
spec fn Selector.suits(self, gait: Int, speed: Int) -> Bool {
  (gait == 0 or speed >= @from_speeds[gait] - @wobble)
    and (gait == @from_speeds.size - 1 or speed < @from_speeds[gait + 1])
}

pub spec fn Selector.is_for(self, scene: Scene) -> Bool {
  @wobble == scene.wobble.units
    and @from_speeds.size == scene.gaits.size
    and every i, gait in scene.gaits { @from_speeds[i] == gait.from_speed.units }
}

// Starts in the fastest gait whose from_speed has been reached.
pub fn Selector.new(scene: Scene, speed: Int) -> Selector {
  claim result.is_for(scene) and result.suits(result.gait, speed)

  from_speeds: List<Size> = scene.gaits.map(gait => Size(gait.from_speed.units))
  gait = from_speeds.find_last_where(from => from <= speed) else panic("the first gait is from 0")
  Selector { from_speeds, wobble: scene.wobble.units, gait, changes: [] }
}

// Returns whether the gait changed.
pub fn Selector.follow(edit self, time: Int, speed: Int) -> Bool {
  claim @suits(@gait, speed)
  claim result == not (old self).suits(old @gait, speed)
  claim result == (@gait != old @gait)
  claim @changes
    == if result {
      old @changes + [Change { time, speed, from: old @gait, to: @gait }]
    } else {
      old @changes
    }

  claim every scene: Scene {
    if @is_for(scene) and speed >= 0 {
      rules.suits(scene, @gait, speed) and rules.may_change(scene, old @gait, @gait, speed)
    }
  }

  claim @from_speeds == old @from_speeds and @wobble == old @wobble

  var gait = @gait
  while gait + 1 < @from_speeds.size and speed >= @from_speeds[gait + 1] { gait += 1 }
  while gait > 0 and speed < @from_speeds[gait] - @wobble { gait -= 1 }
  if gait == @gait { return false }

  @changes.push(Change { time, speed, from: @gait, to: gait })
  @gait = gait
  true
}
