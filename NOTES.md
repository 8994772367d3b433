# Notes

## Open questions
None.

## Rules that must always hold
1. A planted hoof never slides. It stays on one spot of the drawn ground, in the animation and from
   frame to frame, however far the ride has gone.
2. A hoof never stays down for longer than its leg can reach, so no leg stretches or comes apart.
3. Each leg strictly alternates landing and lifting.
4. A small wobble in speed near a gait boundary never flips the gait back and forth.
5. Once a gait has settled, the hooves land in its listed order. At speed 0, rule 6 comes first.
6. A horse that has stopped never lifts a hoof unless two others are down, and stay down.
7. A moving horse keeps its gait's support. While it's shifting to a gait that always has a hoof
   down, it never leaves the ground, within README.md's two limits. Once its legs have all finished
   shifting, and landed since any halt, it never has fewer hooves down than its gait's fewest,
   within README.md's two exceptions.
8. Reach never lifts a hoof that stood square before its turn, or while it has to wait under rule 7,
   unless the quickest strides are too slow.
9. While a cycle applies, each hoof lands once a cycle, however the speed changes. Its landings
   never drift by more than a millisecond, even in an hour. At the cycle's own rate, each shows
   exactly `frames` frames after the one before.
10. The caption says "standing" exactly when the horse is stopped and square on all four hooves.
11. Every output shows the same ride. A frame is the ride itself at its millisecond, whichever other
    frames are chosen, so the chart, the sheet, the stills, the animation and its footfall bar agree
    on the caption, and show a hoof as down exactly when the horse has it down.
12. The chart lists each landing and lift that its rows span once, in order, even when a whole step
    falls between two rows.
13. A sheet never cuts off part of the horse.
14. A run that exits with 2 has written nothing, and no output ever replaces a scene.

## Other rules
### Gaits and strides
- The horse starts already settled, in the fastest gait whose `from_speed` its first speed reaches.
- Unless a cycle applies, the length of a stride comes from the horse's height and speed, so a pony
  steps faster. If a hoof would be down for longer than its leg can reach, the horse takes quicker
  strides, and keeps the gait's shares of a stride. If even 18.75 strides a second aren't enough,
  the hoof lifts early and lands on its beat.
- A jump in speed may skip gaits, and a new transition may interrupt one that's under way.
- A transition lines up the new gait wherever the legs have to shift least, and each leg takes the
  shorter way round. A leg's shift begins at its next landing. A transition only ends on the move,
  once its last landing is over.
- A stance or a swing is a whole number of milliseconds. A hoof is down in the millisecond in which
  it lands, and up in the one in which it lifts.
- As a leg trails, its hoof tips forward over the toe, which stays put. That isn't a slide.

### Halts
- A hoof is square when it's straight below its leg. That leaves it half its reach for moving off.
- While squaring up, a hoof also waits if lifting would keep the next one to land from stepping.
- The horse moves off in the order where it left off. If it hadn't finished squaring up, and waiting
  has left a leg a step behind, it's "shifting to" the gait until that leg lands.
- On moving off, the legs hurry only while their present strides are both too slow for the time that
  a hoof has left, and too long for its distance, or if even the quickest couldn't catch up later.
  So a start that lurches fast and slow may gain a few milliseconds that it turns out not to need.
- The legs hurry for a waiting hoof only from the start of the shift or the moving off, whichever is
  later. They don't if a gait that flies will take over before that hoof's reach runs out.

### Cycles
- A cycle takes over at once, with no easing. The last step of a shift may be up to a quarter longer
  than a stride, so a hoof's first landing in a cycle may be that long in coming.
- After a halt, a cycle takes over as soon as every hoof that was down in the halt has lifted.
- Rule 9 has a limit there. A hoof that lands in the very millisecond of that last lift may land
  next a little early, by under 2% of a stride, and its later strides are exact. With the example's
  walk alone, a `down` of 0.75, a cycle of 48 frames and a jump from rest to 21.82 m/s, it's 12 ms.
- An early lift is warned of, even if it's by a millisecond, when it comes while the cycle sets the
  pace, from 0 s until just before the ride's end. A hoof that landed before the cycle took over
  doesn't count if it has had all of the cycle's `down`.
- The warnings come in the order of their times, before the output. A run that's refused has none.

### Scenes and files
- A field that the scene doesn't know is refused. A cycle's `frames` is written without a point, and
  a `cycle` can't be null.
- The byte-order mark before a scene's `{` may be UTF-8's, UTF-16's or UTF-32's.
- A file that can't be read might be a scene, so it isn't replaced. That exits with 3.
- If a still can't be saved, those before it stay.
- A still is never saved through a symbolic link of its name. That exits with 3, or with 2 if the
  link leads to the SCENE file, or to a file in the folder that begins with `{`.
- A SCENE that's a symbolic link in the stills' folder can't be read if it leads out of that folder.

### Pictures
- The animation jumps back to its start when the schedule ends.
- A sheet's panels share one crop, which fits all of its frames, so the ground stays level along a
  row. A sheet of fewer than six frames is only as wide as they are.
- A caption that's too long for its panel is set smaller.
