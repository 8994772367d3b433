# Reviews

## 2027-01-07, at 534f39f
**No bug found.**

### What I tried
- 8,000 random scenes, with odd bodies and gaits, cycles, halts and jumps in speed. I read the
  footfalls from the SVG's bar, and checked reach, support in a halt, a cycle's landings and lifts,
  and each chart row's hooves, caption and events. Each also drew a sheet. None panicked.
- About 9,000 rides with the example's horse, looking for a walk that leaves the ground.
- The edges of `cycle` and of the frame options, and names with markup, commas, line breaks and
  control characters.
- Scenes that are cut short, doubled, linked or piped, or have a byte-order mark or a repeated
  field. Outputs onto links, pipes, folders, a full device and the scene. Three runs of `--stills`
  into one folder at once.
- An hour with 360,001 speeds, and one with 20,000 gaits. Neither took over 7 s.
- Sheets and stills in Chromium. An hour's animation matches its still in the last second.

### For the owner to decide
README.md or NOTES.md allows each of these, but a user could be hurt. The horse and gaits are the
example's, unless it says otherwise.

1. **A horse can still hop as it walks on from standing.** Ride at 12 m/s until 2.5 s, stop at 3 s,
   stand until 10 s, and reach 1.4 m/s at 10.5 s. All four hooves are up from 10.679 s to 10.768 s,
   under "shifting to walk". That's the limit of reach, but it looks like the fault in "The horse
   loses its footing going into a walk". I saw it in 20 of 864 such stops and starts.
2. **A cycle that's too long for its speed gives a different gait, with no warning.** This is
   NOTES.md's open question. A gallop in 48 frames at 12 m/s has each hoof down for 0.1 s where
   `down` asks for 0.42 s, and floats for 0.9 s at a time. With the walk as the only gait, 48 frames
   at 3 m/s leave the ground four times a stride, under "walk". Both exit with 0.
3. **A scene that's edited on its way in can be overwritten.** After
   `sed 's/0.4,/0.3,/' scene.json | horse - --chart --out scene.json`, the file holds the chart, and
   the exit is 0. Only a file with the very bytes that were read is protected.
4. **`--stills .` can't read a linked scene.** If `scenes` is a symbolic link to a folder elsewhere,
   `horse scenes/a.json --stills .` exits with 2 and "access is denied". The same scene works with
   `--chart`, or with `--stills shots`.
5. **A slowing horse's speed is rounded up,** to a whole mm/s, though README.md says that the chart
   rounds down. The example's frame 1082 has 1.372 where the schedule gives 1.3713. The ticket's own
   third case does the same. It adds up in the distance: slowing from 1 m/s to 0 over an hour gives
   1801.799 m for 1800 m, and speeding up likewise falls 1.8 m short.
6. **A hoof that lands just as a cycle takes over from a halt may land next 2 ms early.** That's
   when it lands in the millisecond in which the halt's last hoof lifts, and later strides are
   exact. I saw it in one of the 8,000 scenes, a 0.385 m horse with 1,448 ms for a cycle of 1,450.
   NOTES.md has the cycle take over at that lift, but the tests wait until every hoof has landed.

## 2027-01-07, at 4e5175f
**One small bug.** This review looked where the one above didn't.

### Bug
**A settled gait that always has a hoof down leaves the ground, and frames show it.**

- **Input.** In examples/ride.json, set the trot's four `down` to 0.5, and the speeds to 4.5 m/s at
  0 s and at 20 s. There's no cycle, halt or shift. Run it with `--chart`.
- **Right answer.** Two hooves are down in every frame. Each pair lifts just as the other lands,
  which README.md says leaves no moment without a hoof. Where reach is short, NOTES.md has the horse
  take quicker strides and keep the gait's shares, and lift early only past 18.75 strides a second.
  This is under 2.
- **What it did.** All four hooves are up for 1 ms, 50 times. Ten of the 480 frames fall there, the
  first being 33, 65 and 129. Still 33 has no hoof light either, so an animator would time a moment
  of flight that the gait doesn't have.

      33,1.333,5.998,4.500,trot,up,up,up,up,left_hind lifts; right_fore lifts

It also happens at 3.3, 3.5 and 3.8 m/s, and with a `down` of 0.501, but not at 3.2 m/s or with
0.502. A walk does the same. With the walk's `down` at 0.75, stand until 1 s, reach 1.8 m/s at 3 s,
and keep that until 20 s. It has only two hooves down 50 times, first at 3.761 s, though README.md
says that moving straight off "leaves no fewer hooves down than that gait does". I didn't see it
with the examples' own gaits.

### What I tried
- 6,000 stop-and-go rides with both examples' horses, for flights, the longest and shortest swings,
  and the time taken to stand or settle. A halt always ended in "standing" within 1.5 s.
- 10,000 scenes with bodies and gaits at their limits, rides as short as 1 ms, and lurches between
  rest and top speed. None panicked, and the horse stayed inside the picture in the frames sampled.
- 1,000 scenes with no cycle, against a build from before cycles. Their animations, charts and
  sheets were the same, byte for byte. The 30 given cases still have their exits and printed output.
- Gaits in which a hoof lifts just as another lands, and whether a cycle's frames repeat.
- The animation in Chromium, at the end of ten minutes and of an hour, at up to 32 m/s. Planted
  hooves stayed on their spots. The farthest ride took 7 s and 2 GB to make, and 27 s to open.
- Numbers with exponents, in quotes or with a million digits, and names that XML can't hold. Odd
  folders for `--stills`, closed standard streams, and `--out /dev/stdout` onto a log.

### For the owner to decide
1. **After a shift, a cycle's frames may not quite repeat.** Give the example's trot a cycle of 16
   frames. Ride at 1.4 m/s until 2 s, reach 3 m/s at 4.62 s, and keep that until 20 s. The left fore
   lands on frames 235, 252, 267, 283 and 300, which are 17, 15, 16 and 17 apart. So frame 251 has no
   hoof down, and frame 267 has two. The landings keep to the millisecond, and README.md says that
   they may fall between frames, but the ticket wanted drawings that come round. I saw it in 3 of
   200 such rides.
