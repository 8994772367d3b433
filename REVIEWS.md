# Reviews

## 2027-01-07, at 534f39f
**No bug found.**

### What I tried
- 8,000 random scenes, with odd bodies and gaits, cycles, halts and jumps in speed. I read the
  footfalls from the SVG's bar, and checked reach, support in a halt, a cycle's landings and lifts,
  and each chart row's hooves, caption and events. Each also drew a sheet. None panicked.
- About 9,000 rides with the example's horse, looking for a walk that leaves the ground.
- The edges of `cycle` and of the frame options, and names with markup, commas, line breaks and
  control characters.
- Scenes that are cut short, doubled, linked or piped, or have a byte-order mark or a repeated
  field. Outputs onto links, pipes, folders, a full device and the scene. Three runs of `--stills`
  into one folder at once.
- An hour with 360,001 speeds, and one with 20,000 gaits. Neither took over 7 s.
- Sheets and stills in Chromium. An hour's animation matches its still in the last second.

### For the owner to decide
README.md or NOTES.md allows each of these, but a user could be hurt. The horse and gaits are the
example's, unless it says otherwise.

1. **A horse can still hop as it walks on from standing.** Ride at 12 m/s until 2.5 s, stop at 3 s,
   stand until 10 s, and reach 1.4 m/s at 10.5 s. All four hooves are up from 10.679 s to 10.768 s,
   under "shifting to walk". That's the limit of reach, but it looks like the fault in "The horse
   loses its footing going into a walk". I saw it in 20 of 864 such stops and starts.
2. **A cycle that's too long for its speed gives a different gait, with no warning.** This is
   NOTES.md's open question. A gallop in 48 frames at 12 m/s has each hoof down for 0.1 s where
   `down` asks for 0.42 s, and floats for 0.9 s at a time. With the walk as the only gait, 48 frames
   at 3 m/s leave the ground four times a stride, under "walk". Both exit with 0.
3. **A scene that's edited on its way in can be overwritten.** After
   `sed 's/0.4,/0.3,/' scene.json | horse - --chart --out scene.json`, the file holds the chart, and
   the exit is 0. Only a file with the very bytes that were read is protected.
4. **`--stills .` can't read a linked scene.** If `scenes` is a symbolic link to a folder elsewhere,
   `horse scenes/a.json --stills .` exits with 2 and "access is denied". The same scene works with
   `--chart`, or with `--stills shots`.
5. **A slowing horse's speed is rounded up,** to a whole mm/s, though README.md says that the chart
   rounds down. The example's frame 1082 has 1.372 where the schedule gives 1.3713. The ticket's own
   third case does the same. It adds up in the distance: slowing from 1 m/s to 0 over an hour gives
   1801.799 m for 1800 m, and speeding up likewise falls 1.8 m short.
6. **A hoof that lands just as a cycle takes over from a halt may land next 2 ms early.** That's
   when it lands in the millisecond in which the halt's last hoof lifts, and later strides are
   exact. I saw it in one of the 8,000 scenes, a 0.385 m horse with 1,448 ms for a cycle of 1,450.
   NOTES.md has the cycle take over at that lift, but the tests wait until every hoof has landed.
