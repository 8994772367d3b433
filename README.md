# Walk, Trot, Canter, Gallop

Animates a reference horse that changes gait as its speed changes. You give its proportions, its
gaits and a speed schedule. It picks the gaits, shifts each leg's rhythm over a few strides, pitches
the body over the supporting legs, and writes a looping SVG with a scrolling bar of footfalls. It
can also give you the ride frame by frame.

    stet release -o out/horse
    out/horse examples/ride.json --out out/ride.svg    # from a halt to a gallop, and back
    out/horse - < examples/pony.json > out/pony.svg    # an Icelandic's tölt and flying pace

Open the SVG in a browser. It takes about 4 MB for each minute of an ordinary ride. The command exits
with 1 for a mistake in the scene, 2 for a wrong option or a file that it can't read, and 3 if it
can't write.

**No output replaces a scene.** If `--out` or a still would replace an ordinary file that begins
with `{`, after any byte-order mark and white space, the command exits with 2 and writes nothing.

## Frame by frame
    out/horse examples/ride.json --chart --every 2 > out/ride.csv              # to time from
    out/horse examples/ride.json --sheet --frames 553-570 --out out/sheet.svg  # to pin up
    out/horse examples/ride.json --stills out/shots --fps 12                   # to trace

Choose one of the three outputs. These options choose its frames, and never restart the ride:

| Option | Meaning | Default |
|-|-|-|
| `--fps N` | frames a second, from 1 to 120, with up to three decimals | 24 |
| `--frames A-B` | the first and last frames, or just `A` | all |
| `--every K` | take A, A + K and so on, up to B. Frames keep their numbers | 1 |

Frames count from 1, and frame n shows the millisecond in which (n − 1) / N seconds falls. The ride
has every frame that comes before its end.

**`--chart`** prints CSV, with a row for each frame:

    frame,time,distance,speed,caption,left_hind,left_fore,right_hind,right_fore,events
    36,1.458,0.292,1.282,walk,down,up,down,down,left_hind lands

Time, distance since 0 s and speed are in seconds, meters and m/s, rounded down. The events are the
landings and lifts after the frame K earlier, or after 0 s if there's none, up to and including this
one. They're in time order. Within a millisecond, landings come first, and then the columns' order
decides.

**`--sheet`** prints one motionless SVG of up to 120 panels, six to a row. Each has the horse, the
ground, the hoof lights, the frame's number and its caption. All have one scale, and are cropped
close.

**`--stills FOLDER`** saves up to 10,000 motionless SVGs, with names like `000025.svg`. Each is the
animation's whole picture with the frame's number, in about 10 KB however long the ride is. It makes
the folder if need be, replaces files of those names, and leaves the others alone.

`--out` saves a chart or a sheet. The command exits with 2, and writes nothing, if a frame is past
the ride's end, or if there are too many.

## A scene
A scene is JSON, and [examples/ride.json](examples/ride.json) has every field but `cycle`. Numbers
have up to three decimal places.

| Field | Meaning | Range | Default |
|-|-|-|-|
| `body.height` | at the withers, in meters | 0.3 to 5 | 1.6 |
| `body.length` | chest to buttock, as a share of the height | 0.7 to 1.6 | 1 |
| `body.depth` | withers to belly, likewise. The rest of the height is leg | 0.3 to 0.6 | 0.44 |
| `body.neck` | its length, likewise | 0.3 to 0.9 | 0.52 |
| `body.head` | its length, likewise | 0.25 to 0.55 | 0.39 |
| `gaits[].name` | shown in the picture | anything but a blank or "standing" | |
| `gaits[].from_speed` | the speed at which the horse takes up this gait, in m/s | rising from 0, up to 100 | |
| `gaits[].footfalls[].hoof` | `left_hind`, `left_fore`, `right_hind` or `right_fore` | each once, in landing order | |
| `gaits[].footfalls[].lands` | when it lands, as a share of the stride. Equal values land together | 0 to 0.999 | |
| `gaits[].footfalls[].down` | how long it stays down, as a share of the stride | 0.05 to 0.95 | |
| `gaits[].cycle.frames` | how many frames a stride takes, if the gait has a cycle | a whole number that comes to 0.2 to 2 seconds | |
| `gaits[].cycle.fps` | how many of those frames make a second | 1 to 120 | 24 |
| `speeds[].time` | in seconds. There are at least two | rising from 0, up to 3600 | |
| `speeds[].speed` | in m/s. It changes steadily from each point to the next | 0 to 20 times the height | |
| `wobble` | the horse keeps a gait down to this many m/s below its `from_speed` | below the second gait's `from_speed` | 0.4 |
| `transition_strides` | how many steps each leg takes to shift its rhythm | 2 to 100 | 3 |

## A gait's support
A moving horse whose legs have all finished shifting, and landed since any halt, never has fewer
hooves down than its gait's fewest. One hoof lifting just as another lands leaves no gap. In a gait
with so little overlap, the strides may quicken slightly, to keep each hoof in reach until its turn.
The only exceptions are a cycle's early lift, and a speed that needs over 18.75 strides a second.

## A stride in whole frames
To draw one stride and reuse it, give its gait a cycle:

    { "name": "trot", "from_speed": 1.9, "cycle": { "frames": 16, "fps": 24 }, "footfalls": [ ... ] }

A stride then takes `frames` / `fps` seconds, and at a higher speed it covers more ground in that
time. `lands` and `down` are shares of it. A landing or a lift comes in the millisecond in which it
falls due, as a frame does, so the landings never drift. The cycle belongs to the ride, and `--fps`
still only chooses frames from it.

**The drawings come round.** At the cycle's own `fps`, each landing shows exactly `frames` frames
after the one before. So does each lift, unless reach or a shift's last step moves it. For that, one
that falls due after the exact moment of such a frame, but within the same millisecond, comes in the
next millisecond.

The cycle applies while the horse is moving, has settled in that gait, and has stepped with every
hoof since any halt. While it shifts, stops or first moves off, it has its usual pace.

A ride that starts on the move in such a gait begins a stride at 0 s, so this trot's left hind lands
on frames 1, 17, 33 and so on. After a shift or a halt, the strides go on from wherever the legs
are, which may be between two frames. The last steps of a shift end about a stride after
"shifting to" has gone, so take the stride to draw after that.

**Reach comes before `down`.** The body can move on by three quarters of its height over a planted
hoof. If `down` would take it farther, the hoof lifts early, and still lands on time. For the
example's horse, that's from about 4.5 m/s in this trot. A walk that's too fast for its cycle may so
leave the ground. Fewer frames make room for more speed.

If that happens anywhere in the ride, whichever frames are chosen, the command prints one line on
standard error for each such gait, and still exits with 0:

    horse: gallop: a hoof first runs out of reach and lifts early at 0.100 s. A shorter cycle would make room.

## Stopping
At speed 0, each hoof steps once more to square up, and then stays down until the horse moves off.
It lifts only while two others stay down, so it may have to wait, and then takes a quicker swing.

Once all four are square, the picture and the bar say "standing". On moving off they give the gait's
name if the legs are in its rhythm, and otherwise "shifting to" it until they are.

**Support comes before a gait's order and timing.** If waiting leaves a hoof less than a fifth of a
stride to swing, the remaining landings are put off, and hooves that should land together may land
apart. A gait that lands all four together squares up two at a time. The order itself can give way
only if two or more hooves are in the air as the horse stops, or if the gait lands three within a
thousandth of a stride.

## Moving off
A hoof that stood square stays down until its turn to lift, and so does one that a brief halt caught
on the ground. If its leg wouldn't reach that long, all four legs hurry together, in their order and
with their shares of a stride, for as long as reach needs it. The hoof lifts early only if even
18.75 strides a second, from the latest moving off, would be too slow.

## Shifting to a gait that stays on the ground
A gait always has a hoof down if its `lands` and `down` leave no moment without one. One hoof
lifting just as another lands leaves no such moment. The example's walk and the pony's tölt are such
gaits, and the trot isn't.

While a moving horse is shifting to one, at any speed, a lift that would leave no hoof on the ground
waits until another hoof lands. Hooves that are due to lift together wait together. Each then swings
quicker, and lands on its beat. That goes on until every leg has finished its last shifting step,
about a stride after "shifting to" has gone. A horse that's already in the air just comes down.

**There are two limits.** A hoof stops waiting when its leg can reach no farther, or when it has
only a fifth of a stride left to swing. The horse may then leave the ground.

**Reach doesn't excuse a hoof that stood square,** or one that a brief halt caught on the ground. If
its leg wouldn't reach for as long as it has to wait, all four legs hurry together, only as reach
needs it, so that another hoof lands first. It stops waiting sooner only with a fifth of a stride
left to swing, or if even 18.75 strides a second would be too slow.

## What's proved, and what's tested
The program first plans the ride, a millisecond at a time: each hoof's landings, prints and lifts,
and the captions. The proofs are about that plan, for every scene, and stop before the SVG or the
CSV is written. They say nothing about a run that panics. They take two things as given: the speed
at each millisecond, and how far a leg can reach.

Proved of the whole ride:
- **A planted hoof never slides.** From a landing to its lift, every pose has the toe on the same
  point.
- **Each leg strictly alternates landing and lifting.** The list that its row and its light are
  drawn from has exactly the times when it's down.
- **A wobble never flips the gait.** If the gait goes up and then down, or down and then up, the
  speeds at those two changes differ by more than `wobble`. It changes exactly when the speed leaves
  its range.
- **The caption names that gait,** with "shifting to" until it has settled, unless the horse is
  standing. There's one caption at every moment.
- **The caption says "standing" exactly when the horse is stopped and square** on all four hooves.
- **Once settled, the hooves land in that gait's listed order,** or in the same millisecond. The
  order starts afresh after "standing" or "shifting to". It holds through a halt too, except in the
  two cases under Stopping, where a hoof that lands just as the horse stops counts as in the air.
  That the hooves keep landing, and how far apart, is only tested.
- **A transition does settle,** by the time each hoof has landed `transition_strides` times and once
  more, if the horse neither stops nor changes gait first.
- **A stopped horse never lifts a hoof unless two others are down, and stay down** through that
  millisecond.
- **A hoof that lands in a halt is straight below its leg,** and stays there until the horse moves
  off.
- **A planted hoof is within its leg's reach** as it lands and as it lifts, going by where the plan
  says the body is. That the body is really there is only tested.

Proved of each single step or millisecond of the planning. That these add up to the same rule over a
whole ride is only tested:
- **A shifting leg ends exactly on the beat that it aims for,** after the steps that it was given.
  No step is more than a quarter of a stride short or long. That's in shares of a stride, and not in
  seconds, since the strides quicken with the speed.
- **A stopped horse can't get stuck before it's square.** Each millisecond brings that nearer. How
  long it takes is only tested.
- **On moving off, a hoof that was down in the halt never lifts before its turn,** if 18.75 strides
  a second would get there within its reach. How much the legs hurry is only tested.
- **A moving horse that's shifting to a gait that always has a hoof down never leaves the ground,**
  unless each hoof that it had down is at one of the two limits, as can happen in a brisk start.
  That a hoof that was down in a halt has the reach to wait, that the landings keep their times, and
  that this goes on for long enough after "shifting to" has gone, are only tested.
- **Once a cycle has taken over, each hoof's landings are a cycle apart, and never drift,** whatever
  the speed. Each comes in the millisecond in which it falls due, or in the next if it's due just
  after a frame's moment. At the cycle's `fps`, any two frames that are `frames` apart are exactly a
  stride apart in the cycle. If the ride starts on the move, the strides count from 0 s. How soon a
  hoof first lands in a cycle, and when it lifts, are only tested.

Proved of the frames. Reading the options, the limits on panels and stills, and putting a frame in
its row, panel or still are only tested:
- **The frames are just those that the rate, the range and the step choose,** each at its
  millisecond. A range is refused exactly when it goes past the ride's end.
- **A frame has the plan's hooves and caption for its millisecond.**
- **The chart loses no footfall.** Each frame's events take up where the frame before left off, and
  are just the landings and lifts in between, each once and in order.

Checked at run time, and tested:
- In every pose, the bones can span the leg's reach.
- At speed 0, the legs' rhythm advances, by at most two thousandths of a stride in a millisecond.
  The proofs of squaring up and of the order in a halt rest on that. It's tested for every height.

Only tested, on the example and on generated scenes, mostly by playing the finished SVG:
- The SVG shows just the plan's footfalls and captions.
- A hoof stays on one point of the ground that's drawn while the bar shows it down, and is lifted in
  between. The ground passes at the schedule's speed, and the horse stays in the middle.
- A settled horse keeps its gait's fewest hooves down, apart from the two exceptions.
- Just the gaits whose cycles lift a hoof early get a warning, with the first time.
- Moving straight off into a gait with no cycle, at up to three heights a second, leaves no fewer
  hooves down than that gait does.
- A hoof's light is on, and its row's block is at the playhead, exactly while that hoof is down.
- Bones keep their lengths, each leg stays joined to the trunk, and no toe goes below the ground.
- However far the ride goes, no movement is too long for Chromium to follow.
- Chart, sheet, still and animation agree on the caption and on which hooves are down.
- A still has the animation's pose and scenery, and the blocks and labels that its bar has in view.
- From still to still, a planted hoof stays on one spot of the ground, even after an hour's gallop.
  A panel has it on the same spot.
- A sheet is cropped close, and cuts off no part of the horse.

Only tested, on the example's gaits: the settled timing of each hoof, that a horse moves off from
standing where its order left off, and straight into the gait if its legs are in rhythm, the choice
of the gentlest transition, the pitch of the body, and a chart's distances and speeds.

That no output replaces a scene is only tested, on generated files, and through links and pipes.
