# Walk, Trot, Canter, Gallop

This command makes a reference horse for animators, which changes gait as it speeds up and slows
down, and never slides a planted hoof. You give it a scene, with the horse's proportions, its gaits
and a speed schedule. It picks the gaits, shifts each leg's rhythm over a few strides, and pitches
the body over the supporting legs. It writes a looping SVG with a scrolling bar of footfalls, or
gives you the ride frame by frame.

## Making an animation
Build the command with `stet release -o out/horse`, and then give it a scene.
[examples/ride.json](examples/ride.json) goes from a halt to a gallop and back, and
[examples/pony.json](examples/pony.json) has an Icelandic's tölt and flying pace.

    $ out/horse examples/ride.json --out out/ride.svg
    $ out/horse - < examples/pony.json > out/pony.svg

Open the SVG in a browser. It takes about 4 MB for each minute of an ordinary ride. To make your
own, copy an example and change it, as [A scene](#a-scene) describes.

## What's proved, and what's only tested
The program first plans the ride's footfalls and captions, a millisecond at a time. The proofs are
about that plan, for every scene. They take the speeds and a leg's reach as given, and say nothing
about a run that panics.

**These rules are proved of the whole ride.**
- A planted hoof never slides. It's within its leg's reach as it lands and as it lifts, going by
  where the plan says the body is.
- Each leg strictly alternates landing and lifting.
- The gait changes exactly when the speed leaves its range, so a wobble never flips it.
- A transition settles, unless a halt or another gait comes first. The hooves then land in the
  gait's listed order, or together, except in the two cases under [Stopping](#stopping).
- A stopped horse lifts a hoof only while two others stay down. A hoof that lands in a halt is
  straight below its leg, and stays there until the horse moves off.
- There's always one caption. It says "standing" exactly when the horse is stopped and square, and
  otherwise names the gait, with "shifting to" until that has settled.
- The frames are just those that the options choose, each with the plan's hooves and caption for its
  millisecond. Their events have each landing and lift once, in order.

**These are proved of each step or millisecond, and only tested over a whole ride.**
- A shifting leg ends exactly on its beat, and no step is over a quarter of a stride short or long.
- A stopped horse keeps getting nearer to square. That rests on its tempo at rest, which is checked
  on every call.
- A hoof that was down in a halt never lifts before its turn, if the quickest strides can get there.
- A horse that's shifting to a gait that always has a hoof down stays on the ground, unless each
  hoof that it had down is out of reach, or has only a fifth of a stride left to swing.
- Once a cycle has taken over, each hoof's landings are a cycle apart and never drift, and frames
  that are `frames` apart at its rate are exactly a stride apart.

**Everything else is only tested,** mostly on generated scenes.
- The SVG and the CSV show the plan, and all four outputs agree. A planted hoof stays on its spot of
  the drawn ground, a sheet cuts nothing off, and no movement is too long for Chromium.
- The body is where the plan says, the ground passes at the schedule's speed, the body pitches over
  its supports, and the bones keep their lengths. That they span each pose is checked on every call.
- The hooves keep landing, with their gait's timing, and a settled horse keeps its gait's support.
- A horse squares up soon, hurries only as reach needs, and gives a hoof that stood the reach to
  wait. It keeps a hoof down through the last steps of a shift, after "shifting to" has gone.
- A cycle takes over and lifts its hooves on time, and just the gaits that lift early are warned of.
- The options are read and their limits are kept, and no output replaces a scene.

## A scene
A scene is JSON, and [examples/ride.json](examples/ride.json) has every field but `cycle`. Numbers
have up to three decimal places.

| Field | Meaning | Range | Default |
|-|-|-|-|
| `body.height` | at the withers, in meters | 0.3 to 5 | 1.6 |
| `body.length` | chest to buttock, as a share of the height | 0.7 to 1.6 | 1 |
| `body.depth` | withers to belly, likewise. The rest of the height is leg | 0.3 to 0.6 | 0.44 |
| `body.neck` | its length, likewise | 0.3 to 0.9 | 0.52 |
| `body.head` | its length, likewise | 0.25 to 0.55 | 0.39 |
| `gaits[].name` | shown in the picture | anything but a blank or "standing" | |
| `gaits[].from_speed` | the speed at which the horse takes up this gait, in m/s | rising from 0, up to 100 | |
| `gaits[].footfalls[].hoof` | `left_hind`, `left_fore`, `right_hind` or `right_fore` | each once, in landing order | |
| `gaits[].footfalls[].lands` | when it lands, as a share of the stride. Equal values land together | 0 to 0.999 | |
| `gaits[].footfalls[].down` | how long it stays down, as a share of the stride | 0.05 to 0.95 | |
| `gaits[].cycle.frames` | how many frames a stride takes, if the gait has a cycle | a whole number that comes to 0.2 to 2 seconds | |
| `gaits[].cycle.fps` | how many of those frames make a second | 1 to 120 | 24 |
| `speeds[].time` | in seconds. There are at least two | rising from 0, up to 3600 | |
| `speeds[].speed` | in m/s. It changes steadily from each point to the next | 0 to 20 times the height | |
| `wobble` | the horse keeps a gait down to this many m/s below its `from_speed` | below the second gait's `from_speed` | 0.4 |
| `transition_strides` | how many steps each leg takes to shift its rhythm | 2 to 100 | 3 |

## Frame by frame
Instead of the animation, you can ask for a chart to time from, a sheet to pin up, or stills to
trace.

    $ out/horse examples/ride.json --chart --every 2 > out/ride.csv
    $ out/horse examples/ride.json --sheet --frames 553-570 --out out/sheet.svg
    $ out/horse examples/ride.json --stills out/shots --fps 12

Each run makes one of the three. These options choose its frames, and never restart the ride.

| Option | Meaning | Default |
|-|-|-|
| `--fps N` | frames a second, from 1 to 120, with up to three decimals | 24 |
| `--frames A-B` | the first and last frames, or just `A` | all |
| `--every K` | take A, A + K and so on, up to B. Frames keep their numbers | 1 |

Frames count from 1, and frame n shows the millisecond in which (n − 1) / N seconds falls. The ride
has every frame that comes before its end.

**`--chart`** prints CSV, with a row for each frame.

    $ out/horse examples/ride.json --chart --frames 36-38
    frame,time,distance,speed,caption,left_hind,left_fore,right_hind,right_fore,events
    36,1.458,0.078,0.343,walk,up,up,down,down,
    37,1.500,0.093,0.375,walk,up,up,down,down,
    38,1.541,0.109,0.405,walk,down,up,down,down,left_hind lands

The time is in seconds, the distance since 0 s is in meters, and the speed is in m/s. The speed in
each millisecond is a whole number of mm/s, rounded down while the horse speeds up, and rounded up
while it slows. The distance adds up those speeds, and is then rounded down to a millimeter. So it
can stray from the schedule's. Slowing from 1 m/s to 0 over an hour comes to 1801.799 m, not 1800.

The events are the landings and lifts after the frame K earlier, or after 0 s if there's none, up to
and including this one. They're in time order. Within a millisecond, landings come first, and then
the columns' order decides.

**`--sheet`** prints one motionless SVG of up to 120 panels, six to a row. Each has the horse, the
ground, the hoof lights, the frame's number and its caption. All have one scale, and are cropped
close.

**`--stills FOLDER`** saves up to 10,000 motionless SVGs, with names like `000025.svg`. Each is the
animation's whole picture with the frame's number, in about 10 KB however long the ride is. It makes
the folder if need be, replaces files of those names, and leaves the others alone.

`--out` saves a chart or a sheet. The command exits with 2, and writes nothing, if a frame is past
the ride's end, or if there are too many.

## When a run fails
The command exits with 1 for a mistake in the scene, 2 for a wrong option or a file that it can't
read, and 3 if it can't write.

**No output replaces a scene.** If `--out` or a still would replace an ordinary file that begins
with `{`, after any byte-order mark and white space, the command exits with 2 and writes nothing.

## Changing gait
The horse takes up a faster gait at its `from_speed`, and keeps it until the speed is more than
`wobble` below that. So if the gait goes up and then down, or down and then up, the speeds at those
two changes differ by more than `wobble`.

The caption says "shifting to" while the legs take up the new rhythm. Unless the horse stops or
changes gait again, it has settled by the time each hoof has landed `transition_strides` times and
once more. The hooves then land in the listed order, which starts afresh after each "standing" or
"shifting to".

## A gait's support
A moving horse whose legs have all finished shifting, and landed since any halt, never has fewer
hooves down than its gait's fewest. One hoof lifting just as another lands leaves no gap. In a gait
with so little overlap, the strides may quicken slightly, to keep each hoof in reach until its turn.
The only exceptions are a cycle's early lift, and a speed that needs over 18.75 strides a second.

## A stride in whole frames
To draw one stride and reuse it, give its gait a cycle. This gives the example's trot a stride of 16
frames, and charts one frame from each of three strides.

    $ sed 's/"trot",/"trot", "cycle": { "frames": 16, "fps": 24 },/' examples/ride.json |
        out/horse - --chart --frames 270-302 --every 16 | cut -d, -f1-9
    frame,time,distance,speed,caption,left_hind,left_fore,right_hind,right_fore
    270,11.208,22.014,3.710,trot,down,up,up,down
    286,11.875,24.500,3.743,trot,down,up,up,down
    302,12.541,27.004,3.777,trot,down,up,up,down

A stride then takes `frames` / `fps` seconds, and at a higher speed it covers more ground in that
time. `lands` and `down` are shares of it. A landing or a lift comes in the millisecond in which it
falls due, as a frame does, so the landings never drift. The cycle belongs to the ride, and `--fps`
still only chooses frames from it.

**The drawings come round.** At the cycle's own `fps`, each landing shows exactly `frames` frames
after the one before. So does each lift, unless reach or a shift's last step moves it. For that, one
that falls due after the exact moment of such a frame, but within the same millisecond, comes in the
next millisecond.

The cycle applies while the horse is moving, has settled in that gait, and has stepped with every
hoof since any halt. While it shifts, stops or first moves off, it has its usual pace.

A ride that starts on the move in such a gait begins a stride at 0 s, so this trot's left hind lands
on frames 1, 17, 33 and so on. After a shift or a halt, the strides go on from wherever the legs
are, which may be between two frames. The last steps of a shift end about a stride after
"shifting to" has gone, so take the stride to draw after that.

**Reach comes before `down`.** The body can move on by three quarters of its height over a planted
hoof. If `down` would take it farther, the hoof lifts early, and still lands on time. For the
example's horse, that's from about 4.5 m/s in this trot. A walk that's too fast for its cycle may so
leave the ground. Fewer frames make room for more speed.

If that happens anywhere in the ride, whichever frames are chosen, the command prints one line on
standard error for each such gait, and still exits with 0.

    $ sed 's/"gallop",/"gallop", "cycle": { "frames": 48 },/' examples/ride.json |
        out/horse - --out out/floating.svg
    horse: gallop: a hoof first runs out of reach and lifts early at 21.112 s. A shorter cycle would make room.

## Stopping
At speed 0, each hoof steps once more to square up, and then stays down until the horse moves off.
It lifts only while two others stay down, so it may have to wait, and then takes a quicker swing.

Once all four are square, the picture and the bar say "standing". On moving off they give the gait's
name if the legs are in its rhythm, and otherwise "shifting to" it until they are.

**Support comes before a gait's order and timing.** If waiting leaves a hoof less than a fifth of a
stride to swing, the remaining landings are put off, and hooves that should land together may land
apart. A gait that lands all four together squares up two at a time. The order itself can give way
only if two or more hooves are in the air as the horse stops, or if the gait lands three within a
thousandth of a stride. A hoof that lands just as the horse stops counts as in the air.

## Moving off
A horse moves off once its schedule reaches 1 mm/s. If it goes straight into a gait with no cycle,
at up to three heights a second, it has no fewer hooves down than that gait does.

A hoof that stood square stays down until its turn to lift, and so does one that a brief halt caught
on the ground. If its leg wouldn't reach that long, all four legs hurry together, in their order and
with their shares of a stride, for as long as reach needs it. The hoof lifts early only if even
18.75 strides a second, from the latest moving off, would be too slow.

## Shifting to a gait that stays on the ground
A gait always has a hoof down if its `lands` and `down` leave no moment without one. One hoof
lifting just as another lands leaves no such moment. The example's walk and the pony's tölt are such
gaits, and the trot isn't.

While a moving horse is shifting to one, at any speed, a lift that would leave no hoof on the ground
waits until another hoof lands. Hooves that are due to lift together wait together. Each then swings
quicker, and lands on its beat. That goes on until every leg has finished its last shifting step,
about a stride after "shifting to" has gone. A horse that's already in the air just comes down.

**There are two limits.** A hoof stops waiting when its leg can reach no farther, or when it has
only a fifth of a stride left to swing. The horse may then leave the ground.

**Reach doesn't excuse a hoof that stood square,** or one that a brief halt caught on the ground. If
its leg wouldn't reach for as long as it has to wait, all four legs hurry together, only as reach
needs it, so that another hoof lands first. It stops waiting sooner only with a fifth of a stride
left to swing, or if even 18.75 strides a second would be too slow.
