# Notes

## Open questions
- SPEC.md doesn't say how small a "small wobble" is. The scene says, with `wobble`, and the default
  is 0.4 m/s from the top of a wobble to its bottom.
- SPEC.md doesn't say what happens when a gait would keep a hoof down for longer than its leg can
  reach. The horse takes quicker strides, and keeps the gait's shares of a stride.
- SPEC.md gives no limits. The ranges in README.md are there because time is counted in whole
  milliseconds, and because the drawing has to stay a horse.

## Rules that must always hold
1. A planted hoof never slides.
2. A hoof never stays down for longer than its leg can reach, so no leg stretches or comes apart.
3. Each leg strictly alternates landing and lifting.
4. A small wobble in speed near a gait boundary never flips the gait back and forth.
5. Once a gait has settled, the hooves land in its listed order.
6. The footfall bar shows a hoof as down exactly when the horse has it down.
