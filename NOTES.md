# Notes

## Open questions
Rule 4 is finer than two of the units that README.md gives. Should either unit change?
- **A turned corner is rounded to 0.001 pixel.** If one part's corner lies partway along another's
  edge, and they're turned by other than a right angle, a crack under 0.002 pixel wide can open. It
  happens in ordinary scenes. Of 15 with three touching rectangles, at 640×480 for 30 frames, eight
  had labels of 0 inside the parts, up to 15 in all their frames, and the darkest pixel was 188 for
  200. Rounding also changes the width of a turned part that's only a few thousandths of a pixel wide.
  Giving both outlines the same origin and the same corners closes the crack. I kept the rounding,
  since dropping it would change existing maps and slow every turned part. Touching parts with
  different origins would still crack, because a scene's positions are in thousandths too.
- **Nothing moves during a nanosecond.** A part that goes further than its own width in that time can
  jump over a sample. A hair 0.01 pixel wide is right at ten million pixels a second, but at twenty
  million it gives 0 or 200 for 100, with no warning. I kept that, since no conveyor or fan comes
  near it. The alternative is to refuse such speeds.

## Rules that must always hold
1. With no delay between rows and steady light, my picture is exactly an all-at-once exposure.
2. Each pixel's label is the topmost part at the middle of its row's exposure.
3. A row that a flash misses gets none of its light, and a row that it overlaps gets just the overlap.
4. No light is lost or counted twice, however fast or thin a part is, and two parts that share an
   edge leave no seam.
5. The true positions that I score against belong to the picture and the map beside them.
6. A run never overwrites my files, or mixes its frames with another run's.
7. Every truth file, as saved, has every field that README.md describes, for every part.
8. A part's `seen` is null exactly when no pixel of that frame's map has its number.

## Other rules
- A part only slides and spins, at steady rates that may change at given times. It doesn't accelerate
  smoothly, tilt or change size, and there's no lens, noise or color.
- A longer exposure blurs more but isn't brighter, as if the gain followed it.
- A point is in a part if it's inside an odd number of its outline and holes. So where two holes
  overlap, or a hole sticks out of the outline, there's material, and an outline may cross itself.
- A sample that's exactly on a left or top edge is in the part, and one on a right or bottom edge isn't.
- An exposure or a flash includes its first nanosecond, but not the one at its end time. A middle that
  falls on half a nanosecond is rounded down.
- Frames may overlap in time, if `frame_period_us` is shorter than a real sensor could manage.
- A repeating flash can't last longer than its period, and doesn't fire before its start.
- The truth lists every part, in the scene's order, with an angle from 0 up to but not including 360.
- A run waits for any other that's writing to the same folder, and then refuses if that left files.
- A run keeps to the folder that it opened. If that's moved, the rest of the frames go with it, and if
  it's removed, the run stops with exit code 3.
- A run that's killed may leave one hidden, half-written file, whose name ends in `.saving~`.
